// The format of a saved slab: a signature, then a snapshot and the dials, then their CRC-32.
import bytes { Bytes }
import crc
import io
import random { Rng }
import ./dials { Dials }
import ./slab { Slab }
import ./snapshot { Snapshot }

const signature = "Ferns in the Stone\n"

data Contents { snapshot: Snapshot, dials: Dials }

Contents is Bytes { is_saved = true }

pub data Opened { slab: Slab, rng: Rng, dials: Dials }

pub table Problem | message: LogLine {
  not_a_slab      | "it isn't a saved slab"
  damaged         | "it's damaged or cut short"
  unlawful        | "its slab breaks the rules"
}

pub fn encode(slab: Slab, rng: Rng, dials: Dials) -> List<u8> {
  encode_snapshot(Snapshot.of(slab, rng), dials)
}

pub fn encode_snapshot(take snapshot: Snapshot, dials: Dials) -> List<u8> {
  seal(bytes.encode(Contents { snapshot, dials }))
}

pub fn decode(file: [u8]) -> Opened {
  contents = bytes.try_decode<Contents>(unseal(file)) else fail Problem.damaged
  (slab, rng) = contents.snapshot.restore() else fail Problem.unlawful

  // No game could release so many, and counting on from near the largest Int would overflow.
  if Size.of(slab.released) is none { fail Problem.unlawful }
  Opened { slab, rng, dials: contents.dials }
}

// Looks at the signature first, so that a film or /dev/zero isn't read whole.
pub fn read(path: Path) -> Opened {
  var input = io.reader(path)
  _ = input.fill(signature.size)
  if not input.buffered().starts_with(signature) { fail Problem.not_a_slab }
  decode(input.read_all())
}

// This is here for its claims: whatever is saved opens, as exactly what it was.
pub fn reopen(slab: Slab, rng: Rng, dials: Dials) -> Opened {
  claim if slab.released <= 1 << 56 and rng.stand_in() != (0, 0, 0, 0) {
    succeeds and result.slab == slab and identical(result.rng, rng) and result.dials == dials
  }

  decode(encode(slab, rng, dials))
}

fn seal(body: [u8]) -> List<u8> { concat([signature, body, crc.crc32(0, body).be_bytes()]) }

fn unseal(file: [u8]) -> [u8] {
  rest = file.strip_prefix(signature) else fail Problem.not_a_slab
  if rest.size < 4 { fail Problem.damaged }
  body = rest[..rest.size - 4]
  if rest[body.size..] != crc.crc32(0, body).be_bytes() { fail Problem.damaged }
  body
}
