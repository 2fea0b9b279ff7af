// Writes PNG files (RFC 2083), with just enough of zlib and DEFLATE (RFC 1950 and 1951).
import crc
import cursor/low_bits

// `pixels` has red, green and blue for each pixel, row by row.
pub data Image { width: Size, height: Size, pixels: List<u8> }
  where width > 0 and height > 0 and pixels.size == 3 * width * height

pub fn encode(image: Image) -> List<u8> {
  var header = List<u8>()
  header.put_be32(u32(image.width))
  header.put_be32(u32(image.height))
  header.extend([8, 2, 0, 0, 0])  // 8 bits for each of red, green and blue, and no interlacing

  var file: List<u8> = [0x89, 'P', 'N', 'G', '\r', '\n', 0x1a, '\n']
  add_chunk(edit file, "IHDR", header)
  add_chunk(edit file, "IDAT", compress(filter_rows(image)))
  add_chunk(edit file, "IEND", [])
  file
}

fn add_chunk(edit file: List<u8>, kind: Str, contents: [u8]) {
  file.put_be32(u32(contents.size))
  file.extend(kind)
  file.extend(contents)
  file.put_be32(crc.crc32(crc.crc32(0, kind), contents))
}

// Replaces each byte by its difference from the pixel to its left, which is PNG's filter 1.
fn filter_rows(image: Image) -> List<u8> {
  var filtered = List<u8>()
  for row in image.pixels.chunks(3 * image.width) {
    filtered.push(1)
    for at, byte in row {
      filtered.push(if at < 3 { byte } else { byte -% row[at - 3] })
    }
  }

  filtered
}

const end_of_block = 256

// Grainy stone has no repeats to find, but its differences are nearly all small. So every picture
// uses this one Huffman code, which favors those.
fn code_length(symbol: Int) -> Int {
  if symbol == end_of_block { return 11 }
  match min(symbol, 256 - symbol) {
    0 => 2
    1 => 3
    2 => 4
    3..=4 => 5
    5..=8 => 6
    9..=16 => 10
    else => 11
  }
}

// `bits` is reversed, since a Huffman code is written from its highest bit.
type Code { bits: Int, length: Int }

const codes: List<Code> = canonical_codes()

fn canonical_codes() -> List<Code> {
  var assigned = List.filled(end_of_block + 1, Code { bits: 0, length: 0 }), next = 0
  for length in 1..=15 {
    next *= 2
    for symbol in 0..=end_of_block {
      if code_length(symbol) != length { continue }
      assigned[symbol] = Code { bits: reverse_bits(next, length), length }
      next += 1
    }
  }

  assigned
}

fn reverse_bits(bits: Int, length: Int) -> Int {
  var reversed = 0
  for at in 0..length { reversed = 2 * reversed + ((bits >> at) & 1) }
  reversed
}

// Returns a zlib stream of one block, which has only literals.
fn compress(bytes: [u8]) -> List<u8> {
  var writer = low_bits.Writer.append_to([0x78, 0x01])
  writer.put(1, 1)   // This is the last block.
  writer.put(2, 2)   // It has its own codes:
  writer.put(0, 5)   // 257 for literals and its end,
  writer.put(0, 5)   // 1 for distances,
  writer.put(15, 4)  // and 19 for those codes' lengths.

  // The first three of the 19 mean repeats, and aren't used. The rest are the lengths 0 to 15.
  for position in 0..19 {
    writer.put(if position < 3 { 0 } else { 4 }, 3)
  }

  for code in codes { writer.put(reverse_bits(code.length, 4), 4) }
  writer.put(0, 4)  // The distance code isn't used either.

  for byte in bytes { writer.put(codes[byte].bits, codes[byte].length) }
  writer.put(codes[end_of_block].bits, codes[end_of_block].length)

  var stream = writer.finish()
  stream.put_be32(adler32(bytes))
  stream
}

fn adler32(bytes: [u8]) -> u32 {
  var low: u32 = 1, high: u32 = 0
  for byte in bytes {
    low = (low + byte) % 65521
    high = (high + low) % 65521
  }

  (high << 16) | low
}
