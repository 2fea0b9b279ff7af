import ./grid { Extent, Grid, Spot }
import ./mineral { Mineral }
import ./scenes { Scene }
import ./seep
import ./slab { Ground, Parts }

// It has growth, particles, cracks both open and choked, a seal and pores.
fn sample() -> Opened {
  var rng = random.new(1), slab = Scene.ferns.lay_out(Extent { width: 16, height: 16 }, edit rng)
  seep.advance(edit slab, Dials { flow: 1 }, edit rng, 25)
  slab.carve(Spot { x: 0, y: 8, layer: 2 }, :sealed)
  expect slab.growth.deposit_count > 0 and slab.washed_out > 0 and not slab.particles.is_empty()
  Opened { slab, rng, dials: Dials { texture: 9, heading: :left } }
}

fn sample_file() -> List<u8> {
  saved = sample()
  encode(saved.slab, saved.rng, saved.dials)
}

test "a file opens with the slab, the luck and the dials that were saved" (dials: Dials) {
  saved = sample()
  opened = decode(encode(saved.slab, saved.rng, dials))
  expect opened.slab == saved.slab and opened.dials == dials
  expect opened.rng.stand_in() == saved.rng.stand_in()
}

test "a file that's cut short anywhere, or has grown, is refused" {
  file = sample_file()
  for size in 0..file.size { expect decode(file[..size]) fails _ }
  expect decode(file + [0]) fails :damaged
}

test "a file with any one byte changed is refused" {
  var file = sample_file()
  for at in 0..file.size {
    file[at] ^= 1
    expect decode(file) fails _
    file[at] ^= 1
  }
}

// Only a forger would mend the checksum.
test "a forged file is refused, or else opens as a slab that can grow and be saved again" {
  var body = copy unseal(sample_file()), rng = random.new(each(1..=4)), problems = Set<Problem>()
  for _ in 0..300 {
    at = rng.below(body.size)
    was = replace(
      edit body[at],
      if rng.chance(0.5) { u8(rng.below(20)) } else { u8(rng.below(256)) },
    )
    forged = seal(body)
    body[at] = was

    var opened = decode(forged) catch problem {
      problems.add(problem)
      continue
    }

    seep.advance(edit opened.slab, opened.dials, edit opened.rng, 1)
    expect decode(encode(opened.slab, opened.rng, opened.dials)).slab == opened.slab
  }

  expect problems == Set.of([Problem.damaged, :unlawful])
}

test "counts that add up, but would overflow, are refused" {
  extent = Extent { width: 16, height: 16 }
  parts = Parts {
    ground: Grid.filled(extent, Ground.stone),
    pores: Grid.filled(extent, false),
    grains: [],
    particles: [],
    released: Int.max_value(),
    washed_out: Int.max_value(),
  }

  forged = Slab.assemble(parts) else panic("the counts add up")
  expect decode(encode(forged, random.new(1), Dials {})) fails :unlawful
}

// The first release that could save wrote this, after ` HK+1ccl2ccl3ccl4ccl5ccl6cclxxJL]5poS` on
// blank stone. Don't replace it: players have files like it.
const first_file: [u8] = embed "golden/first.stone"

test "a file from the first release still opens as it was" {
  opened = decode(first_file)
  slab = opened.slab
  expect slab.extent() == Extent { width: 20, height: 20 } and opened.dials == Dials { texture: 3 }
  cracks = seep.open_cracks(slab).filter(at => at.layer == 3).sorted_by(at => at.x)
  expect cracks.filter_map(at => slab.ground(at))
    == Mineral.all.map(mineral => Ground.crack(mineral))
  expect slab.ground(Spot { x: 12, y: 3, layer: 0 }) == :sealed

  corner = Spot { x: 18, y: 16, layer: 2 }
  expect slab.growth.grains.map(grain => (grain.at, grain.mineral)) == [(corner, Mineral.azurite)]
  expect slab.pores.get(corner) == true
}

// The same release wrote this, of `--scene moss --width 38 --height 38 --seed 1`. Its grains fill
// more than a page.
const grown_file: [u8] = embed "golden/grown.stone"

test "a grown slab from the first release opens, and is saved again byte for byte" {
  opened = decode(grown_file)
  slab = opened.slab
  expect (slab.released, slab.particles.size, slab.growth.deposit_count) == (16_878, 922, 1312)
  expect encode(slab, opened.rng, opened.dials) == grown_file
}
