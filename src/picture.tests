import crc
import random
import ./mineral { Mineral }
import ./staging { place_particles }

// A long, thin slab has few pixels, which keeps these tests quick.
const extent = Extent { width: 400, height: 16 }

// Returns how dark the middle of a cell is, from 0 to 255.
fn darkness(image: Image, x: Int, y: Int) -> Int {
  cell = pixels_per_cell(extent)
  255 - Int(image.pixels[3 * ((y * cell + cell / 2) * image.width + x * cell + cell / 2) + 1])
}

// Each layer has a speck, and the deeper it is, the farther right.
fn specked() -> Slab {
  var slab = Slab.new(extent)
  for layer in 0..4 {
    expect slab.plant(Spot { x: 20 + 20 * layer, y: 8, layer }, :manganese)
  }

  slab
}

test "a face shows its own layer best, then the one that faced it, then the one behind" {
  image = paint(specked(), Face { seam: 1 })
  plain = paint(Slab.new(extent), Face { seam: 1 })
  stain = [20, 40, 60, 80].map(x => darkness(image, x, 8) - darkness(plain, x, 8))
  expect image.width == 1600 and image.height == 64
  expect stain[2] > stain[1] > stain[3] > 0 and stain[0] == 0
}

test "the upper half is a mirror image" {
  image = paint(specked(), Face { seam: 1, half: :upper })
  expect darkness(image, 399 - 40, 8) > 150 and darkness(image, 40, 8) < 80
}

test "cracks and seals show, and marks in the corners stay in the picture" {
  var slab = Slab.new(extent)
  slab.carve(Spot { x: 0, y: 0, layer: 1 }, :sealed)
  slab.carve(Spot { x: 399, y: 15, layer: 1 }, :dry_crack)
  (image, plain) = (paint(slab, Face { seam: 0 }), paint(Slab.new(extent), Face { seam: 0 }))
  expect darkness(image, 0, 0) > darkness(plain, 0, 0)
  expect darkness(image, 399, 15) > darkness(plain, 399, 15)
}

// A straight fern in layer 1, which grows to the right from a speck at (100, 8).
fn fern(minerals: [Mineral]) -> Slab {
  var slab = Slab.new(extent)
  expect slab.plant(Spot { x: 100, y: 8, layer: 1 }, minerals[0])
  for index, mineral in minerals[1..] {
    at = Spot { x: 101 + index, y: 8, layer: 1 }
    place_particles(edit slab, at, mineral)
    expect slab.stick(0, at.moved(-1, 0))
  }

  slab
}

// Returns the pixels in one column of the picture, around the row that `fern` grows in.
fn cross_section(image: Image, column: Int) -> List<Color> {
  cell = pixels_per_cell(extent)
  List.filled_by(5 * cell, row => {
    at = 3 * ((6 * cell + row) * image.width + column)
    vec3(F32(image.pixels[at]), F32(image.pixels[at + 1]), F32(image.pixels[at + 2]))
  })
}

// Returns the mineral whose ink is on the fern at this cell, if there's one that matches closely.
fn mineral_seen(image: Image, x: Int) -> Mineral? {
  pixels = cross_section(image, x * pixels_per_cell(extent) + 2)
  Mineral.all.first_where(
    mineral => pixels.any(pixel => (pixel - palette.ink(mineral)).length() < 15)
  )
}

test "each mineral is painted in its own ink" {
  mineral = each(Mineral.all)
  expect mineral_seen(paint(fern([mineral]), Face { seam: 0 }), 100) == mineral
}

test "a fern that was fed three minerals has three bands, which shade into each other" {
  bands = [Mineral.manganese, :ochre, :rust].flat_map(mineral => List.filled(20, mineral))
  image = paint(fern(bands), Face { seam: 0 })
  expect mineral_seen(image, 115) == :manganese
  expect mineral_seen(image, 120) is none
  expect mineral_seen(image, 135) == :ochre
  expect mineral_seen(image, 152) == :rust
}

test "a branch is one unbroken line, which is thicker where it carries more" {
  image = paint(fern(List.filled(60, Mineral.manganese)), Face { seam: 0 })
  cell = pixels_per_cell(extent)
  widths = List.filled_by(60 * cell, column => {
    cross_section(image, 100 * cell + column).count(pixel => pixel.y < 100)
  })

  expect widths[..59 * cell].all(width => width > 0)
  expect widths[5 * cell..10 * cell].sum() > widths[55 * cell..].sum() + 5 * cell
}

test "a picture has only the cracks and seals of the layer that's laid bare" {
  var slab = Slab.new(extent)
  slab.carve(Spot { x: 20, y: 8, layer: 0 }, :sealed)
  slab.carve(Spot { x: 40, y: 8, layer: 2 }, :crack(:rust))
  expect paint(slab, Face { seam: 0 }) == paint(Slab.new(extent), Face { seam: 0 })
}

test "an open crack is painted like a choked one" {
  var open = Slab.new(extent), choked = Slab.new(extent)
  open.carve(Spot { x: 40, y: 8, layer: 1 }, :crack(:rust))
  choked.carve(Spot { x: 40, y: 8, layer: 1 }, :dry_crack)
  expect paint(open, Face { seam: 0 }) == paint(choked, Face { seam: 0 })
}

test "the layer that's laid bare is painted over the others" {
  var slab = fern([:manganese])
  expect slab.plant(Spot { x: 100, y: 8, layer: 0 }, :ochre)
  expect mineral_seen(paint(slab, Face { seam: 0 }), 100) == :manganese
}

// Returns a slab with ferns, cracks and seals all over, in every layer.
fn crowded(size: Extent) -> Slab {
  var slab = Slab.new(size), rng = random.new(1)
  size.each_spot(at => {
    mineral = Mineral.all[rng.below(3)]
    match rng.below(100) {
      0 => _ = slab.plant(at, mineral)
      1 => slab.carve(at, :sealed)
      2..=7 => slab.carve(at, :dry_crack)
      8..=49 => {
        place_particles(edit slab, at, mineral)
        if not neighbors.any(((x, y, _)) => slab.stick(0, at.moved(x, y))) { slab.wash_out(0) }
      }
      else => {}
    }
  })

  slab
}

// Otherwise a band could leave out a line that shows on it.
test "no line reaches farther than the halo, even a branch that carries a whole slab" {
  slab = crowded(Extent { width: 16, height: 16 })
  count = slab.growth.grains.size
  heaviest = grid.layer_count * grid.max_side * grid.max_side
  painter = Painter { ..Painter(slab), weights: List.filled(count, heaviest) }
  lines = painter.branch_lines(List.filled_by(count, id => id), 1, each(Showing.all))
    + painter.ground_lines(0, 15, 1)
  expect lines.all(line => reach(line.radius, line.softness) <= halo_reach)
}

// These checksums are from a painter that held the whole picture at once.
test "a picture's bytes never change" {
  (size, checksums) = each(
    (Extent { width: 16, height: 1024 }, [2574898991, 759052071]),
    (Extent { width: 17, height: 301 }, [4000204251, 2674291636]),
    (Extent { width: 20, height: 70 }, [236536175, 826308335]),
  )

  slab = crowded(size)
  faces = [Face { seam: 0 }, Face { seam: 2, half: :upper }]
  expect faces.map(face => Int(crc.crc32(0, png.encode(paint(slab, face))))) == checksums
}
