// A long, thin slab has few pixels, which keeps these tests quick.
const extent = Extent { width: 400, height: 16 }

// Returns how dark the middle of a cell is, from 0 to 255.
fn darkness(image: Image, x: Int, y: Int) -> Int {
  cell = pixels_per_cell(extent)
  255 - Int(image.pixels[3 * ((y * cell + cell / 2) * image.width + x * cell + cell / 2) + 1])
}

// Each layer has a speck, and the deeper it is, the farther right.
fn specked() -> Slab {
  var slab = Slab.new(extent)
  for layer in 0..4 {
    expect slab.plant(Spot { x: 20 + 20 * layer, y: 8, layer }, :manganese)
  }

  slab
}

test "a face shows its own layer best, then the one that faced it, then the one behind" {
  image = paint(specked(), Face { seam: 1 })
  plain = paint(Slab.new(extent), Face { seam: 1 })
  stain = [20, 40, 60, 80].map(x => darkness(image, x, 8) - darkness(plain, x, 8))
  expect image.width == 1600 and image.height == 64
  expect stain[2] > stain[1] > stain[3] > 0 and stain[0] == 0
}

test "the upper half is a mirror image" {
  image = paint(specked(), Face { seam: 1, half: :upper })
  expect darkness(image, 399 - 40, 8) > 150 and darkness(image, 40, 8) < 80
}

test "cracks and seals show, and marks in the corners stay in the picture" {
  var slab = Slab.new(extent)
  slab.carve(Spot { x: 0, y: 0, layer: 1 }, :sealed)
  slab.carve(Spot { x: 399, y: 15, layer: 1 }, :dry_crack)
  (image, plain) = (paint(slab, Face { seam: 0 }), paint(Slab.new(extent), Face { seam: 0 }))
  expect darkness(image, 0, 0) > darkness(plain, 0, 0)
  expect darkness(image, 399, 15) > darkness(plain, 399, 15)
}
