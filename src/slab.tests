const extent = Extent { width: 16, height: 16 }
const middle = Spot { x: 8, y: 8, layer: 1 }

test "a speck can be planted only in plain stone" {
  var slab = Slab.new(extent)
  slab.carve(middle, each(Ground.sealed, Ground.dry_crack, Ground.crack(:rust)))
  expect not slab.plant(middle, :rust) and not slab.plant(middle.moved(8, 0), :rust)

  slab.carve(middle, :stone)
  expect slab.plant(middle, :rust) and not slab.plant(middle, :ochre)
  expect slab.growth.grains.size == 1
}

test "carving leaves growth alone" {
  var slab = Slab.new(extent)
  expect slab.plant(middle, :rust)
  slab.carve(middle, each(Ground.stone, Ground.sealed, Ground.crack(:rust)))
  expect slab.cells.get(middle) == :grown(0)
}

test "the bottom layer has nothing to drill into" {
  var slab = Slab.new(extent)
  slab.drill(middle)
  slab.drill(middle.moved(0, 0, 2))
  expect slab.pores.get(middle) == true and slab.pores.get(middle.moved(0, 0, 2)) == false
}
