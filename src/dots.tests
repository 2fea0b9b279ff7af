const extent = Extent { width: 16, height: 16 }

fn drawn(slab: Slab, shows_seepage: Bool) -> List<Text> {
  var frame = Frame.new((8, 4))
  draw_layer(edit frame, slab, 0, Block { column: 0, row: 0 }, shows_seepage)
  frame.text().lines().map(line => "{line}")
}

test "each cell has its own dot" {
  (x, y, char) = each((0, 0, "⠁"), (0, 2, "⠄"), (1, 0, "⠈"), (0, 3, "⡀"), (1, 3, "⢀"))
  var slab = Slab.new(extent)
  expect slab.plant(Spot { x: 2 + x, y: 4 + y, layer: 0 }, :rust)
  expect drawn(slab, false)[1] == " {char}"
}

test "cracks and seals always show, and particles and pores when they're asked for" {
  var slab = Slab.new(extent)
  slab.carve(Spot { x: 0, y: 0, layer: 0 }, :sealed)
  slab.carve(Spot { x: 3, y: 0, layer: 0 }, :crack(:rust))
  slab.release(Spot { x: 3, y: 0, layer: 0 })
  expect slab.step(0, :right) is :moved
  slab.drill(Spot { x: 6, y: 0, layer: 0 })
  expect drawn(slab, false)[0] == "▒⠈" and drawn(slab, true)[0] == "▒⠈⠁°"
}

test "a slab that's too large for the screen scrolls to the cursor" {
  var slab = Slab.new(Extent { width: 200, height: 200 }), frame = Frame.new((8, 4))
  expect slab.plant(Spot { x: 199, y: 199, layer: 0 }, :rust)
  draw_layer(edit frame, slab, 0, last_block(slab.extent()), false)
  expect frame.cursor == (7, 3) and frame.text().lines()[3] == "       ⢀"
}

test "another layer's growth shows through, unless the view is plain" {
  var slab = Slab.new(extent)
  expect slab.plant(Spot { x: 2, y: 0, layer: 3 }, :rust)
  expect drawn(slab, true)[0] == " ⠁" and drawn(slab, false)[0] == ""
}
