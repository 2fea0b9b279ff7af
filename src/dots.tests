import ./face { Half, Seam }
import ./grid { Side }
import ./mineral { Mineral }
import ./staging { place_particles }

const extent = Extent { width: 16, height: 16 }

fn drawn(slab: Slab, shows_seepage: Bool) -> List<Text> {
  var frame = Frame.new((8, 4))
  draw_layer(edit frame, slab, 0, Block { column: 0, row: 0 }, shows_seepage)
  frame.text().lines().map(line => "{line}")
}

test "each cell has its own dot" {
  (x, y) = (each(0..2), each(0..4))
  char = [["⠁", "⠂", "⠄", "⡀"], ["⠈", "⠐", "⠠", "⢀"]][x][y]
  var slab = Slab.new(extent)
  expect slab.plant(Spot { x: 2 + x, y: 4 + y, layer: 0 }, :rust)
  expect drawn(slab, false)[1] == " {char}"
}

test "cracks and seals always show, and particles and pores when they're asked for" {
  var slab = Slab.new(extent)
  slab.carve(Spot { x: 0, y: 0, layer: 0 }, :sealed)
  slab.carve(Spot { x: 3, y: 0, layer: 0 }, :crack(:rust))
  slab.release(Spot { x: 3, y: 0, layer: 0 })
  expect slab.step(0, :right) is :moved
  slab.drill(Spot { x: 6, y: 0, layer: 0 })
  expect drawn(slab, false)[0] == "▒⠈" and drawn(slab, true)[0] == "▒⠈⠁°"
}

test "a slab that's too large for the screen scrolls to the cursor" {
  var slab = Slab.new(Extent { width: 200, height: 200 }), frame = Frame.new((8, 4))
  expect slab.plant(Spot { x: 199, y: 199, layer: 0 }, :rust)
  draw_layer(edit frame, slab, 0, Block { column: 99, row: 49 }, false)
  expect frame.cursor == (7, 3) and frame.text().lines()[3] == "       ⢀"
}

test "another layer's growth shows through, unless the view is plain" {
  var slab = Slab.new(extent)
  expect slab.plant(Spot { x: 2, y: 0, layer: 3 }, :rust)
  expect drawn(slab, true)[0] == " ⠁" and drawn(slab, false)[0] == ""
}

test "particles show only in their own layer, and a pore in the two that it joins" {
  (layer, expected) = each((0, "   °"), (1, " ⠁ °"), (2, ""))
  var slab = Slab.new(extent), frame = Frame.new((8, 4))
  at = Spot { x: 2, y: 0, layer: 1 }
  place_particles(edit slab, at, :rust)
  slab.drill(Spot { x: 6, y: 0, layer: 0 })
  draw_layer(edit frame, slab, layer, Block { column: 0, row: 0 }, true)
  expect frame.text().lines()[0] == expected
}

// Returns the color of the top row's first character that has this text.
fn color_of(frame: Frame, text: Str) -> tui.Color {
  rows = frame.runs()
  run = rows[0].first_where(run => run.text.contains(text)) else panic("{text} isn't drawn")
  run.style.color
}

test "a deposit is drawn in its own mineral's ink, and not its speck's" {
  mineral = each(Mineral.rust, Mineral.ochre)
  var slab = Slab.new(extent), frame = Frame.new((8, 4))
  at = Spot { x: 2, y: 0, layer: 0 }
  place_particles(edit slab, at, mineral)
  expect slab.plant(at.moved(-1, 0), :manganese) and slab.stick(0, at.moved(-1, 0))
  draw_layer(edit frame, slab, 0, Block { column: 0, row: 0 }, false)
  expect color_of(frame, "⠈") == terminal_color(palette.ink(:manganese))
  expect color_of(frame, "⠁") == terminal_color(palette.ink(mineral))
}

test "a face shows its own layer in full ink, and no layer that's out of sight" {
  (seam, half, row, clearest) = each(
    (0, Half.lower, "⠁⠂⠄", "⠂"),
    (1, Half.lower, " ⠂⠄⡀", "⠄"),
    (2, Half.lower, "  ⠄⡀", "⡀"),
    (0, Half.upper, "      ⠐⠈", "⠈"),
    (1, Half.upper, "     ⠠⠐⠈", "⠐"),
    (2, Half.upper, "    ⢀⠠⠐", "⠠"),
  )

  // Each layer's speck has a column and a dot of its own.
  var slab = Slab.new(extent), frame = Frame.new((8, 4))
  for layer in all_layers {
    expect slab.plant(Spot { x: 2 * layer, y: layer, layer }, :rust)
  }

  face = Face { seam: Seam.of(seam) else panic("it's a seam"), half }
  draw_face(edit frame, slab, face, Block { column: 0, row: 0 })
  expect frame.text().lines()[0] == row
  expect color_of(frame, clearest) == terminal_color(palette.ink(:rust))
}

test "a crack and its particles have their mineral's color, and a choked crack still shows" {
  mineral = each(Mineral.all)
  var slab = Slab.new(extent), frame = Frame.new((8, 4))
  slab.carve(Spot { x: 3, y: 0, layer: 0 }, :crack(mineral))
  slab.release(Spot { x: 3, y: 0, layer: 0 })
  expect slab.step(0, :right) is :moved
  slab.carve(Spot { x: 6, y: 1, layer: 0 }, :dry_crack)
  draw_layer(edit frame, slab, 0, Block { column: 0, row: 0 }, true)

  (ink, stone) = (palette.ink(mineral), stone_behind(Block { column: 2, row: 0 }))
  expect frame.text().lines()[0] == " ⠈⠁⠂"
  expect color_of(frame, "⠈") == terminal_color(ink)
  expect color_of(frame, "⠁") == terminal_color(stone.mix(ink, 0.4))
}
