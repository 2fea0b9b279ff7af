// What the status line says of the growth under the cursor, and of a slab that's dry.
import ../blocks { block_of }
import ../grid { Extent }
import ../scenes { Scene }
import ../seep
import ./game { Game }

test "the status line traces growth to its speck" {
  var game = Game.new(:ferns)
  game.wait(250)
  tip = game.app.slab.growth.grains.last_where(grain => grain.at.layer == 1) else panic("no growth")
  block = block_of(tip.at)
  game.press("HK".repeat(9) + "l".repeat(block.column) + "j".repeat(block.row))
  expect game.screen.contains("from its speck of manganese in layer")
}

test "the status line gives the length of the way back, and the speck's own mineral and layer" {
  var game = Game.new(:ferns, Extent { width: 64, height: 48 })
  game.press("3F")
  game.wait(400)
  grains = game.app.slab.growth.grains
  tip = grains.last_where(grain => grain.at.layer == 1) else panic("no growth")
  block = block_of(tip.at)
  game.press("HK".repeat(9) + "l".repeat(block.column) + "j".repeat(block.row))

  // It describes the first grain in the block, going by Braille's order.
  var grain = block.spots(1).filter_map(at => grains.first_where(found => found.at == at))[0]
  var distance = 0
  while grain.parent is some(parent) { (grain, distance) = (grains[parent], distance + 1) }
  expect distance > 1
  expect game.screen.contains(
    "Ochre, {distance} cells from its speck of manganese in layer {grain.at.layer + 1}."
  )
}

test "on growth, the status line also says when nothing is seeping" {
  var game = Game.new(:rosette, Extent { width: 32, height: 32 })
  game.press("p")
  expect game.screen.lines()[22] == "A speck of manganese."
  while not game.app.is_dry() { game.wait(1) }
  expect game.screen.lines()[22] == "Nothing is seeping. A speck of manganese."
  expect game.screen.lines()[23].contains("? all keys")
}

test "a message that doesn't fit on the status line goes below it, in place of the keys" {
  var game = Game.new(:blank)
  game.session.resize((40, 24))
  game.press("p")
  expect game.screen.lines()[22..] == ["Nothing is seeping.", "A speck of manganese."]
}

test "with the flow at 0, the screen blames the flow, and doesn't say that a fed crack seeps" {
  var game = Game.new(:ferns)
  game.press("\t\t\t--l")
  expect game.screen.contains("Turn up the flow")
  game.press(each("f", "F"))
  expect not game.screen.contains("seeps")
}

test "whatever has dried the slab, doing as the screen says makes it seep" {
  var game = Game.new(each(Scene.blank, Scene.ferns), Extent { width: 32, height: 32 })
  game.press("\t\t\t{each("", "--")}")
  while not game.app.is_dry() { game.app.tick() }
  game.press("{each("", "--")}HHKK")  // On growth, the status line would trace it instead.
  for _ in 0..2 {
    if game.screen.contains("Turn up the flow") { game.press("+h") }
    if game.screen.contains("Scratch a crack with c") { game.press("cllc") }
  }

  expect game.app.dials.flow > 0 and not seep.open_cracks(game.app.slab).is_empty()
}
