// Planting, drilling and the pens.
import ../blocks { block_of }
import ./game { Game, escape }

test "a player can grow a fern from blank stone" {
  var game = Game.new(:blank)
  expect game.screen.contains("Nothing is seeping")
  game.press("KH2cLLcJH")
  expect game.screen.contains("Plant a speck") and game.count(:crack(:rust)) > 4 * 20
  game.press("p")
  expect game.screen.contains("A speck of rust.")
  game.wait(300)
  expect game.reading("+ stuck") > 5
}

test "p plants one speck of the chosen mineral in the layer in view, and it isn't counted as stuck" {
  (number, layer) = (each(1..=6), each(0..4))
  var game = Game.new(:blank)
  game.press("[{"]".repeat(layer)}{number}p")
  [speck] = game.app.slab.growth.grains else panic("there isn't one speck")
  expect speck.at == game.app.cursor.corner().in_layer(layer)
  expect game.screen.contains("{number} ▐█▌ {speck.mineral.title}")
  expect game.reading("+ stuck") == 0 and game.reading("Released") == 0
}

test "a speck can't be planted in a seal, and the notice lasts until the next key" {
  var game = Game.new(:blank)
  game.press("xxp")
  expect game.screen.contains("needs plain stone") and game.app.slab.growth.grains.is_empty()
  game.press("l")
  expect not game.screen.contains("needs plain stone")
}

test "o drills through the slab" {
  var game = Game.new(:blank)
  game.press("o")
  corner = game.app.cursor.corner()
  for layer in 0..3 {
    expect game.app.slab.pores.get(corner.in_layer(layer)) == true
  }
}

test "cutting one layer, o joins it only to those next to it" {
  (keys, drilled) = each(("[", "[0]"), ("", "[0, 1]"), ("]", "[1, 2]"), ("]]", "[2]"))
  var game = Game.new(:blank)
  before = game.app.slab.pores
  game.press("a{keys}o")
  added = before.extent.spots_where(at => game.app.slab.pores.get(at) != before.get(at))
  expect "{added.map(at => at.layer)}" == drilled
}

test "a pen works until it's lifted, in all layers or in one" {
  var game = Game.new(:blank)
  game.press("xl")
  expect game.screen.contains("Sealing")
  game.press(escape)
  game.press("l")
  expect game.count(:sealed) == 2 * 8 * 4
  game.press("haeeh")
  expect game.count(:sealed) == 2 * 8 * 4 - 8
}

test "a scratch carries the chosen mineral, in all layers or in the one in view" {
  (keys, layers) = each(("", "[0, 1, 2, 3]"), ("a", "[1]"), ("a]]", "[3]"), ("aa", "[0, 1, 2, 3]"))
  var game = Game.new(:blank)
  game.press("{keys}4cc")
  cracks = game.spots_of(:crack(:malachite))
  expect "{cracks.map(at => at.layer)}" == layers
  expect cracks.all(at => block_of(at) == game.app.cursor)
}

test "a new scratch isn't joined to the last one" {
  var game = Game.new(:blank)
  game.press("ccLLcc")
  expect game.count(:crack(:manganese)) == 2 * 4
}

test "sealing covers a crack, and mending clears both but leaves pores" {
  var game = Game.new(:blank)
  blank = game.app.slab
  game.press("o")
  drilled = game.app.slab
  game.press("cclcchxx")
  expect game.count(:sealed) == 8 * 4 and game.count(:crack(:manganese)) == 4
  game.press("el")
  expect game.app.slab == drilled and drilled != blank
}

test "mending or sealing along a scratch leaves none of it open" {
  var game = Game.new(:blank)
  game.press("KKcJJJJc{each("e", "x")}KKKK")
  expect game.count(:crack(:manganese)) == 0
}
