// The list of keys, and the dialogs that ask before a slab is lost.
import ../blocks { block_of }
import ../grid { Extent }
import ../scenes { Scene }
import ./game { Game, escape }

test "? lists every key of the workbench within 80 by 24, and time stops behind it" {
  var game = Game.new(each(Scene.ferns, Scene.blank))
  game.press("?")
  game.wait(3)
  expect game.screen.contains("plant a speck") and game.screen.contains("Esc close")
  expect game.listed_keys()
    == "arrows, hjkl | 1 to 6 | c | p | d | f, F | x | e | o | a | [ ] | Tab, + - | Space | w"
      + " | Enter | u, r | U, R | S | n | q | Esc close"
  expect ["╭", "╮", "╰", "╯"].all(corner => game.screen.contains(corner))
  expect not game.screen.contains("…") and game.app.slab.released == 0
  game.press(each(escape, "?"))
  expect game.app.dialog is none
}

test "? on a split slab lists just the keys that work there" {
  var game = Game.new(:blank)
  game.press("\r?")
  expect game.listed_keys()
    == "s | Tab | [ ] | arrows, hjkl | Enter, Esc | u, r | U, R | S | n | q | Esc close"
  expect game.screen.contains("other half") and not game.screen.contains("…")
}

test "on a split slab, Esc closes the list of keys first, and then the slab" {
  var game = Game.new(:blank)
  game.press(" p")
  workbench = game.screen
  game.press("\r")
  split = game.screen
  game.press("?")
  expect game.screen != split
  game.press(escape)
  expect game.screen == split and split.contains("The lower half")
  game.press(escape)
  expect game.screen == workbench
}

test "neither time nor a tool touches the slab while it's split or a dialog is open" {
  var game = Game.new(:ferns)
  game.wait(3)
  before = game.app.slab
  game.press(each("\r", "?", "n", "q"))
  game.press("clxlelp5fFod")
  game.wait(3)
  expect game.app.slab == before
}

test "a slab isn't thrown away by one key" {
  var game = Game.new(:ferns)
  for keys in ["n", escape, "q", escape] { game.press(keys) }
  expect game.app.slab.growth.grains.size == 16 and not game.session.has_quit()
  game.press("n4")
  expect game.app.slab.growth.grains.is_empty() and game.app.dialog is none
  game.press("qy")
  expect game.session.has_quit()
}

test "a new slab has the old one's size and its scene's dials, whatever the terminal does" {
  number = each(1..=4)
  extent = Extent { width: 40, height: 20 }
  var game = Game.new(:blank, extent)
  game.session.resize((120, 50))
  game.press("+")
  expect game.app.slab.extent() == extent
  game.press("n{number}")
  expect game.app.slab.extent() == extent and game.app.dials == Scene.all[number - 1].dials()
  expect game.app.slab.growth.grains.size == [16, 4, 12, 0][number - 1]
}

test "a new slab starts on the workbench, with none of the choices that I made on the old one" {
  var game = Game.new(:blank)
  start = game.app.cursor
  game.press(" 5a]LpL\rn4")
  expect not game.screen.contains("half") and not game.screen.contains("paused")
  expect game.screen.contains("Layer 2 of 4") and game.screen.contains("Tools cut all layers")
  game.press("p")
  [speck] = game.app.slab.growth.grains else panic("there isn't one speck")
  expect speck.mineral == :manganese and block_of(speck.at) == start
}

test "short of the last moment, the dialogs say that S leaves out the later ones" {
  (keys, line) = each(
    ("pu", "S save this moment, but not the later ones"),
    ("p", "S save this slab first"),
    ("puR", "S save this slab first"),
  )

  var game = Game.new(:blank)
  game.press("{keys}{each("q", "n")}")
  expect game.screen.contains(line)
}
