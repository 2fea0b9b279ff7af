// Watching a slab grow, and the keys that move around it or turn its dials.
import system { FakeDisk }
import ../app { App }
import ../blocks { Block }
import ../grid { Extent }
import ./game { Game }

with Fs, Disk = FakeDisk.new()

test "the slab grows by itself, and the counts on the screen add up" {
  var game = Game.new(:ferns)
  game.wait(150)
  (wandering, stuck, washed_out) =
    (game.reading("= wandering"), game.reading("+ stuck"), game.reading("+ washed out"))
  expect wandering > 1000 and stuck > 0 and washed_out > 0
  expect game.reading("Released") == wandering + stuck + washed_out

  slab = game.app.slab
  grown = slab.extent().spots_where(at => slab.cells.get(at) is some(:grown(_)))
  expect wandering == slab.particles.size and stuck == grown.size - 16  // There are 16 specks.
}

test "the same seed grows the same slab" {
  var first = Game.new(:rosette), second = Game.new(:rosette)
  first.wait(60)
  second.wait(60)
  expect first.reading("+ stuck") > 0
    and first.app.slab.growth.grains == second.app.slab.growth.grains
}

test "Space pauses and resumes" {
  var game = Game.new(:ferns)
  game.press(" ")
  game.wait(3)
  expect game.screen.contains("paused") and game.reading("Released") == 0
  game.press(" ")
  game.wait(3)
  expect game.reading("Released") > 0
}

test "particles go on wandering after the flow is turned off" {
  var game = Game.new(:ferns)
  game.wait(3)
  game.press("\t\t\t--")
  before = game.app.slab
  game.wait(3)
  expect game.app.slab.released == before.released and game.app.slab.particles != before.particles
}

test "arrows and letters move the cursor, which stays on the slab" {
  var game = Game.new(:blank)
  game.press("H".repeat(9) + "K".repeat(9) + "\x1b[B\x1b[1;2Cjl")
  expect game.app.cursor == Block { column: 6, row: 2 }
  game.press("LJ".repeat(20))
  expect game.app.cursor == Block { column: 54, row: 21 }
}

// The smallest slab has the most edges, and an odd size leaves some blocks partly outside it.
test "any keys keep the cursor on the slab, on a screen of any size" (
  choices: List<u8>,
  columns: u8,
  rows: u8,
) {
  extent = Extent { width: 17, height: 18 }
  var game = Game.of(App.new(:ferns, extent, 1), (columns % 100, rows % 30))
  for choice in choices.first_items(40) {
    events = game.session.active_events()
    game.session.send_event(events[choice % events.size])
    game.wait(1)
    if game.session.has_quit() { return }
    expect extent.has(game.app.cursor.corner().in_layer(game.app.layer))
  }
}

test "brackets change the layer, and stop at the slab's faces" {
  var game = Game.new(:blank)
  game.press("[[[")
  expect game.screen.contains("Layer 1 of 4")
  game.press("]]]]]")
  expect game.screen.contains("Layer 4 of 4")
}

test "the screen draws the layer that the panel names" {
  var game = Game.new(:blank)
  game.press("w]p")
  expect game.screen.contains("Layer 3 of 4") and game.screen.contains("⠁")
  game.press(each("[", "]"))
  expect not game.screen.contains("⠁")
}

test "w hides the particles, and shows them again" {
  var game = Game.new(:ferns)
  game.wait(10)
  busy = game.screen
  game.press("w")
  expect game.screen.char_list().count(char => char != ' ')
    < busy.char_list().count(char => char != ' ')
  game.press("w")
  expect game.screen == busy
}

test "the panel marks the chosen mineral and dial, and says what the tools cut" {
  var game = Game.new(:blank)
  expect game.highlighted.words().list() == ["Manganese", "Texture"]
  expect game.screen.contains("Tools cut all layers")
  game.press("5\t\ta")
  expect game.highlighted.words().list() == ["Azurite", "Heading"]
  expect game.screen.contains("Tools cut this layer")
}

test "Tab picks a dial, and + and - turn it as far as its stops" {
  var game = Game.new(:blank)
  game.press("+".repeat(12) + "\t" + "-".repeat(12) + "\t+++")
  expect game.screen.contains("Texture  ■■■■■■■■■ 9")
    and game.screen.contains("Current  ········· 0")
  expect game.screen.contains("Heading  right")
  game.press("\x1b[Z".repeat(3) + "=")
  expect game.app.dials.speed == 4 and game.screen.contains("How fast time passes")
}
