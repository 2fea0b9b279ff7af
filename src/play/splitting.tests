// Splitting a slab, and choosing which face to look at.
import system { FakeDisk }
import ../face { Face, Half }
import ../grid { Extent }
import ../picture
import ../png
import ./game { Game, saved_picture }

with Fs, Disk = FakeDisk.new()

test "the slab splits between any two layers, and grows on once it's closed" {
  var game = Game.new(:ferns)
  game.press("\r")
  for (keys, title) in [("[", "1 and 2"), ("]", "2 and 3"), ("]]", "3 and 4")] {
    game.press(keys)
    expect game.screen.contains("The lower half, split between layers {title}")
  }

  game.wait(3)
  expect game.app.slab.released == 0
  game.press("\r")
  game.wait(3)
  expect game.reading("Released") > 0
}

test "splitting lays bare the layer that was in view, and lifts the pen" {
  (keys, layer) = each(("[", 0), ("", 1), ("]", 2), ("]]", 3))
  var game = Game.new(:blank)
  game.press("{keys}c\r")
  expect game.app.split is some(split)
    and split.face.layers()[0].0 == layer
    and game.app.pen() is none
}

test "the other half is a mirror image" {
  var game = Game.new(:blank)
  game.press("HK".repeat(9) + "p\r")
  expect game.screen.lines()[0] == " ".repeat(12) + "⠁"
  game.press("\t")
  expect game.screen.lines()[0] == " ".repeat(12 + 54) + "⠈"
}

test "closing the slab leaves the cursor where it was when I split it" {
  var small = Game.new(:blank)
  small.press("p\rLL\r")
  expect small.status_line().contains("A speck of manganese.")

  var large = Game.new(:ferns, Extent { width: 400, height: 300 })
  large.press(" ")
  before = large.screen
  large.press("\r{"L".repeat(20)}\tJJh\r")
  expect large.screen == before
}

// Splits a small slab whose layers each have one speck: the top one's is leftmost, and so on.
fn split_specked_slab() -> Game {
  var game = Game.new(:blank, Extent { width: 16, height: 16 })
  game.press("HK[p]lp]lp]lp[[[\r")
  game
}

test "the screen shows the face that its title names" {
  (keys, title, row) = each(
    ("", "upper half, split between layers 1 and 2", "      ⠈⠈"),
    ("]", "upper half, split between layers 2 and 3", "     ⠈⠈⠈"),
    ("]]\t", "lower half, split between layers 3 and 4", "  ⠁⠁"),
  )

  var game = split_specked_slab()
  game.press(keys)
  expect game.screen.contains(title) and game.screen.lines()[9] == " ".repeat(36) + row
}

test "s saves the face that's on the screen, at each seam and from either half" {
  var game = split_specked_slab()
  for seam in 0..3 {
    for half in [Half.upper, :lower] {
      expect game.screen.contains("The {half.name} half, split between layers {seam + 1} and")
      game.press("s\t")
      expect saved_picture(Fs.files.size)
        == png.encode(picture.paint(game.app.slab, Face { seam, half }))
    }

    game.press("]")
  }

  // If two faces looked alike, saving the wrong one wouldn't show.
  expect Set.of(Fs.files.values()).size == 6
}
