// When moments are kept and dropped, and going back and forward through them.
import system { FakeDisk }
import ../app { App }
import ../blocks { Block, block_of }
import ../face { Face }
import ../grid { Extent }
import ../picture
import ../png
import ../slab { Ground }
import ../view { tick }
import ./game { Game, saved_picture, saved_slab }

with Fs, Disk = FakeDisk.new()

test "u goes back a moment at a time and stops at the first, and R comes back" {
  var game = Game.with_two_specks()
  last = game.screen
  game.press("u")
  expect game.specks() == 1 and game.screen.count("⠁") == 1
  expect game.status_line() == "Moment 2 of 3. Going on drops the later ones."
  game.press("u")
  expect game.specks() == 0 and game.status_line().starts_with("Moment 1 of 3")
  first = game.screen
  game.press("u")
  expect game.screen == first
  game.press("R")
  expect game.specks() == 2 and game.screen == last and not last.contains("Moment")
  game.press("Ur")
  expect game.specks() == 1
}

test "going back or forward pauses and lifts the pen, and leaves my other choices" {
  var game = Game.new(:ferns)
  game.wait(3)
  game.press("5]+aJc")
  before = game.app
  game.press(each("u", "r", "U", "R"))
  app = game.app
  expect app.is_paused
    and app.pen() is none
    and app.dials == before.dials
    and not app.cuts_all_layers
  expect (app.cursor, app.layer, app.mineral) == (before.cursor, before.layer, before.mineral)
}

test "a split slab goes back too, and s saves the face that's shown" {
  var game = Game.new(:blank, Extent { width: 16, height: 16 })
  game.press("p")
  earlier = game.app.slab
  game.press("lp\ru")
  expect game.status_line().starts_with("Moment 2 of 3") and game.screen.contains("The lower half")
  game.press("s")
  expect game.status_line().ends_with("the later ones. Saved pictures/fern-001.png")
  expect saved_picture(1) == png.encode(picture.paint(earlier, Face { seam: 0 }))
}

test "every tool keeps the moment before it" {
  var game = Game.new(:ferns)
  game.wait(3)
  game.press("xxl5")
  game.wait(3)
  before = game.app.slab
  game.press(each("cl", "xl", "ehh", "p", "o", "f", "F"))
  expect game.app.slab != before
  game.press("u")
  expect game.app.slab == before
}

test "a whole stroke is one use of a tool, and a refusal is none" {
  var game = Game.new(:blank)
  game.press(" ")
  var slabs = List<slab.Slab>()
  for keys in ["cLLc", "JxHHx", "pJo"] {
    slabs.push(game.app.slab)
    game.press(keys)
  }

  for _, before in reverse slabs {
    expect game.app.slab != before
    game.press("u")
    expect game.app.slab == before
  }

  expect game.status_line().starts_with("Moment 1 of 4")
}

// Returns the characters and layers that have this ground. Layers count from 1, as on the panel.
fn places_of(game: Game, ground: Ground) -> Set<(Block, Int)> {
  Set.of(game.spots_of(ground).map(at => (block_of(at), at.layer + 1)))
}

test "a stroke goes on through a change of mineral" {
  var game = Game.new(:blank)
  (blank, start) = (game.app.slab, game.app.cursor)
  game.press(" cL5Lc")
  expect places_of(game, :crack(:manganese)).has((start, 2))
  expect places_of(game, :crack(:azurite)).has((game.app.cursor, 2))
  game.press("u")
  expect game.app.slab == blank and game.status_line().starts_with("Moment 1 of 2")
}

test "a stroke goes on through a change of layer" {
  var game = Game.new(:blank)
  (blank, start) = (game.app.slab, game.app.cursor)
  game.press(" axl]lx")
  along = [0, 1, 2].map(step => Block { ..start, column: start.column + step })
  expect places_of(game, :sealed) == Set.of([(along[0], 2), (along[1], 2), (along[2], 3)])
  game.press("u")
  expect game.app.slab == blank and game.status_line().starts_with("Moment 1 of 2")
}

test "putting down another pen begins another stroke" {
  var game = Game.new(:blank)
  game.press(" cL")
  scratched = game.app.slab
  game.press("xJ")
  expect game.status_line().starts_with("Sealing")
  expect game.count(:crack(:manganese)) > 0 and game.count(:sealed) > 0
  game.press("u")
  expect game.app.slab == scratched and game.count(:sealed) == 0
  expect game.status_line().starts_with("Moment 2 of 3")
}

test "another tool keeps its own moment in the middle of a stroke, which then goes on" {
  var game = Game.new(:blank)
  game.press(" cl")
  scratched = game.app.slab
  game.press("{each("p", "o", "5f", "5F")}llu")
  expect game.app.slab == scratched and game.status_line().starts_with("Moment 2 of 3")
}

test "a moment is kept after each second of running, however slow its frames are" {
  frame_time = each(40ms, 250ms)
  var game = Game.new(:ferns, Extent { width: 100, height: 48 })
  game.press("\t\t\t\t\t{if frame_time > tick { "++++" } else { "+" }}")
  var slabs: List<slab.Slab> = [game.app.slab]
  for _ in 0..3 {
    for _ in 0..1000 / frame_time.ms() {
      game.session.advance(frame_time)
      game.press("")
    }

    slabs.push(game.app.slab)
  }

  for index, kept in reverse slabs {
    expect game.app.slab == kept and game.app.history.shown == index
    game.press("u")
  }
}

test "time that's paused, split or behind a dialog isn't part of a second" {
  (stop, start) = each((" ", " "), ("\r", "\r"), ("?", "?"))
  var game = Game.new(:ferns, Extent { width: 100, height: 48 })
  game.press("\t\t\t\t\t++")
  game.wait(20)
  game.press(stop)
  game.wait(30)
  game.press(start)
  game.wait(4)
  expect game.reading("+ stuck") > 0 and game.app.history.moments.size == 1
  game.wait(1)
  expect game.app.history.moments.size == 2
}

test "no moment is kept for a second in which nothing stuck" {
  var game = Game.new(:blank)
  game.press("cLLc")
  game.wait(60)
  game.press("u")
  expect game.status_line().starts_with("Moment 1 of 2")
}

test "looking around keeps the later moments, and a tool drops them" {
  var game = Game.with_two_specks()
  game.press("u+")
  expect game.status_line().starts_with("Moment 2 of 3") and game.screen.contains("grows moss")
  game.press("][\r\rr")
  expect game.specks() == 2 and game.app.dials.texture == 3

  second = game.app.slab.growth.grains[1].at
  game.press("ujjp")
  branched = game.screen
  game.press("r")
  expect game.screen == branched and game.app.slab.ground(second) == :stone
  game.press("u")
  expect game.specks() == 1 and game.status_line().starts_with("Moment 2 of 3")
}

test "a tool that changes nothing doesn't drop the later moments" {
  var game = Game.new(:blank)
  game.press(" ccloxxlpu")
  before = game.app.history.moments
  game.press(each("hp", "ho", "hxx", "hcc", "eLJe", "f", "F"))
  expect game.app.history.moments == before and game.status_line().starts_with("Moment 4 of 5")
}

test "unpausing drops the later moments" {
  var game = Game.with_two_specks()
  game.press("u R")
  expect game.specks() == 1 and game.app.history.moments.size == 2
}

test "a new slab has only its own moments" {
  var game = Game.with_two_specks()
  game.press("un4")
  game.press(each("U", "R"))
  expect game.specks() == 0 and game.app.history.moments.size == 1
}

test "from the first moment, or a saved one, a slab grows just as it did before" {
  set_time_limit(120s)
  var game = Game.new(:ferns)
  game.run_dry()
  (grown, counts) = (game.app.slab, game.counts())
  game.press("\rs\rU")
  expect game.counts() == [0, 0, 0, 0]
  game.press(" ")
  game.run_dry()
  expect game.counts() == counts and game.app.slab == grown
  game.press("\rs")
  expect saved_picture(2) == saved_picture(1)

  game.press("uuuuusS\r")
  var later = Game.of(App.open(saved_slab(1)), (140, 44))
  expect later.screen.contains("paused") and later.app.dials == game.app.dials
  expect later.counts() == game.counts() and later.counts()[2] < counts[2]
  opening = later.screen
  later.press("u")
  expect later.screen == opening
  later.press("\rs\r ")
  expect saved_picture(4) == saved_picture(3)
  later.run_dry()
  later.press("\rs\r")
  expect later.counts() == counts
  expect saved_picture(5) == saved_picture(1)
}
