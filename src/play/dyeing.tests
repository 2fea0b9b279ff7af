// What d dyes, and how that shows on the screen, in moments and in files.
import system { FakeDisk }
import ../app { App }
import ../mineral { Mineral }
import ./game { Game, escape, saved_picture, saved_slab }

with Fs, Disk = FakeDisk.new()

test "d dyes a speck, and u and r go to either side of that" {
  var game = Game.new(:blank)
  game.press(" p")
  before = game.app.slab
  game.press("2d")
  expect game.status_line() == "Dyed 1 cell rust."
  game.press("u")
  expect game.status_line().starts_with("Moment 2 of 3") and game.app.slab == before
  expect game.screen.contains("A speck of manganese.")
  game.press("r")
  expect game.status_line().contains("A speck of rust.")
}

test "d dyes only from the layer in view, whatever a says" {
  var game = Game.new(:blank)
  game.press("p]p]{each("", "a")}2d")
  expect game.status_line() == "Nothing to dye here."
  game.press("[d")
  expect game.app.slab.growth.grains.map(grain => grain.mineral) == [Mineral.manganese, :rust]
}

test "d does nothing on a split slab, or behind a dialog" {
  var game = Game.new(:blank)
  game.press("p2{each("\r", "?", "n", "q")}d")
  expect game.app.notice is none
  game.press(if game.app.split is none { escape } else { "\r" })
  expect game.status_line().ends_with("A speck of manganese.")
}

test "d works while the slab is growing, and u goes back to just before it" {
  var game = Game.new(:ferns)
  game.wait(30)
  before = game.app.slab
  game.press("JJLll2d")
  dyed = game.app.slab
  game.wait(3)
  expect game.status_line().starts_with("Dyed") and dyed != before
  expect game.app.slab.released > dyed.released
  game.press("u")
  expect game.app.slab == before
}

test "a dye that changes no cell keeps no moment, and drops none" {
  var game = Game.new(:blank)
  game.press(" pp3d")
  expect game.status_line() == "Dyed 2 cells ochre."
  game.press("d")
  expect game.status_line() == "Dyed 0 cells ochre."
  game.press("u")
  expect game.status_line().starts_with("Moment 3 of 4")
  game.press("ld")
  expect game.status_line().ends_with("Nothing to dye here.")
  game.press("r")
  expect game.app.slab.growth.grains.map(grain => grain.mineral) == [Mineral.ochre, :ochre]
}

test "dyeing an earlier moment drops the later ones" {
  var game = Game.with_two_specks()
  game.press("uhhh2dR")
  expect game.specks() == 1 and game.status_line().ends_with("A speck of rust.")
  expect game.app.history.moments.size == 3
}

fn finished_ferns() -> Game {
  var game = Game.new(:ferns)
  game.run_dry()
  expect game.counts() == [10_935, 0, 6472, 4463]
  game
}

// These share one slab, since it's slow to grow.
test "branches of the finished ferns are dyed on the screen, in pictures and in saved slabs" {
  set_time_limit(120s)
  finished = finished_ferns()
  dye_a_frond(finished.app)
  dye_through_layers(finished.app)
  dye_a_whole_fern(finished.app)
}

fn dye_a_frond(finished: App) {
  var game = Game.of(finished)
  counts = game.counts()
  game.press("\rs\rJ3d")
  expect game.status_line() == "Dyed 278 cells ochre." and game.counts() == counts
  game.press("\rs\r")
  expect saved_picture(2) != saved_picture(1)
  expect game.screen.contains("Ochre, 35 cells from its speck of manganese in layer 1.")
  game.press("u\rs\r")
  expect saved_picture(3) == saved_picture(1) and game.app.slab == finished.slab

  // Azurite can't hang from manganese, so this changes nothing, and the dyed moment is still there.
  moments = game.app.history.moments
  game.press("5d")
  expect game.screen.contains(
    "This grew from another family. Only a whole fern can be dyed azurite."
  )
  expect game.app.slab == finished.slab and game.app.history.moments == moments
}

fn dye_through_layers(finished: App) {
  var game = Game.of(finished)
  game.press("aJHH2d")
  expect game.status_line() == "Dyed 615 cells rust."
  game.press("3d")
  expect game.status_line() == "Dyed 622 cells ochre."
  dyed = game.app.slab.growth.grains.filter(grain => grain.mineral == :ochre)
  expect Set.of(dyed.map(grain => grain.at.layer)) == Set.of([0, 1, 2])
}

fn dye_a_whole_fern(finished: App) {
  var game = Game.of(finished)
  game.press("JJLll5d")
  expect game.status_line() == "Dyed 672 cells azurite."
  game.press("\rsS")
  var later = Game.of(App.open(saved_slab(1)))
  later.press("\rs")
  expect saved_picture(5) == saved_picture(4) and saved_picture(4) != saved_picture(1)
}
