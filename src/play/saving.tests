// What S and Ctrl-C save, and what they say. src/main.tests has the Ctrl-C that ends the program.
import system { FakeDisk }
import ./game { Game, saved_slab }

with Fs, Disk = FakeDisk.new()

test "S takes the lowest free number, and leaves the old files as they were" {
  for name in ["001", "003"] { Fs.files["slabs/slab-{name}.stone"] = copy name.bytes }
  var game = Game.with_two_specks()
  for number in [2, 4] {
    game.press("S")
    expect game.status_line() == "Saved slabs/slab-00{number}.stone"
    expect saved_slab(number).slab == game.app.slab
  }

  expect Fs.files["slabs/slab-001.stone"] == "001" and Fs.files["slabs/slab-003.stone"] == "003"
}

test "S saves the moment shown and my dials, even when split or asking, and drops nothing" {
  var game = Game.with_two_specks()
  game.press("u+{each("", "\r")}{each("", "q", "n")}")
  dialog = game.app.dialog
  expect game.screen.contains("S save this moment, but not the later ones") == (dialog is not none)
  game.press("S")
  expect game.status_line().ends_with("Saved slabs/slab-001.stone") and Fs.files.size == 1
  expect saved_slab(1).slab.growth.grains.size == 1 and saved_slab(1).dials.texture == 3
  expect game.app.dialog == dialog and game.app.history.moments.size == 3
}

test "if slabs is a plain file, S says why it didn't save, and play goes on" {
  Fs.files["slabs"] = copy "mine".bytes
  var game = Game.new(:blank)
  game.press("S")
  expect game.status_line().starts_with(`Not saved: "slabs"`) and Fs.files["slabs"] == "mine"
  game.press("p")
  expect game.specks() == 1
}

test "a Ctrl-C that can't save stops the growth, and its message lasts until the next key" {
  Fs.files["slabs"] = copy "mine".bytes
  var game = Game.new(:ferns)
  game.wait(3)
  game.press("p\x03")
  before = game.app.slab
  game.wait(3)
  expect game.status_line() == `Not saved: "slabs": it isn't a folder. Press q to quit anyway.`
  expect game.app.slab == before and not game.session.has_quit()
  game.press("S")
  expect game.status_line() == `Not saved: "slabs": it isn't a folder`
}
