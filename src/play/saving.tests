// What S and Ctrl-C save, and what they say. src/main.tests has the Ctrl-C that ends the program.
import codec
import sha256
import system { FakeDisk }
import ../app { App }
import ../screen
import ./game { Game, saved_picture, saved_slab }

with Fs, Disk = FakeDisk.new()

test "S takes the lowest free number, and leaves the old files as they were" {
  for name in ["001", "003"] { Fs.files["slabs/slab-{name}.stone"] = copy name.bytes }
  var game = Game.with_two_specks()
  for number in [2, 4] {
    game.press("S")
    expect game.status_line() == "Saved slabs/slab-00{number}.stone"
    expect saved_slab(number).slab == game.app.slab
  }

  expect Fs.files["slabs/slab-001.stone"] == "001" and Fs.files["slabs/slab-003.stone"] == "003"
}

test "S saves the moment shown and my dials, even when split or asking, and drops nothing" {
  var game = Game.with_two_specks()
  game.press("u+{each("", "\r")}{each("", "q", "n")}")
  dialog = game.app.dialog
  expect game.screen.contains("S save this moment, but not the later ones") == (dialog is not none)
  game.press("S")
  expect game.status_line().ends_with("Saved slabs/slab-001.stone") and Fs.files.size == 1
  expect saved_slab(1).slab.growth.grains.size == 1 and saved_slab(1).dials.texture == 3
  expect game.app.dialog == dialog and game.app.history.moments.size == 3
}

// Players have such files, so a seed has to go on giving just these bytes.
test "the finished ferns, with a dyed frond, give the same picture and slab as ever" {
  set_time_limit(120s)
  var game = Game.new(:ferns)
  game.run_dry()
  game.press("J3d\rsS")
  expect codec.hex(sha256.sha256(saved_picture(1)))
    == "680eaed50a7ce67777678a72775ae7b83fe970ca67ee1d52c3ff313bdcbe15b4"
  expect codec.hex(sha256.sha256(Fs.files["slabs/slab-001.stone"]))
    == "c3a9b37258df084e864db1f10d961b29f353f8a8aee97b2cdf38d246bce204b8"
}

test "if slabs is a plain file, S says why it didn't save, and play goes on" {
  Fs.files["slabs"] = copy "mine".bytes
  var game = Game.new(:blank)
  game.press("S")
  expect game.status_line().starts_with(`Not saved: "slabs"`) and Fs.files["slabs"] == "mine"
  game.press("p")
  expect game.specks() == 1
}

test "a Ctrl-C that can't save stops the growth, and its message lasts until the next key" {
  Fs.files["slabs"] = copy "mine".bytes
  var game = Game.new(:ferns)
  game.wait(3)
  game.press("p\x03")
  before = game.app.slab
  game.wait(3)
  expect game.status_line() == `Not saved: "slabs": it isn't a folder. Press q to quit anyway.`
  expect game.app.slab == before and not game.session.has_quit()
  game.press("S")
  expect game.status_line() == `Not saved: "slabs": it isn't a folder`
}

test "a Ctrl-C that can't save leaves a split slab split, on the same face" {
  Fs.files["slabs"] = copy "mine".bytes
  var game = Game.new(:blank)
  game.press("p\r]\t\x03")
  expect not game.session.has_quit()
  expect game.status_line() == `Not saved: "slabs": it isn't a folder. Press q to quit anyway.`
  game.press("l")
  expect game.status_line() == "The upper half, split between layers 2 and 3."
  game.press("\r")
  expect game.screen.contains("paused")
}

test "on a narrow screen, the reason that Ctrl-C couldn't save has the last line to itself" {
  Fs.files["slabs"] = copy "mine".bytes
  var game = Game.of(App.new(:blank, screen.extent_to_fit((50, 24)), 1), (50, 24))
  game.press("p\x03")
  expect game.screen.lines()[22..]
    == ["Press q to quit anyway.", `Not saved: "slabs": it isn't a folder`]
}
