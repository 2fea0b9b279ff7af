import system { FakeDisk }
import ../view
import ./game { Game, saved_picture }

with Fs, Disk = FakeDisk.new()

test "README.md's steps for a first picture work as it says" {
  set_time_limit(120s)
  var game = Game.new(:blank), ticks = 0
  for keys in [" ", "JJp", "KKKKHHH", "cLLLLLLc", " "] { game.press(keys) }
  while not game.status_line().starts_with("Nothing is seeping.") {
    game.wait(1)
    ticks += 1
  }

  expect 25s < view.tick * ticks < 35s and game.reading("+ stuck") > 1000
  game.press("\rs")
  expect game.status_line() == "Saved pictures/fern-001.png" and saved_picture(1)[1..4] == "PNG"
  game.press("qy")
  expect game.session.has_quit()
}
