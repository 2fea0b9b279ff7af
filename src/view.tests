// A Session runs the view with no terminal.
import ./scenes { Scene }

type Game { app: App, session: ui.Session, screen: Text = "" }

fn Game.new(scene: Scene) -> Game {
  var game = Game {
    app: App.new(scene, extent_to_fit((80, 24)), 1),
    session: ui.Session.new((80, 24)),
  }

  game.press("")
  game
}

fn Game.press(edit self, keys: Str) {
  @session.send_keys(keys, uses_alt: false)
  edit app = @app
  @screen =
    @session.render((edit provider) => with ui.View = edit provider { show(edit app) }).text()
}

fn Game.wait(edit self, ticks: Int) {
  for _ in 0..ticks {
    @session.advance(tick)
    @press("")
  }
}

// Returns the number that the panel shows after this title.
fn Game.reading(self, title: Str) -> Int {
  (_, some(rest)) = @screen.cut_text(title) else panic("{title} isn't on the screen")
  rest.lines()[0].trim().replace(",", "").to_int() else panic("{title} has no number")
}

test "the slab grows by itself, and the counts on the screen add up" {
  var game = Game.new(:ferns)
  game.wait(150)
  (wandering, stuck, washed_out) =
    (game.reading("= wandering"), game.reading("+ stuck"), game.reading("+ washed out"))
  expect wandering > 1000 and stuck > 0 and washed_out > 0
  expect game.reading("Released") == wandering + stuck + washed_out
}

test "Space pauses and resumes" {
  var game = Game.new(:ferns)
  game.press(" ")
  game.wait(3)
  expect game.screen.contains("paused") and game.reading("Released") == 0
  game.press(" ")
  game.wait(3)
  expect game.reading("Released") > 0
}

test "brackets change the layer, and stop at the slab's faces" {
  var game = Game.new(:blank)
  game.press("[[[")
  expect game.screen.contains("Layer 1 of 4")
  game.press("]]]]]")
  expect game.screen.contains("Layer 4 of 4")
}
