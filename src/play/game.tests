// The tests in this folder play the game by its keys, with no terminal. This is what they share.
import io
import extra/term_ui as ui
import extra/tui
import ../app { App }
import ../grid { Extent, Spot }
import ../scenes { Scene }
import ../slab { Ground }
import ../stone_file
import ../view

pub const escape = "\x1b"

// The slab that fills a terminal of 80 by 24.
const usual_extent = Extent { width: 110, height: 88 }

// `screen` and `highlighted` are the text of the latest frame.
pub data Game { app: App, session: ui.Session, screen: Text = "", highlighted: Text = "" }

pub fn Game.new(scene: Scene, extent: Extent = usual_extent, seed: u64 = 1) -> Game {
  Game.of(App.new(scene, extent, seed))
}

pub fn Game.of(take app: App, terminal_size: (Int, Int) = (80, 24)) -> Game {
  var game = Game { app, session: ui.Session.new(terminal_size) }
  game.press("")
  game
}

// Returns a paused game with three moments: blank stone, one speck, and then a second.
pub fn Game.with_two_specks() -> Game {
  var game = Game.new(:blank)
  game.press(" plllp")
  game
}

pub fn Game.press(edit self, keys: Str) {
  @session.send_keys(keys, uses_alt: false)
  frame = @render()
  (@screen, @highlighted) = (frame.text(), ui.highlighted_text(frame))
}

pub fn Game.render(edit self) -> tui.Frame {
  edit app = @app
  @session.render((edit provider) => with ui.View = edit provider { view.show(edit app) })
}

pub fn Game.wait(edit self, ticks: Int) {
  for _ in 0..ticks {
    @session.advance(view.tick)
    @press("")
  }
}

pub fn Game.run_dry(edit self) {
  while not @screen.contains("Nothing is seeping") { @wait(1) }
}

// This assumes a terminal of 24 rows.
pub fn Game.status_line(self) -> Text { @screen.lines()[22] }

// Returns the number that the panel shows after this title.
pub fn Game.reading(self, title: Str) -> Int {
  (_, some(rest)) = @screen.cut_text(title) else panic("{title} isn't on the screen")
  rest.lines()[0].trim().replace(",", "").to_int() else panic("{title} has no number")
}

pub fn Game.counts(self) -> [Int; 4] {
  [@reading("Released"), @reading("= wandering"), @reading("+ stuck"), @reading("+ washed out")]
}

// Returns the first column of the help's list.
pub fn Game.listed_keys(self) -> Text {
  rows = @screen.lines().filter_map(line => line.cut_text("│ ").1)
  keys = rows.map(row => row.first_bytes(13).trim()).filter(key => not key.is_empty())
  keys.join(" | ")
}

// Until something sticks, every grain is a speck.
pub fn Game.specks(self) -> Int { @app.slab.growth.grains.size }

pub fn Game.spots_of(self, ground: Ground) -> List<Spot> {
  @app.slab.extent().spots_where(at => @app.slab.ground(at) == ground)
}

pub fn Game.count(self, ground: Ground) -> Int { @spots_of(ground).size }

pub fn saved_picture(number: Int) -> List<u8> { io.read("pictures/fern-{number.zero_pad(3)}.png") }

pub fn saved_slab(number: Int) -> stone_file.Opened {
  stone_file.decode(io.read("slabs/slab-{number.zero_pad(3)}.stone"))
}
