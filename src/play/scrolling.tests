// Scrolling a split slab that doesn't fit the screen.
import extra/tui { Style }
import ../blocks { Span }
import ../dials { Heading }
import ../dots
import ../grid { Extent }
import ./game { Game }

test "a slab that's wider than the screen splits at the cursor, on either half" {
  var game = Game.new(:blank, Extent { width: 400, height: 16 })
  game.press("H".repeat(20) + "[p\r")
  expect game.screen.contains("The upper half") and game.screen.contains("⠈")
  game.press("\t")
  expect game.screen.contains("The lower half") and game.screen.contains("⠁")
}

test "on either half, the arrows scroll the way that they point" {
  (key, shift) = each(("l", -1), ("h", 1))
  var game = Game.new(:blank, Extent { width: 400, height: 16 })
  game.press("p\r{each("", "\t")}")
  indent = game.screen.lines()[10].count(" ")
  game.press(key)
  expect indent > 0 and game.screen.lines()[10].count(" ") == indent + shift
}

type Characters = List<List<(Char, Style)>>

// Returns the rows of stone in a frame. They're known by their background, which also tells one
// stretch of bare stone from another.
fn stone_in(frame: tui.Frame) -> Characters {
  rows = frame.runs().map(runs => {
    painted = runs.filter(run => run.style.background is :rgb(_, _, _))
    painted.flat_map(run => run.text.char_list().map(char => (char, run.style)))
  })

  rows.filter(row => not row.is_empty())
}

// What the screen shows of a face, and how many characters are off it on each side.
data Stretch { left: Int, right: Int, above: Int, below: Int }

// Finds the screen in a drawing of the whole face.
fn stretch_shown(edit game: Game) -> Stretch {
  shown = stone_in(game.render())
  app = game.app
  split = app.split else panic("the slab isn't split")
  span = Span.of_slab(app.slab.extent())
  var frame = tui.Frame.new((span.columns, span.rows))
  dots.draw_face(edit frame, app.slab, split.face, span.middle())
  whole = stone_in(frame)

  (width, height) = (shown[0].size, shown.size)
  for above in 0..=whole.size - height {
    for left in 0..=whole[0].size - width {
      if whole[above][left..left + width] != shown[0] { continue }
      if whole[above..above + height].map(row => copy row[left..left + width]) == shown {
        right = whole[0].size - width - left
        return Stretch { left, right, above, below: whole.size - height - above }
      }
    }
  }

  panic("the screen isn't a stretch of the face")
}

test "from any edge of a split slab, one arrow scrolls back by one character" {
  (to_edge, back, forth, left, above) = each(
    ("L", "\x1b[D", "\x1b[C", -1, 0),
    ("H", "\x1b[C", "\x1b[D", 1, 0),
    ("J", "\x1b[A", "\x1b[B", 0, -1),
    ("K", "\x1b[B", "\x1b[A", 0, 1),
  )

  var game = Game.new(:ferns, Extent { width: 400, height: 300 })
  game.press(" \r{each("", "\t")}{to_edge.repeat(20)}")
  at_edge = stretch_shown(edit game)
  game.press(back)
  scrolled = stretch_shown(edit game)
  expect (scrolled.left, scrolled.above) == (at_edge.left + left, at_edge.above + above)
  game.press(forth)
  expect stretch_shown(edit game) == at_edge
}

// A model of an arrow, which scrolls one character at a time while there's stone that way.
fn Stretch.scrolled(self, heading: Heading, presses: Int) -> Stretch {
  var next = self
  for _ in 0..presses {
    match heading {
      :left if next.left > 0 => (next.left, next.right) = (next.left - 1, next.right + 1)
      :right if next.right > 0 => (next.left, next.right) = (next.left + 1, next.right - 1)
      :up if next.above > 0 => (next.above, next.below) = (next.above - 1, next.below + 1)
      :down if next.below > 0 => (next.above, next.below) = (next.above + 1, next.below - 1)
      else => {}
    }
  }

  next
}

table letter(heading: Heading) -> Str {
  :up    => "k"
  :right => "l"
  :down  => "j"
  :left  => "h"
}

type SplitStep = arrow(Heading) | shift_arrow(Heading) | other_half | seam(Bool) | resize(u8, u8)

// Slabs are 8 to 39 characters wide and 4 to 19 high, so some fit the screen one way or both.
test "on any split slab and any screen, each key shows the stretch of stone that it should" (
  sides: (u8, u8),
  screen: (u8, u8),
  to_cursor: [Heading; 6],
  starts_on_upper: Bool,
  steps: [SplitStep; 24],
) {
  var game = Game.new(:blank, Extent { width: 16 + sides.0 % 63, height: 16 + sides.1 % 61 })
  resize = [SplitStep.resize(screen.0, screen.1)]
  for heading in to_cursor { game.press(letter(heading).upper_ascii()) }
  cursor = game.app.cursor
  game.press(if starts_on_upper { "[\r" } else { "\r" })
  for step in resize[..] + steps {
    before = stretch_shown(edit game)
    match step {
      :arrow(heading) => {
        game.press(letter(heading))
        expect stretch_shown(edit game) == before.scrolled(heading, 1)
      }
      :shift_arrow(heading) => {
        game.press(letter(heading).upper_ascii())
        expect stretch_shown(edit game) == before.scrolled(heading, 5)
      }
      :other_half => {
        game.press("\t")
        expect stretch_shown(edit game)
          == Stretch { ..before, left: before.right, right: before.left }
      }
      :seam(is_deeper) => {
        game.press(if is_deeper { "]" } else { "[" })
        expect stretch_shown(edit game) == before
      }
      :resize(columns, rows) => game.session.resize((8 + columns % 16, 6 + rows % 8))
    }
  }

  game.press("\r")
  expect game.app.cursor == cursor
}
