// What the screen shows, and what each key does.
import extra/term_ui as ui
import extra/tui { Style }
import ./app { App }
import ./dots
import ./grid { Extent, Side, max_side, min_side }
import ./panel

const tick = 40ms
const footer_rows = 2

// Returns the largest slab that a terminal of this size can show whole.
pub fn extent_to_fit(size: (Int, Int)) -> Extent {
  Extent {
    width: side_to_fit((size.0 - panel.width) * dots.block_width),
    height: side_to_fit((size.1 - footer_rows) * dots.block_height),
  }
}

fn side_to_fit(room: Int) -> Side { room.clamp(min_side, max_side) }

// This runs again after every key or timer, so change the state only inside a handler.
pub fn show(edit app: App) {
  if app.is_growing() and ui.every("seep", tick) { app.tick() }
  workbench(app)
  workbench_keys(edit app)
}

fn workbench(app: App) {
  ui.row(height: :fill, () => {
    ui.canvas((edit frame) => {
      dots.draw_layer(edit frame, app.slab, app.layer, app.cursor, app.shows_seepage)
    })

    panel.show(app)
  })

  footer("", "[ ] layer  Space pause  q quit")
}

fn footer(status: Str, keys: Str) {
  ui.label(status)
  ui.label(keys, style: Style { dim: true })
}

fn workbench_keys(edit app: App) {
  if is_typed('[') { app.change_layer(-1) }
  if is_typed(']') { app.change_layer(1) }
  if is_typed(' ') { app.is_paused = not app.is_paused }
  if is_typed('w') { app.shows_seepage = not app.shows_seepage }
  if is_typed('q') { ui.quit() }
}

fn is_typed(char: Char) -> Bool { ui.is_pressed(:char(char)) }
