// Lays out the slab on the screen, either on the workbench with its panel, or split.
import extra/term_ui as ui
import ./app { App }
import ./blocks { block_height, block_width }
import ./dots
import ./footer
import ./grid { Extent, Side, max_side, min_side }
import ./panel
import ./split { Split }

pub fn show_workbench(app: App) {
  ui.row(height: :fill, () => {
    ui.canvas((edit frame) => {
      dots.draw_layer(edit frame, app.slab, app.layer, app.cursor, app.shows_seepage)
    })

    panel.show(app)
  })
}

pub fn show_face(app: App, split: Split) {
  ui.canvas((edit frame) => dots.draw_face(edit frame, app.slab, split.face, split.focus))
}

// Returns the largest slab that a terminal of this size can show whole.
pub fn extent_to_fit(size: (Int, Int)) -> Extent {
  Extent {
    width: side_to_fit((size.0 - panel.width) * block_width),
    height: side_to_fit((size.1 - footer.height) * block_height),
  }
}

fn side_to_fit(room: Int) -> Side { room.clamp(min_side, max_side) }

test extent_to_fit {
  (80, 24)   => Extent { width: 110, height: 88 }
  (0, 0)     => Extent { width: 16, height: 16 }
  (900, 300) => Extent { width: 1024, height: 1024 }
}
