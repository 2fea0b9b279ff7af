// The column of readings beside the slab.
import extra/term_ui as ui
import extra/tui { Style }
import ./app { App }
import ./grid { layer_count }

pub const width = 25

pub fn show(app: App) {
  ui.column(width: :fixed(width), gap: 1, padding: (1, 0), () => {
    ui.column(() => heading(app))
    ui.column(() => tally(app))
  })
}

fn heading(app: App) {
  ui.label("Ferns in the Stone", style: Style { bold: true })
  ui.label("Layer {app.layer + 1} of {layer_count}{if app.is_paused { ", paused" } else { "" }}")
}

fn tally(app: App) {
  reading("Released", app.slab.released)
  reading("= wandering", app.slab.particles.size)
  reading("+ stuck", app.slab.growth.deposit_count)
  reading("+ washed out", app.slab.washed_out)
}

fn reading(title: Str, count: Int) {
  ui.row(() => {
    ui.label(title, style: Style { dim: true })
    ui.label(count.with_commas(), align: :right, width: :fill)
  })
}
