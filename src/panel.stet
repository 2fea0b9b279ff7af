// The column of readings beside the slab.
import extra/term_ui as ui
import extra/tui { Run, Style }
import ./app { App }
import ./dials { Dial, max_notch }
import ./dots
import ./grid { layer_count }
import ./mineral { Mineral }
import ./palette

pub const width = 25

pub fn show(app: App) {
  ui.column(width: :fixed(width), gap: 1, padding: (1, 0), () => {
    ui.column(() => heading(app))
    ui.column(() => minerals(app))
    ui.column(() => dial_rows(app))
    ui.column(() => tally(app))
  })
}

fn heading(app: App) {
  ui.label("Ferns in the Stone", style: Style { bold: true })
  ui.label("Layer {app.layer + 1} of {layer_count}{if app.is_paused { ", paused" } else { "" }}")
  ui.label(
    if app.cuts_all_layers { "Tools cut all layers" } else { "Tools cut this layer" },
    style: Style { dim: true },
  )
}

fn minerals(app: App) {
  for index, mineral in Mineral.all {
    swatch = Style {
      color: dots.terminal_color(palette.ink(mineral)),
      background: dots.terminal_color(palette.limestone(0, 0)),
    }

    ui.styled_text(
      [
        Run { text: "{index + 1} " },
        Run { text: "▐█▌", style: swatch },
        Run {
          text: " {mineral.title.pad_end(10)}",
          style: Style { reverse: mineral == app.mineral },
        },
        Run { text: " {mineral.family.title}", style: Style { dim: true } },
      ],
      wraps: false,
    )
  }
}

fn dial_rows(app: App) {
  for dial in Dial.all {
    setting = match app.dials.notch(dial) {
      some(notch) => "{"■".repeat(notch)}{"·".repeat(max_notch - notch)} {notch}"
      none => "{app.dials.heading.name}"
    }

    ui.styled_text(
      [
        Run { text: dial.title.pad_end(8), style: Style { reverse: dial == app.dial } },
        Run { text: " {setting}" },
      ],
      wraps: false,
    )
  }
}

fn tally(app: App) {
  reading("Released", app.slab.released)
  reading("= wandering", app.slab.particles.size)
  reading("+ stuck", app.slab.growth.deposit_count)
  reading("+ washed out", app.slab.washed_out)
}

fn reading(title: Str, count: Int) {
  ui.row(() => {
    ui.label(title, style: Style { dim: true })
    ui.label(count.with_commas(), align: :right, width: :fill)
  })
}
