// The boxes that open over the slab.
import extra/term_ui as ui
import extra/tui { Run, Style }
import ./album
import ./app { App }
import ./keys { is_digit_typed, is_typed }
import ./scenes { Scene }

const workbench_help: [(Str, Str)] = [
  ("arrows, hjkl", "move the cursor, or with Shift, stride"),
  ("1 to 6", "choose a mineral; growth accepts its own family"),
  ("c", "scratch a crack of it as you move; Esc lifts the pen"),
  ("p", "plant a speck of it in this layer"),
  ("d", "dye the branch under the cursor with it"),
  ("f, F", "feed it to the nearest crack, or to every crack"),
  ("x", "seal the stone as you move"),
  ("e", "mend cracks and seals as you move"),
  ("o", "drill a pore between layers"),
  ("a", "make c, x, e and o cut all layers, or only this one"),
  ("[ ]", "look at a shallower or deeper layer"),
  ("Tab, + -", "choose a dial, and turn it"),
  ("Space", "pause"),
  ("w", "show or hide particles, pores (°) and other layers"),
  ("Enter", "split the slab; then s saves the picture"),
]

const split_help: [(Str, Str)] = [
  ("s", "save a picture of this face"),
  ("Tab", "look at the other half"),
  ("[ ]", "split at a shallower or deeper seam"),
  ("arrows, hjkl", "scroll a slab that doesn't fit, or with Shift, stride"),
  ("Enter, Esc", "close the slab"),
]

const common_help: [(Str, Str)] = [
  ("u, r", "go back or forward one moment"),
  ("U, R", "go to the first moment or the last"),
  ("S", "save this slab, to go on with it by --open"),
  ("n", "start a new slab"),
  ("q", "quit"),
]

pub fn show(edit app: App) {
  claim if old app.dialog != :new_slab { app.slab == old app.slab and App.restart never called }
  claim (app.slab == old app.slab and app.cursor == old app.cursor) or App.restart called

  dialog = app.dialog else return
  match dialog {
    :help => ui.dialog("help", "Keys", width: :fixed(74), () => {
      key_list(if app.split is none { workbench_help } else { split_help })
      key_list(common_help)
      if is_typed('?') { app.dialog = none }
      closer(edit app, "close")
    })
    :new_slab => ui.dialog("new", "Throw this slab away for a new one?", () => {
      for index, scene in Scene.all {
        key_row("{index + 1}", scene.title)
        if is_digit_typed(index + 1) { app.restart(scene) }
      }

      saver(edit app)
      closer(edit app, "keep this one")
    })
    :quit => ui.dialog("quit", "Quit? Only what you've saved is kept.", () => {
      key_row("y", "quit")
      if is_typed('y') { ui.quit() }
      saver(edit app)
      closer(edit app, "stay")
    })
  }
}

fn saver(edit app: App) {
  is_at_last = app.history.is_at_last()
  key_row(
    "S",
    if is_at_last { "save this slab first" } else { "save this moment, but not the later ones" },
  )
  if is_typed('S') { album.save_slab(edit app) }
}

fn closer(edit app: App, meaning: Str) {
  ui.label("")
  key_row("Esc", meaning)
  if ui.is_pressed(:escape) { app.dialog = none }
}

fn key_list(keys: [(Str, Str)]) {
  for (key, meaning) in keys { key_row(key.pad_end(13), meaning) }
}

fn key_row(key: Str, meaning: Str) {
  ui.styled_text([Run { text: key, style: Style { bold: true } }, Run { text: " {meaning}" }])
}
