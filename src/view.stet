// One pass of the game: time passes, the screen is drawn, and a key is handled.
import extra/term_ui as ui
import ./app { App }
import ./blocks { Span }
import ./controls
import ./dialogs
import ./footer
import ./keys { is_typed }
import ./screen
import ./slab { keeps_growth, keeps_shapes }

pub const tick = 40ms

// This runs again after every key or timer, so change the state only inside a handler.
pub fn show(edit app: App) {
  // No key or timer damages growth, except by starting a new slab or showing another moment.
  claim keeps_shapes(old app.slab, app.slab) or App.restart called or App.travel called

  // Nor does one change its mineral, except for `d` on the workbench.
  claim before App.dye(_) { last is_typed('d') returned true }
  claim if old app.split is not none { App.dye never called }
  claim keeps_growth(old app.slab, app.slab)
    or App.restart called
    or App.travel called
    or App.dye called

  // No key moves the cursor while it's hidden, short of starting a new slab.
  claim if old app.split is not none { app.cursor == old app.cursor or App.restart called }

  is_growing = app.is_growing()
  app.stopwatch.set(ui.elapsed(), is_growing)  // It's harmless to repeat this.
  if is_growing and ui.every("seep", tick) { app.tick() }

  controls.intercept_keys(edit app)
  if app.split is some(split) {
    ui.with_size((columns, rows) => {
      screen.show_face(app, split)
      controls.handle_split_keys(edit app, Span { columns, rows })
    })

    footer.show_for_face(app, split.face)
  } else {
    screen.show_workbench(app)
    footer.show_for_workbench(app)
    controls.handle_workbench_keys(edit app)
  }

  controls.handle_common_keys(edit app)
  dialogs.show(edit app)
}
