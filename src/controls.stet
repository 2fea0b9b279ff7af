// What each key does, outside the dialogs. The list of keys that `?` shows is in src/dialogs.stet.
import extra/term_ui as ui
import extra/tui
import ./album
import ./app { App }
import ./blocks { Span }
import ./dials { Heading }
import ./keys { is_digit_typed, is_typed }
import ./mineral { Mineral }

pub fn handle_workbench_keys(edit app: App) {
  if arrow_pressed() is some((heading, distance)) { app.move_cursor(heading, distance) }
  if is_typed('c') { app.toggle_pen(:scratch) }
  if is_typed('x') { app.toggle_pen(:seal) }
  if is_typed('e') { app.toggle_pen(:mend) }
  if ui.is_pressed(:escape) { app.lift_pen() }
  if is_typed('p') { app.plant() }
  if is_typed('d') { app.dye() }
  if is_typed('o') { app.drill() }
  if is_typed('a') { app.cuts_all_layers = not app.cuts_all_layers }

  for index, mineral in Mineral.all {
    if is_digit_typed(index + 1) { app.mineral = mineral }
  }

  if is_typed('f') { app.feed(:nearest) }
  if is_typed('F') { app.feed(:every_one) }

  if ui.is_pressed(:tab) { app.select_dial(1) }
  if ui.is_pressed(:tab, mods: :shift) { app.select_dial(-1) }
  if is_typed('+') or is_typed('=') { app.turn_dial(1) }
  if is_typed('-') { app.turn_dial(-1) }

  if is_typed('[') { app.change_layer(-1) }
  if is_typed(']') { app.change_layer(1) }
  if is_typed(' ') { app.toggle_pause() }
  if is_typed('w') { app.shows_seepage = not app.shows_seepage }
  if ui.is_pressed(:enter) { app.split_slab() }
}

// `room` is what the screen has for the face.
pub fn handle_split_keys(edit app: App, room: Span) {
  edit split = app.split else return
  if arrow_pressed() is some((heading, distance)) { split.scroll(heading, distance, room) }
  if ui.is_pressed(:tab) { split.show_other_half(room) }
  if is_typed('[') { split.change_seam(-1) }
  if is_typed(']') { split.change_seam(1) }
  face = split.face
  if is_typed('s') { album.save_picture(edit app, face) }
  if ui.is_pressed(:enter) or ui.is_pressed(:escape) { app.close_slab() }
}

// These work both on the workbench and on a split slab.
pub fn handle_common_keys(edit app: App) {
  claim app.slab == old app.slab or App.travel called
  claim app.cursor == old app.cursor

  if is_typed('u') { app.travel(:back) }
  if is_typed('r') { app.travel(:forward) }
  if is_typed('U') { app.travel(:first) }
  if is_typed('R') { app.travel(:last) }
  if is_typed('S') { album.save_slab(edit app) }
  if is_typed('n') { app.dialog = :new_slab }
  if is_typed('?') { app.dialog = :help }
  if is_typed('q') { app.dialog = :quit }
}

// Any key clears the notice, even in a dialog. A Ctrl-C that isn't taken here ends the game.
pub fn intercept_keys(edit app: App) {
  ui.intercept_keys(event => {
    app.notice = none
    event is :key(:char('c'), :ctrl) and not album.save_to_quit(edit app)
  })
}

// How many blocks an arrow moves or scrolls with Shift.
const stride = 5

table keys_for(heading: Heading) -> (tui.Key, Char, Char) {
  :up    => (:up, 'k', 'K')
  :right => (:right, 'l', 'L')
  :down  => (:down, 'j', 'J')
  :left  => (:left, 'h', 'H')
}

// Returns which way, and by how many blocks.
fn arrow_pressed() -> (Heading, Int)? {
  for heading in Heading.all {
    (arrow, letter, capital) = keys_for(heading)
    if ui.is_pressed(arrow) or is_typed(letter) { return (heading, 1) }
    if ui.is_pressed(arrow, mods: :shift) or is_typed(capital) { return (heading, stride) }
  }

  none
}
