// What the screen shows, and what each key does.
import extra/term_ui as ui
import extra/tui { Style }
import ./album
import ./app { App }
import ./blocks { Span, block_height, block_width }
import ./dialogs
import ./dials { Heading }
import ./dots
import ./face { Face }
import ./grid { Extent, Side, max_side, min_side }
import ./keys { is_digit_typed, is_typed }
import ./mineral { Mineral }
import ./panel
import ./picture
import ./slab { keeps_growth, keeps_shapes }
import ./split { Split }

pub const tick = 40ms
const footer_rows = 2

// How many blocks an arrow moves or scrolls with Shift.
const stride = 5

// Returns the largest slab that a terminal of this size can show whole.
pub fn extent_to_fit(size: (Int, Int)) -> Extent {
  Extent {
    width: side_to_fit((size.0 - panel.width) * block_width),
    height: side_to_fit((size.1 - footer_rows) * block_height),
  }
}

fn side_to_fit(room: Int) -> Side { room.clamp(min_side, max_side) }

test extent_to_fit {
  (80, 24)   => Extent { width: 110, height: 88 }
  (0, 0)     => Extent { width: 16, height: 16 }
  (900, 300) => Extent { width: 1024, height: 1024 }
}

// This runs again after every key or timer, so change the state only inside a handler.
pub fn show(edit app: App) {
  // No key or timer damages growth, except by starting a new slab or showing another moment.
  claim keeps_shapes(old app.slab, app.slab) or App.restart called or App.travel called

  // Nor does one change its mineral, except for `d` on the workbench.
  claim before App.dye(_) { last is_typed('d') returned true }
  claim if old app.split is not none { App.dye never called }
  claim keeps_growth(old app.slab, app.slab)
    or App.restart called
    or App.travel called
    or App.dye called

  // No key moves the cursor while it's hidden, short of starting a new slab.
  claim if old app.split is not none { app.cursor == old app.cursor or App.restart called }

  is_growing = app.is_growing()
  app.stopwatch.set(ui.elapsed(), is_growing)  // It's harmless to repeat this.
  if is_growing and ui.every("seep", tick) { app.tick() }

  // A Ctrl-C that isn't taken here ends the game.
  ui.intercept_keys(event => {
    app.notice = none
    event is :key(:char('c'), :ctrl) and not album.save_to_quit(edit app)
  })

  if app.split is some(split) {
    ui.with_size((columns, rows) => {
      draw_face(app, split)
      handle_split_keys(edit app, Span { columns, rows })
    })

    draw_split_footer(app, split.face)
  } else {
    workbench(app)
    workbench_keys(edit app)
  }

  moment_keys(edit app)
  if is_typed('S') { album.save_slab(edit app) }
  if is_typed('n') { app.dialog = :new_slab }
  if is_typed('?') { app.dialog = :help }
  if is_typed('q') { app.dialog = :quit }
  dialogs.show(edit app)
}

fn draw_face(app: App, split: Split) {
  ui.canvas((edit frame) => dots.draw_face(edit frame, app.slab, split.face, split.focus))
}

fn draw_split_footer(app: App, face: Face) {
  title = "The {face.half.name} half, split between layers {face.seam + 1} and {face.seam + 2}."
  footer(
    app,
    [title],
    "s save picture  Tab other half  [ ] other seam  Enter close  ? all keys  q quit",
  )
}

// `room` is what the screen has for the face.
fn handle_split_keys(edit app: App, room: Span) {
  edit split = app.split else return
  if arrow_pressed() is some((heading, distance)) { split.scroll(heading, distance, room) }
  if ui.is_pressed(:tab) { split.show_other_half(room) }
  if is_typed('[') { split.change_seam(-1) }
  if is_typed(']') { split.change_seam(1) }
  face = split.face
  if is_typed('s') { album.save_picture(edit app, face) }
  if ui.is_pressed(:enter) or ui.is_pressed(:escape) { app.close_slab() }
}

fn workbench(app: App) {
  ui.row(height: :fill, () => {
    ui.canvas((edit frame) => {
      dots.draw_layer(edit frame, app.slab, app.layer, app.cursor, app.shows_seepage)
    })

    panel.show(app)
  })

  footer(
    app,
    status(app),
    "c crack  p plant  f feed  Tab +/- dials  u back  Enter split  ? all keys  q quit",
  )
}

fn status(app: App) -> List<Text> {
  if app.pen() is some(pen) {
    return ["{pen.title}: move with the arrows, and lift the pen with Esc."]
  }

  if lineage_at_cursor(app) is some(description) {
    return if app.is_dry() { ["Nothing is seeping.", description] } else { [description] }
  }

  if app.is_dry() {
    if app.dials.flow == 0 {
      return ["Nothing is seeping. Turn up the flow with Tab and +."]
    }

    return ["Nothing is seeping. Scratch a crack with c, or feed the old ones with F."]
  }

  if app.slab.growth.grains.is_empty() {
    ["Plant a speck with p, for particles to stick to."]
  } else {
    []
  }
}

// Says where the growth under the cursor came from.
fn lineage_at_cursor(app: App) -> Text? {
  growth = app.slab.growth
  for at in app.cursor.spots(app.layer) {
    some(:grown(id)) = app.slab.cells.get(at) else continue
    grain = growth.grains[id]
    if grain.parent is none { return "A speck of {grain.mineral.name}." }
    speck = growth.grains[grain.speck]
    distance = (growth.lineage(id).size - 1).with_noun("cell", "cells")
    return "{grain.mineral.title}, {distance} from its speck of {speck.mineral.name} in layer {speck.at.layer + 1}."
  }

  none
}

// A notice takes the place of `status`. If the messages don't all fit on the status line, the last
// takes the place of the keys.
fn footer(app: App, status: [Text], keys: Str) {
  ui.with_size(height: :fixed(footer_rows), (columns, _) => {
    var messages = moment_warning(app)
    match app.notice {
      some(:message(message)) => messages.push(message)
      some(:refusal_to_quit(reason)) => messages.extend(refusal(reason, columns))
      none => messages.extend(status)
    }

    line = messages.join(" ")
    if messages.size > 1 and line.char_count() > columns {
      ui.label(messages[..messages.size - 1].join(" "))
      ui.label(messages[messages.size - 1])
    } else {
      ui.label(line)
      ui.label(keys, style: Style { dim: true })
    }
  })
}

// A long reason needs a whole line, so then it's the last message.
fn refusal(reason: Str, columns: Size) -> List<Text> {
  way_out = "Press q to quit anyway."
  both = "{reason}. {way_out}"
  if both.char_count() <= columns { [both] } else { [way_out, reason] }
}

fn moment_warning(app: App) -> List<Text> {
  history = app.history
  if history.is_at_last() { return [] }
  ["Moment {history.shown + 1} of {history.moments.size}. Going on drops the later ones."]
}

fn moment_keys(edit app: App) {
  claim app.slab == old app.slab or App.travel called
  claim app.cursor == old app.cursor

  if is_typed('u') { app.travel(:back) }
  if is_typed('r') { app.travel(:forward) }
  if is_typed('U') { app.travel(:first) }
  if is_typed('R') { app.travel(:last) }
}

fn workbench_keys(edit app: App) {
  if arrow_pressed() is some((heading, distance)) { app.move_cursor(heading, distance) }
  if is_typed('c') { app.toggle_pen(:scratch) }
  if is_typed('x') { app.toggle_pen(:seal) }
  if is_typed('e') { app.toggle_pen(:mend) }
  if ui.is_pressed(:escape) { app.lift_pen() }
  if is_typed('p') { app.plant() }
  if is_typed('d') { app.dye() }
  if is_typed('o') { app.drill() }
  if is_typed('a') { app.cuts_all_layers = not app.cuts_all_layers }

  for index, mineral in Mineral.all {
    if is_digit_typed(index + 1) { app.mineral = mineral }
  }

  if is_typed('f') { app.feed(:nearest) }
  if is_typed('F') { app.feed(:every_one) }

  if ui.is_pressed(:tab) { app.select_dial(1) }
  if ui.is_pressed(:tab, mods: :shift) { app.select_dial(-1) }
  if is_typed('+') or is_typed('=') { app.turn_dial(1) }
  if is_typed('-') { app.turn_dial(-1) }

  if is_typed('[') { app.change_layer(-1) }
  if is_typed(']') { app.change_layer(1) }
  if is_typed(' ') { app.toggle_pause() }
  if is_typed('w') { app.shows_seepage = not app.shows_seepage }
  if ui.is_pressed(:enter) { app.split_slab() }
}

table keys_for(heading: Heading) -> (tui.Key, Char, Char) {
  :up    => (:up, 'k', 'K')
  :right => (:right, 'l', 'L')
  :down  => (:down, 'j', 'J')
  :left  => (:left, 'h', 'H')
}

// Returns which way, and by how many blocks.
fn arrow_pressed() -> (Heading, Int)? {
  for heading in Heading.all {
    (arrow, letter, capital) = keys_for(heading)
    if ui.is_pressed(arrow) or is_typed(letter) { return (heading, 1) }
    if ui.is_pressed(arrow, mods: :shift) or is_typed(capital) { return (heading, stride) }
  }

  none
}
