// The last two rows of the screen: the status line, and the hints about keys.
import extra/term_ui as ui
import extra/tui { Style }
import ./app { App }
import ./face { Face }

pub const height = 2

pub fn show_for_workbench(app: App) {
  hints = "c crack  p plant  f feed  Tab +/- dials  u back  Enter split  ? all keys  q quit"
  show(app, hints, () => workbench_status(app))
}

pub fn show_for_face(app: App, face: Face) {
  hints = "s save picture  Tab other half  [ ] other seam  Enter close  ? all keys  q quit"
  title = "The {face.half.name} half, split between layers {face.seam + 1} and {face.seam + 2}."
  show(app, hints, () => [title])
}

// A notice takes the place of `status`, which then isn't called, since it may search the whole
// slab. If the messages don't all fit on the status line, the last takes the place of the hints.
fn show(app: App, hints: Str, status: fn() -> List<Text>) {
  ui.with_size(height: :fixed(height), (columns, _) => {
    var messages = moment_warning(app)
    match app.notice {
      some(:message(message)) => messages.push(message)
      some(:refusal_to_quit(reason)) => messages.extend(refusal(reason, columns))
      none => messages.extend(status())
    }

    line = messages.join(" ")
    if messages.size > 1 and line.char_count() > columns {
      ui.label(messages[..messages.size - 1].join(" "))
      ui.label(messages[messages.size - 1])
    } else {
      ui.label(line)
      ui.label(hints, style: Style { dim: true })
    }
  })
}

fn moment_warning(app: App) -> List<Text> {
  history = app.history
  if history.is_at_last() { return [] }
  ["Moment {history.shown + 1} of {history.moments.size}. Going on drops the later ones."]
}

// A long reason needs a whole line, so then it's the last message.
fn refusal(reason: Str, columns: Size) -> List<Text> {
  way_out = "Press q to quit anyway."
  both = "{reason}. {way_out}"
  if both.char_count() <= columns { [both] } else { [way_out, reason] }
}

fn workbench_status(app: App) -> List<Text> {
  if app.pen() is some(pen) {
    return ["{pen.title}: move with the arrows, and lift the pen with Esc."]
  }

  if lineage_at_cursor(app) is some(description) {
    return if app.is_dry() { ["Nothing is seeping.", description] } else { [description] }
  }

  if app.is_dry() {
    if app.dials.flow == 0 {
      return ["Nothing is seeping. Turn up the flow with Tab and +."]
    }

    return ["Nothing is seeping. Scratch a crack with c, or feed the old ones with F."]
  }

  if app.slab.growth.grains.is_empty() {
    ["Plant a speck with p, for particles to stick to."]
  } else {
    []
  }
}

// Says where the growth under the cursor came from.
fn lineage_at_cursor(app: App) -> Text? {
  growth = app.slab.growth
  for at in app.cursor.spots(app.layer) {
    some(:grown(id)) = app.slab.cells.get(at) else continue
    grain = growth.grains[id]
    if grain.parent is none { return "A speck of {grain.mineral.name}." }
    speck = growth.grains[grain.speck]
    distance = (growth.lineage(id).size - 1).with_noun("cell", "cells")
    return "{grain.mineral.title}, {distance} from its speck of {speck.mineral.name} in layer {speck.at.layer + 1}."
  }

  none
}
