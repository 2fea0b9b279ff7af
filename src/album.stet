// Saves pictures and slabs, each kind in its own folder. A `save_` function tells the player how
// that went. A `write_` function only writes, and fails if it can't.
import io
import ./app { App }
import ./face { Face }
import ./picture
import ./png

pub fn save_picture(edit app: App, face: Face) {
  name = write_picture(png.encode(picture.paint(app.slab, face))) catch e {
    return app.say(not_saved(e))
  }

  app.say("Saved {name}")
}

// Saves the moment that's on show.
pub fn save_slab(edit app: App) {
  claim app.slab == old app.slab and app.history == old app.history
  claim before App.mark_saved(_) { io.save_new returned _ }

  name = write_slab(app.to_file()) catch e { return app.say(not_saved(e)) }
  app.mark_saved()
  app.say("Saved {name}")
}

// Saves any unsaved work, and returns whether the game may end.
pub fn save_to_quit(edit app: App) -> Bool {
  claim if result and old app.has_unsaved_work {
    io.save_new(_, (old app).last_to_file()) returned _
  }

  claim if not old app.has_unsaved_work { result }
  claim if not result {
    app.is_paused and app.dialog is none and app.has_unsaved_work
  }

  claim app.slab == old app.slab and app.history == old app.history

  app.farewell = write_work(app) catch e {
    app.refuse_to_quit(not_saved(e))
    return false
  }

  true
}

fn not_saved(error: io.Error) -> Text { "Not saved: {error}" }

// If there's unsaved work, writes the moment on show, and then the last one if that's another.
// Returns a line about each file.
fn write_work(app: App) -> List<Text> {
  claim if succeeds and app.has_unsaved_work { io.save_new(_, app.last_to_file()) returned _ }

  if not app.has_unsaved_work { return [] }
  shown = "Saved {write_slab(app.to_file())}"
  if app.history.is_at_last() { return [shown] }
  [shown, "Saved {write_slab(app.last_to_file())}, the last moment"]
}

// These two return the new file's path.
fn write_picture(file: [u8]) -> Text {
  "pictures/{write_numbered("pictures", "fern", "png", file)}"
}

fn write_slab(file: [u8]) -> Text { "slabs/{write_numbered("slabs", "slab", "stone", file)}" }

// Writes a file under the first number that's free, and returns its name.
fn write_numbered(folder: Path, stem: Str, extension: Str, contents: [u8]) -> Text {
  io.make_folders(folder)
  var number = 0
  loop {
    number += 1
    name = "{stem}-{number.zero_pad(3)}.{extension}"
    io.save_new("{folder}/{name}", contents) catch io.Error { reason: :exists, .. } { continue }
    return name
  }
}
