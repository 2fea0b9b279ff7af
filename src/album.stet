// The folders that pictures and slabs are saved in.
import io
import ./app { App }

// Saves a PNG file, and returns where.
pub fn save_picture(picture: [u8]) -> Text {
  "pictures/{save_numbered("pictures", "fern", "png", picture)}"
}

// Saves the moment that's on show, and says how that went in the notice.
pub fn save_slab(edit app: App) {
  claim app.slab == old app.slab and app.history == old app.history
  claim before App.mark_saved(_) { io.save_new returned _ }

  name = save_stone(app.to_file()) catch e {
    app.notice = "Not saved: {e}"
    return
  }

  app.mark_saved()
  app.notice = "Saved {name}"
}

// If there's unsaved work, saves the moment on show, and then the last one if that's another.
// Returns a line about each file.
pub fn save_work(app: App) -> List<Text> {
  claim if succeeds and app.has_unsaved_work { io.save_new(_, app.last_to_file()) returned _ }

  if not app.has_unsaved_work { return [] }
  shown = "Saved {save_stone(app.to_file())}"
  if app.history.is_at_last() { return [shown] }
  [shown, "Saved {save_stone(app.last_to_file())}, the last moment"]
}

fn save_stone(file: [u8]) -> Text { "slabs/{save_numbered("slabs", "slab", "stone", file)}" }

// Saves a file under the first number that's free, and returns its name.
fn save_numbered(folder: Path, stem: Str, extension: Str, contents: [u8]) -> Text {
  io.make_folders(folder)
  var number = 0
  loop {
    number += 1
    name = "{stem}-{number.zero_pad(3)}.{extension}"
    io.save_new("{folder}/{name}", contents) catch io.Error { reason: :exists, .. } { continue }
    return name
  }
}
