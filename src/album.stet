// The folders that pictures and slabs are saved in.
import io
import ./app { App }

// Saves a PNG file, and returns where.
pub fn save_picture(picture: [u8]) -> Text {
  "pictures/{save_numbered("pictures", "fern", "png", picture)}"
}

// Saves the moment that's on show, and says how that went in the notice.
pub fn save_slab(edit app: App) {
  claim app.slab == old app.slab and app.history == old app.history
  claim before App.mark_saved(_) { io.save_new returned _ }

  name = save_numbered("slabs", "slab", "stone", app.to_file()) catch e {
    app.notice = "Not saved: {e}"
    return
  }

  app.mark_saved()
  app.notice = "Saved slabs/{name}"
}

// Saves a file under the first number that's free, and returns its name.
fn save_numbered(folder: Path, stem: Str, extension: Str, contents: [u8]) -> Text {
  io.make_folders(folder)
  var number = 0
  loop {
    number += 1
    name = "{stem}-{number.zero_pad(3)}.{extension}"
    io.save_new("{folder}/{name}", contents) catch io.Error { reason: :exists, .. } { continue }
    return name
  }
}
