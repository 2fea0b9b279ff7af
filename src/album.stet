// The folder that pictures are saved in.
import io

const folder: Path = "pictures"

// Saves a PNG file under the first number that's free, and returns where.
pub fn save(picture: [u8]) -> Text {
  io.make_folders(folder)
  var number = 0
  loop {
    number += 1
    name = "fern-{number.zero_pad(3)}.png"
    io.save_new("{folder}/{name}", picture) catch io.Error { reason: :exists, .. } { continue }
    return "pictures/{name}"
  }
}
