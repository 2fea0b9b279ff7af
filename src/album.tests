import sim
import system { FakeDisk }
import tasks
import ./grid { Extent }
import ./history { Move }
import ./stone_file

fn disk_with_my_picture() -> FakeDisk {
  var disk = FakeDisk.new()
  disk.files["pictures/fern-002.png"] = copy "mine".bytes
  disk
}

with Fs, Disk = disk_with_my_picture()

test "games that save at the same time each get a file of their own" {
  pictures = ["first", "second", "third"]
  simulate(only: [], () => {
    names = tasks.map(pictures, file => write_picture(file))
    for index, name in names { expect Fs.files[name] == pictures[index] }
    expect names.sorted() == [1, 3, 4].map(number => "pictures/fern-00{number}.png")
  })

  expect Fs.files["pictures/fern-002.png"] == "mine"
}

test "a power cut leaves a whole picture or none, and keeps one that was said to be saved" {
  Fs.files["pictures/fern-001.png"] = copy "older".bytes
  Disk.power_loss_after = each(0..10)
  is_saved = (write_picture("new") == "pictures/fern-003.png") catch _ { false }
  Disk.restart(each(0..10))

  expect Fs.files["pictures/fern-001.png"] == "older"
    and Fs.files["pictures/fern-002.png"] == "mine"
  if is_saved or Fs.files.has("pictures/fern-003.png") {
    expect Fs.files["pictures/fern-003.png"] == "new"
  }
}

test "a folder with a picture's name is passed over" {
  Fs.files["pictures/fern-001.png/notes"] = copy "mine".bytes
  expect write_picture("new") == "pictures/fern-003.png"
}

test "the numbers go on past 999" {
  for number in 1..=999 { Fs.files["pictures/fern-{number.zero_pad(3)}.png"] = [] }
  expect write_picture("new") == "pictures/fern-1000.png"
}

fn game(seed: u64) -> App { App.new(:ferns, Extent { width: 16, height: 16 }, seed) }

test "games that save their slabs at the same time each get a file of their own" {
  seeds: [u64; 3] = [1, 2, 3]
  simulate(only: [], () => {
    notices = tasks.map(seeds, seed => {
      var app = game(seed)
      save_slab(edit app)
      some(:message(notice)) = app.notice else panic("it said nothing")
      notice
    })

    for index, notice in notices {
      expect stone_file.decode(Fs.files[notice.trim_prefix("Saved ")]).slab
        == game(seeds[index]).slab
    }
  })
}

test "a power cut leaves a whole slab or none, and keeps one that was said to be saved" {
  var app = game(1)
  Disk.power_loss_after = each(0..12)
  save_slab(edit app)
  Disk.restart(each(0..10))
  some(:message(notice)) = app.notice else panic("it said nothing")
  if notice.starts_with("Saved") or Fs.files.has("slabs/slab-001.stone") {
    expect Fs.files["slabs/slab-001.stone"] == app.to_file()
  }
}

test "the last moment's file is the same from any moment, and has the dials as they are now" {
  var app = game(1)
  app.plant()
  for _ in 0..3 { app.tick() }
  app.travel(each(Move.first, Move.back))
  app.turn_dial(1)
  shown = app.to_file()
  expect write_work(app).size == 2
  app.travel(:last)
  expect Fs.files["slabs/slab-001.stone"] == shown
  expect Fs.files["slabs/slab-002.stone"] == app.to_file() and app.to_file() != shown
}
