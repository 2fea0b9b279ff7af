// These tests run the real main on a fake terminal. Time is simulated, so waiting takes no time.
import sockets { FakeSignals }
import system { FakeDisk, FakeEnv, FakeLog, FakeStdin, FakeStdout }
import tasks
import unix { FakeTerminal }
import extra/tui
import ./png

with Env = FakeEnv.new(),
  Fs, Disk = FakeDisk.new(),
  Log = FakeLog.new(),
  Signals = FakeSignals.new(),
  Stdin = FakeStdin { input: [], stays_open: true },
  Stdout, Console = FakeStdout.new(),
  Terminal = FakeTerminal.new()

const blank: List<Text> = ["--scene", "blank"]
const small_blank: List<Text> = ["--scene", "blank", "--width", "48", "--height", "16"]
const smallest_ferns: List<Text> = ["--width", "16", "--height", "16"]

// `printed` is what came out once the terminal had been put back.
data Exit { code: u8, printed: Text = "" }

fn interrupted(printed: Str) -> Exit { Exit { code: 130, printed } }

// Runs main and types each turn's keys, two seconds apart. The last turn has to end the game. After
// each of the others, this calls `look` with that turn's position.
fn play(turns: [Text], arguments: List<Text> = blank, look: fn(Int) = do_nothing) -> Exit {
  run_as_written()
  Env.arguments = arguments
  for index, keys in turns { Stdin.after(2s * (index + 1), keys) }
  (code, _) = tasks.all(
    () => main(),
    () => {
      _ = tasks.sleep(1s)
      for index in 0..turns.size - 1 {
        _ = tasks.sleep(2s)
        look(index)
      }
    },
  )

  Exit { code, printed: printed_at_exit() }
}

fn do_nothing(_turn: Int) {}

// Returns what the terminal shows, or what it showed just before it was put back.
fn last_screen() -> Text {
  var pane = tui.Pane.new(80, 24, 0)
  _ = pane.push(Stdout.out.cut_bytes("\x1b[?1049l").0)
  pane.frame(0).text()
}

fn printed_at_exit() -> Text {
  expect Terminal.mode is :normal
  (_, some(printed)) = Stdout.out.cut_bytes("\x1b[?1049l") else panic("the screen wasn't left")
  var pane = tui.Pane.new(80, 24, 0)
  _ = pane.push(printed.replace("\n", "\r\n"))  // as a terminal does once it isn't raw
  pane.frame(0).text().trim()
}

// Returns how many specks each saved slab has, in the order of their names.
fn saved_specks() -> List<Int> {
  Fs.files.keys()
    .sorted()
    .map(name => Int(stone_file.decode(Fs.files[name]).slab.growth.grains.size))
}

fn saved_moss() -> List<u8> {
  var app = App.new(:moss, Extent { width: 40, height: 20 }, 1)
  for _ in 0..3 { app.tick() }
  app.to_file()
}

// Starting and ending

test "q and y quit, and the terminal is put back" {
  // If the q were lost, the program would rightly keep running.
  run_as_written()
  Stdin.after(200ms, "qy")
  expect main() == 0 and Terminal.mode is :normal
  expect Stdout.out.contains("Ferns in the Stone")
}

test "Ctrl-C isn't a success" {
  run_as_written()
  Stdin.after(200ms, "\x03")
  expect main() == 130
}

test "the terminal is put back after SIGTERM" {
  run_as_written()  // If the signal were lost, the program would rightly keep running.
  Signals.after(200ms, :term)
  _ = main()
  expect Terminal.mode is :normal and Signals.exit_signal == :term
}

test "it says so if there's no terminal" {
  Terminal.attached = false
  expect main() == 1 and Log.lines.any(line => line.contains("can't use the terminal"))
}

test "the end of input isn't Ctrl-C, and neither saves nor keeps the game open" {
  run_as_written()
  Stdin.stays_open = false
  Stdin.after(200ms, "p")
  expect main() == 130 and Fs.files.is_empty()
}

test "neither quitting nor a signal saves the slab" {
  run_as_written()
  Stdin.after(200ms, each("p", "pqy"))
  Signals.after(400ms, :term)
  _ = main()
  expect Fs.files.is_empty() and not Stdout.out.contains("Not saved")
}

// Options

test "the options choose the scene, the sides and the seed" {
  options = Options { scene: :moss, width: 40, height: 20, seed: 7, open: none }
  expect first_slab(options, (80, 24)).slab
    == App.new(:moss, Extent { width: 40, height: 20 }, 7).slab
  expect first_slab(Options { ..options, seed: 8 }, (80, 24)).slab
    != first_slab(options, (80, 24)).slab
}

test "a side that isn't given fits the terminal" {
  wide = Options { scene: none, width: 400, height: none, seed: none, open: none }
  tall = Options { ..wide, width: none, height: 300 }
  expect first_slab(wide, (80, 24)).slab.extent() == Extent { width: 400, height: 88 }
  expect first_slab(tall, (80, 24)).slab.extent() == Extent { width: 110, height: 300 }
}

test "a slab that's too large or too small is refused" {
  Env.arguments = ["--width", each("15", "1025")]
  expect main() == 2
}

test "--open starts paused on the saved slab, and saving it again gives the same file" {
  Fs.files["mine.stone"] = saved_moss()
  expect play(["uSqy"], ["--open", "mine.stone"]).code == 0 and last_screen().contains("paused")
  expect Fs.files["slabs/slab-001.stone"] == Fs.files["mine.stone"]
}

test "--open refuses a bad file with one line, before it touches the terminal" {
  good = saved_moss()
  var changed = copy good
  changed[good.size / 2] ^= 1
  Fs.files["empty"] = []
  Fs.files["picture"] = png.encode(png.Image { width: 1, height: 1, pixels: [1, 2, 3] })
  Fs.files["short"] = copy good[..good.size - 1]
  Fs.files["changed"] = changed
  Fs.files["folder/slab"] = good
  name = each("missing", "empty", "picture", "short", "changed", "folder")
  Env.arguments = ["--open", name]
  expect main() == 1 and Stdout.out.is_empty()
  expect Log.lines.size == 1 and Log.lines[0].contains("can't open") and Log.lines[0].contains(name)
}

test "--open can't go with an option that describes a new slab" {
  Fs.files["mine.stone"] = saved_moss()
  (option, value) =
    each(("--scene", "ferns"), ("--width", "40"), ("--height", "20"), ("--seed", "1"))
  Env.arguments = ["--open", "mine.stone", option, value]
  expect main() == 2 and Log.lines[0].contains("--open can't go with")
}

// Pictures

test "each picture gets a new name, and files that were there are left alone" {
  Fs.files["pictures/fern-002.png"] = copy "mine".bytes
  _ = play(["\rss", "qy"], smallest_ferns, _ => {
    expect last_screen().contains("Saved pictures/fern-003.png")
  })

  expect Fs.files["pictures/fern-002.png"] == "mine" and Fs.files.size == 3
  expect Fs.files["pictures/fern-001.png"][1..4] == "PNG"
  expect Fs.files["pictures/fern-003.png"] == Fs.files["pictures/fern-001.png"]
}

test "a picture that can't be saved says so" {
  Fs.free_bytes = 0
  _ = play(["\rs", "qy"], smallest_ferns, _ => { expect last_screen().contains("Not saved") })
  expect Fs.files.is_empty()
}

test "a file where the folder should be is an error, and is left alone" {
  Fs.files["pictures"] = copy "mine".bytes
  _ = play(["\rs", "qy"], smallest_ferns, _ => { expect last_screen().contains("Not saved") })
  expect Fs.files["pictures"] == "mine"
}

// What Ctrl-C saves

test "Ctrl-C saves what a tool has changed, wherever I am, and says where" {
  expect play(["p{each("", "\r", "q", "n", "?")}\x03"]) == interrupted("Saved slabs/slab-001.stone")
  expect stone_file.decode(Fs.files["slabs/slab-001.stone"]).slab.growth.grains.size == 1
}

test "Ctrl-C saves only if a tool has changed the slab since it was started or saved" {
  (keys, saved_before, saves) = each(
    ("pS", 1, 0),
    ("pSp", 1, 1),
    ("xSl", 1, 1),
    ("xSeeS", 2, 0),
    ("xxSp", 1, 0),
    ("pSu", 1, 0),
    ("pu", 0, 2),
    ("puS", 1, 2),
    ("puRS", 1, 0),
    ("puSRS", 2, 0),
    ("pSuSR", 2, 0),
    ("pn4", 0, 0),
    ("el+]fF", 0, 0),
    ("o", 0, 1),
    ("pSd", 1, 0),
    ("pSl2d", 1, 0),
  )

  exit = play(["{keys}\x03"])
  expect exit.code == 130 and exit.printed.count("Saved") == saves
  expect Fs.files.size == saved_before + saves
}

test "Ctrl-C doesn't save a slab that I only watched" {
  Fs.files["mine.stone"] = saved_moss()
  arguments: List<Text> = each(["--scene", "ferns"], ["--open", "mine.stone"])
  expect play([" \x03"], arguments) == interrupted("") and Fs.files.size == 1
}

test "a dye is unsaved work" {
  expect play(["pS2d\x03"]) == interrupted("Saved slabs/slab-002.stone")
  grains = stone_file.decode(Fs.files["slabs/slab-002.stone"]).slab.growth.grains
  expect grains.map(grain => grain.mineral.name) == ["rust"]
}

test "saving an earlier moment doesn't count as saving my work" {
  expect play(["pu{each("", "\r")}SR\x03"]) == interrupted("Saved slabs/slab-002.stone")
  expect stone_file.decode(Fs.files["slabs/slab-001.stone"]).slab.growth.grains.is_empty()
  expect stone_file.decode(Fs.files["slabs/slab-002.stone"]).slab.growth.grains.size == 1
}

test "short of the last moment, Ctrl-C saves the moment shown and then the last" {
  (keys, specks) = each(("pu", [0, 1]), ("pLpLpUr", [1, 3]))
  printed = "Saved slabs/slab-001.stone\nSaved slabs/slab-002.stone, the last moment"
  expect play(["{keys}\x03"]) == interrupted(printed) and saved_specks() == specks
}

test "Ctrl-C doesn't save the last moment twice" {
  (keys, printed) = each(("puR", "Saved slabs/slab-001.stone"), ("pSu", ""))
  expect play(["{keys}\x03"]) == interrupted(printed) and saved_specks() == [1]
}

table Action | keys: Str {
  plant      | "pl"
  back       | "u"
  forward    | "r"
  first      | "U"
  last       | "R"
  save       | "S"
}

// A game on blank stone in which each moment has one more speck than the one before, so that a
// count of specks names a moment.
type Model { shown: Int = 0, last: Int = 0, is_unsaved: Bool = false, files: List<Int> = [] }

fn Model.after(actions: [Action]) -> Model {
  var model = Model {}
  for action in actions {
    match action {
      :plant =>
        (model.shown, model.last, model.is_unsaved) = (model.shown + 1, model.shown + 1, true)
      :back => model.shown = max(model.shown - 1, 0)
      :forward => model.shown = min(model.shown + 1, model.last)
      :first => model.shown = 0
      :last => model.shown = model.last
      :save => {
        model.files.push(model.shown)
        if model.shown == model.last { model.is_unsaved = false }
      }
    }
  }

  model
}

table Place | keys: Str {
  workbench | ""
  split     | "\r"
  help      | "?"
  new_slab  | "n"
  quit      | "q"
}

test "whatever I've done, Ctrl-C leaves my last moment in a file" (
  actions: [Action; 8],
  place: Place,
) {
  keys = actions.map(action => action.keys).join("") + place.keys
  exit = play(["{keys}\x03"], small_blank)
  model = Model.after(actions)
  if model.is_unsaved { expect saved_specks().last() == model.last }

  owed: List<Int> = if not model.is_unsaved {
    []
  } else if model.shown == model.last {
    [model.shown]
  } else {
    [model.shown, model.last]
  }

  expect saved_specks() == model.files + owed
  lines = List.filled_by(owed.size, index => {
    number = model.files.size + index + 1
    "Saved slabs/slab-{number.zero_pad(3)}.stone{["", ", the last moment"][index]}"
  })

  expect exit == interrupted(lines.join("\n"))
}

// When Ctrl-C can't save

fn expect_refusal_to_quit() {
  screen = last_screen()
  expect Terminal.mode is not :normal and screen.contains("paused") and not screen.contains("Esc")
  expect screen.contains(`Not saved: "slabs"`) and screen.contains("Press q to quit anyway.")
}

test "if Ctrl-C can't save, the game stays open, and each further Ctrl-C tries again" {
  Fs.files["slabs"] = copy "mine".bytes
  exit = play(["p{each("?", "S")}\x03", "\x03", "\x03"], blank, turn => {
    expect_refusal_to_quit()
    expect Fs.files["slabs"] == "mine"
    if turn == 1 { _ = Fs.files.swap_remove("slabs") }
  })

  expect exit == interrupted("Saved slabs/slab-001.stone") and saved_specks() == [1]
}

test "if Ctrl-C can't save, q and y still quit" {
  Fs.files["slabs"] = copy "mine".bytes
  expect play(["p?\x03", "qy"], blank, _ => expect_refusal_to_quit()) == Exit { code: 0 }
}

test "with nothing unsaved, Ctrl-C quits though it couldn't have saved" {
  Fs.files["slabs"] = copy "mine".bytes
  expect play(["\x03"]) == interrupted("")
}

test "wherever the disk fails, Ctrl-C doesn't end the game until my last moment is in a file" {
  actions: List<Action> = each([:plant], [:plant, :plant, :back])
  (model, place, changes_that_work) = (Model.after(actions), each(Place.all), each(0..20))
  keys = actions.map(action => action.keys).join("") + place.keys

  // If it's still open, this saves the moment shown, the first and the last.
  exit = play([keys, "\x03", "SUSRSqy"], small_blank, turn => {
    if turn == 0 {
      Disk.failing_changes = [changes_that_work]
    } else if Terminal.mode is not :normal {
      screen = last_screen()
      expect screen.contains("Not saved: ") and screen.contains("Press q to quit anyway.")
      expect not screen.contains("Esc") and not screen.contains("…")
      expect screen.contains("Moment 2 of 3.") == (model.shown < model.last)
      if place is not :split { expect screen.contains("paused") }
    }
  })

  expect saved_specks().last() == model.last
  has_failed = exit.code == 0  // Only a game that stayed open reads the q.
  expect has_failed or exit.code == 130
  if has_failed {
    expect saved_specks().last_items(3) == [model.shown, 0, model.last]
  }

  // The range of faults goes past the end of the last save.
  if changes_that_work == 0 { expect has_failed }
  if changes_that_work == 19 { expect not has_failed }
}
