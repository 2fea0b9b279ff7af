// ferns
//
// Grows branching mineral pictures inside a slab of limestone.
import cli
import io
import screen_io { ScreenIo }
import terminal
import extra/term_ui as ui
import ./app { App }
import ./dialogs
import ./grid { Extent, Side }
import ./scenes { Scene }
import ./view

// No picture replaces a file, because the only way to write one is `save_new`.
claim never uses files except [io.make_folders, io.save_new]

// A slab is thrown away only from the dialog that asks about it.
claim never uses App.restart except [dialogs.show]
claim never uses App.new except [first_slab, App.restart]

// Grows mineral ferns in a slab of limestone. Press ? in it to see the keys.
data Options {
  scene: Scene = :ferns,  // the slab to start with
  width: Side?,           // the slab's width in cells, if it shouldn't fit the terminal
  height: Side?,          // the same for its height
  seed: u64?,             // a number that makes the same slab grow the same way
}

Options is cli.Cli { scene as "--scene" }

// How long the program has to finish after a signal such as SIGTERM.
const time_to_stop = 5s

fn first_slab(options: Options, terminal_size: (Int, Int)) -> App {
  fitted = view.extent_to_fit(terminal_size)
  extent = Extent {
    width: options.width else fitted.width,
    height: options.height else fitted.height,
  }

  App.new(options.scene, extent, options.seed else Random.bytes(8).load_le64(0))
}

// Takes over the terminal, runs the view until it ends, and then puts the terminal back.
fn run_on_screen(options: Options) -> ui.Ending {
  (ending, received) = terminal.full_screen(time_to_stop, screen => with ScreenIo = screen.io() {
    var app = first_slab(options, screen.size())

    // `ui.run` would copy the whole slab twice for each frame.
    ui.run_without_undo(
      ui.Options { uses_mouse: false, uses_alt: false },
      (edit provider) => with ui.View = edit provider { view.show(edit app) },
    )
  })

  // If a signal stopped the program, it exits by that signal once main has returned.
  if received is some(signal) { Signals.exit_with_signal(signal) }
  ending
}

fn main() -> u8 {
  options = cli.read<Options>("ferns") catch e { return cli.report(e) }
  ending = run_on_screen(options) catch e {
    return io.report(1, "ferns: can't use the terminal: {e}")
  }

  match ending {
    :quit => 0
    :interrupted => 130  // as a shell reports Ctrl-C
  }
}
