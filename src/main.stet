// intake [FOLDER]
//
// A full-screen form that records customers' names.
import cli
import io
import screen_io { ScreenIo }
import system
import terminal
import extra/term_ui as ui
import ./app { App }
import ./storage
import ./view

// Files are written in just these three ways, so a form that isn't saved is kept nowhere.
claim never uses files except [files.read, storage.open, storage.change_tables, storage.save_record]
claim never uses storage.save_record except [App.save]

// Records customers' names as their owners use them.
data Options {
  folder: cli.File?,  // where the records, formats and spelling tables are kept (default: data)
}

Options is cli.Cli { folder as "FOLDER" }

// How long the program has to finish after a signal such as SIGTERM.
const time_to_stop = 5s

// Takes over the terminal, runs the view until it ends, and then puts the terminal back.
fn run_on_screen(edit app: App, folder: Path) -> ui.Ending {
  (ending, received) = terminal.full_screen(time_to_stop, screen => with ScreenIo = screen.io() {
    ui.run(edit app, (edit draft, edit provider) => with ui.View = edit provider {
      view.show(edit draft, folder)
    })
  })

  // If a signal stopped the program, it exits by that signal once main has returned.
  if received is some(signal) { Signals.exit_with_signal(signal) }
  ending
}

fn main() -> u8 {
  options = cli.read<Options>("intake") catch e { return cli.report(e) }
  folder: Path = options.folder?.path() else "data"
  setup = storage.open(folder) catch e {
    return io.report(1, "intake: {system.unquoted_line("{e}")}")
  }

  var app = App { setup }
  ending = run_on_screen(edit app, folder) catch e {
    return io.report(1, "intake: can't use the terminal: {e}")
  }

  match ending {
    :quit => 0
    :interrupted => 130  // as a shell reports Ctrl-C
  }
}
