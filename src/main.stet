// gene-edit FILE [--table FILE] [--from FILE] [--reference REF]
//
// Edits the annotated DNA sequence in a GenBank file, on the whole terminal.
import cli
import io
import screen_io { ScreenIo }
import system
import terminal
import extra/term_ui as ui
import ./app { App }
import ./impatient_screen { ImpatientScreen }
import ./opening { Failure, Options }
import ./storage
import ./view

// These are the only ways in which the program writes to a file.
claim never uses files except [
  files.read,
  storage.File.save,
  storage.File.overwrite,
  storage.rescue,
]

// How long the program has to finish after a signal such as SIGTERM.
const time_to_stop = 5s

// Takes over the terminal, runs the view until it ends, and then puts the terminal back.
fn run_on_screen(edit app: App) -> ui.Ending {
  (ending, received) = terminal.full_screen(time_to_stop, screen => {
    how = with ScreenIo = screen.io() { run_view(edit app) }

    // This can't wait until the terminal is put back, since a frozen one never is.
    if how is not :quit { as_cleanup(() => rescue_unsaved(app)) }
    how
  })

  // If a signal stopped the program, it exits by that signal once main has returned.
  if received is some(signal) { Signals.exit_with_signal(signal) }
  ending
}

fn run_view(edit app: App) -> ui.Ending {
  // If a paste came in parts, only the first would replace the selection.
  options = ui.Options { max_paste_bytes: Size.max_items() }
  with ScreenIo = ImpatientScreen {} {
    ui.run(edit app, options, (edit draft, edit provider) => with ui.View = edit provider {
      view.show(edit draft)
    })
  }
}

// The user hasn't said whether to save, so their file is left alone and the work goes elsewhere.
fn rescue_unsaved(app: App) {
  claim if succeeds and not app.is_saved() {
    any storage.rescue(text) returned _ { text == app.contents() }
  }

  if app.is_saved() { return }

  path = storage.rescue(app.contents()) catch e {
    fail Failure { message: "your unsaved edits couldn't be kept: {e}" }
  }

  Log.line("gene-edit: your unsaved edits are in {path.display()}")
}

fn run(options: Options) -> u8 {
  claim if succeeds { run_on_screen returned :quit or rescue_unsaved returned _ }

  var app = opening.open(options)
  ending = run_on_screen(edit app) catch e {
    fail match e {
      Failure(failure) => failure
      terminal.NoTerminal(reason) => Failure { message: "can't use the terminal: {reason}" }
      system.FsError(reason) => Failure { message: "can't use the terminal: {reason}" }
    }
  }

  if ending is :quit { return 0 }
  130  // as a shell reports an interruption
}

fn main() -> u8 {
  options = cli.read<Options>("gene-edit") catch e { return cli.report(e) }
  run(options) catch failure { io.report(1, "gene-edit: {failure.message}") }
}
