// gene-edit FILE
//
// Edits the annotated DNA sequence in a GenBank file, on the whole terminal.
import cli
import io
import screen_io { ScreenIo }
import system
import terminal
import extra/term_ui as ui
import ./app { App }
import ./genbank { Header, Record }
import ./gene { Gene }
import ./genetic_code
import ./revision { Revision }
import ./storage
import ./view

// Edits the DNA sequence in the GenBank file FILE, and shows its labels and proteins.
data Options { file: cli.File }

Options is cli.Cli { file as "FILE" }

type Failure { message: LogLine }

// How long the program has to finish after a signal such as SIGTERM.
const time_to_stop = 5s

// Takes over the terminal, runs the view until it ends, and then puts the terminal back.
fn run_on_screen(edit app: App) -> ui.Ending {
  (ending, received) = terminal.full_screen(time_to_stop, screen => with ScreenIo = screen.io() {
    ui.run(edit app, (edit draft, edit provider) => with ui.View = edit provider {
      view.show(edit draft)
    })
  })

  // If a signal stopped the program, it exits by that signal once main has returned.
  if received is some(signal) { Signals.exit_with_signal(signal) }
  ending
}

fn unreadable<E: Shown>(file: cli.File, problem: E) -> Failure {
  Failure { message: "{file}: {system.unquoted_line("{problem}")}" }
}

fn read_if_present(file: cli.File) -> Text? {
  io.read_text(file.path()) catch e {
    if e.reason is :missing { return none }
    fail Failure { message: "{e}" }
  }
}

// A new sequence is named after its file. A name is one word.
fn empty_record(file: cli.File) -> Record {
  stem = (file.text().split('/').last() else "").cut_last('.').0.words().list().join("_")
  header = Header { name: if stem.is_empty() { "untitled" } else { stem } }
  Record { header, revision: Revision { gene: Gene.new([]) } }
}

fn open(options: Options) -> App {
  contents = read_if_present(options.file)
  record = if contents is some(text) {
    genbank.parse(text) catch e { fail unreadable(options.file, e) }
  } else {
    empty_record(options.file)
  }

  var app =
    App.new(storage.File.new(options.file.path(), contents), record, genetic_code.standard())
  if contents is none { app.notice = "This is a new file." }
  app
}

fn run(options: Options) -> u8 {
  var app = open(options)
  ending = run_on_screen(edit app) catch e {
    fail Failure { message: "can't use the terminal: {e}" }
  }

  match ending {
    :quit => 0
    :interrupted => 130  // as a shell reports Ctrl-C
  }
}

fn main() -> u8 {
  options = cli.read<Options>("gene-edit") catch e { return cli.report(e) }
  run(options) catch failure { io.report(1, "gene-edit: {failure.message}") }
}
