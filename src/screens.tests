// Runs the whole interface with no terminal, for tests that press keys and read the screen.
import extra/term_ui as ui
import extra/tui
import ./app { App }
import ./genbank { Header, Record }
import ./gene { Gene }
import ./keystrokes { ctrl_d, ctrl_t, escape }
import ./reference
import ./revision { Revision }
import ./rows
import ./samples { example, listed, standard_code }
import ./storage
import ./view

pub data Screen { app: App, session: ui.Session }

pub fn opened(shown: Gene, size: (Int, Int) = (80, 24)) -> Screen {
  record = Record { header: Header { name: "test" }, revision: Revision { gene: shown } }
  Screen {
    app: App.new(storage.File.new("test.gb", none), record, standard_code),
    session: ui.Session.new(size),
  }
}

pub fn opened_file(text: Str) -> Screen { opened(genbank.parse(text).revision.gene) }

pub fn comparing(shown: Gene, known: Str, size: (Int, Int) = (80, 24)) -> Screen {
  var screen = opened(shown, size)
  screen.app.reference = reference.parse(known)
  screen
}

pub fn example_with_itself() -> Screen { comparing(genbank.parse(example).revision.gene, example) }

pub fn Screen.frame(edit self) -> tui.Frame {
  @session.render((edit provider) => with ui.View = edit provider { view.show(edit @app) })
}

// Returns the text on the screen after these keys are typed.
pub fn Screen.press(edit self, typed: Str) -> Text {
  @session.send_keys(typed, uses_alt: false)
  @frame().text()
}

pub fn Screen.title(edit self, typed: Str) -> Text { @press(typed).lines()[0] }

pub fn Screen.gene(self) -> Gene { @app.editor.revision.gene }

pub fn Screen.listed(self) -> List<Text> { samples.listed(@app.editor.revision) }

// The marks on the screen's `ref` lines, each after the position of the letter above it.
pub fn Screen.marks(edit self, typed: Str) -> List<Text> {
  lines = @press(typed).lines()
  var found = List<Text>()
  for y, line in lines {
    if line.words().first() != "ref" { continue }

    first = lines[y - 2].words().first()?.to_int() else panic("a ref line isn't under its strands")
    for x, mark in line.char_list() {
      if x >= rows.margin and mark != '.' { found.push("{first + x - rows.margin}{mark}") }
    }
  }

  found
}

// Opens the list of differences, and returns its entries as `listed` would.
pub fn Screen.differences(edit self, typed: Str) -> List<Text> {
  _ = @press(typed)
  entries = @press(ctrl_d).lines().filter_map(line => {
    row = (try line.split_text("│").get(1)).trim()
    (number, rest) = row.cut_text("  ")
    _ = try number.to_int()
    (effect, words) = (try rest).cut_text("  ")
    "{effect}: {(try words).trim()}"
  })

  _ = @press(escape)
  entries
}

// Presses Ctrl-T after these keys, and returns the one entry that it has to add.
pub fn Screen.taken(edit self, typed: Str) -> Text {
  _ = @press(typed)
  before = @listed()
  _ = @press(ctrl_t)
  expect @listed().size == before.size + 1 and @listed().starts_with(before)
  @listed()[before.size]
}

// Presses a key that has to say why it can't act, and do nothing else.
pub fn Screen.expect_refusal(edit self, key: Str, reason: Str) {
  before = copy @app.editor
  expect @press(key).contains(reason) and @app.dialog is none
  expect @app.editor.revision == before.revision and @app.editor.selection() == before.selection()
}
