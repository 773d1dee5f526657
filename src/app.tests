// These tests save to a fake disk, which something else may write to, and which may fail.
import system { FakeDisk }
import ./genbank
import ./revision { Revision }
import ./samples { standard_code }

const path: Path = "gene.gb"

with Fs, Disk, FileInfo, FileControl = FakeDisk.new()

fn opened() -> App {
  record = Record { header: Header { name: "test" }, revision: Revision { gene: samples.opsin() } }

  text = genbank.format(record.header, record.revision)
  io.save(path, text)
  App.new(storage.File.new(path, text), record, standard_code)
}

type Letter = a | c
type Event = letter(Letter) | flip | undo | redo | save | overwrite | other_save

// `mine` is what this editor last read or saved, and `theirs` is what was saved over it since.
test "the work counts as saved just when it is, and only an overwrite loses another's" (
  events: List<Event>,
) {
  var app = opened(), mine = app.contents(), theirs: Text? = none
  for index, event in events {
    match event {
      :letter(letter) => app.type_char(if letter is :a { 'a' } else { 'c' })
      :flip => app.editor.flip()
      :undo => _ = app.editor.undo()
      :redo => _ = app.editor.redo()
      :other_save => {
        theirs = "someone else's work, {index}"
        io.save(path, "someone else's work, {index}")
      }
      :save | :overwrite => {
        app.save(overwrites: event is :overwrite)
        is_refused = event is :save and theirs is not none
        expect (app.dialog is some(:confirm_overwrite)) == is_refused
        if not is_refused {
          (mine, theirs) = (app.contents(), none)
          expect app.is_saved()
        }
      }
    }

    expect io.read_text(path) == (theirs else mine)
    if app.is_saved() { expect app.contents() == mine }
  }
}

test "an edit that takes the place of a saved one isn't saved" {
  var app = opened()
  app.type_char('a')
  app.save()
  expect app.editor.undo() and not app.is_saved()
  expect app.editor.redo() and app.is_saved()
  expect app.editor.undo()
  app.type_char('c')
  expect not app.is_saved()
}

test "a save ends an edit, so undo can come back to what was saved" {
  var app = opened()
  app.type_char('a')
  app.save()
  app.type_char('c')
  expect app.editor.undo() and app.is_saved() and app.contents() == io.read_text(path)
}

test "wherever a save fails, what counts as saved is what the file holds" {
  var app = opened()
  before = app.contents()
  app.type_char('a')
  after = app.contents()
  Fs.failing_changes = [each(0..12)]
  app.save(overwrites: each(false, true))
  expect app.is_saved() == (app.notice == "Saved.")
  expect io.read_text(path) == after or (io.read_text(path) == before and not app.is_saved())

  expect app.editor.undo()
  expect not app.is_saved() or io.read_text(path) == before
}

test "work that someone else has since saved over doesn't count as saved, once that's known" {
  var app = opened()
  app.type_char('a')
  app.save()
  io.save(path, "someone else's work")
  app.save()
  expect app.dialog is some(:confirm_overwrite) and not app.is_saved()
}
