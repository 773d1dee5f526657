// What the screen shows.
import extra/term_ui as ui
import extra/tui { Style }
import ./app { App }
import ./comparison { Comparison }
import ./dialogs
import ./edit_list
import ./keys
import ./storage

const key_hints = "^S save  ^Q quit  ^Z undo  ^R flip  ^N new label  ^L labels  ^E edits  ? help"
const latest_edit_count = 3

pub fn show(edit app: App) {
  // Work is lost only at the key that says so: X for one's own, and O for someone else's.
  claim before ui.quit() {
    last App.is_saved returned true
      or (last ui.is_pressed(key, _, _) returned true and key is :char('x'))
  }

  claim before storage.File.overwrite(_, _) {
    last ui.is_pressed(key, _, _) returned true and key is :char('o')
  }

  claim if App.save never called { app.saved_version == old app.saved_version }

  ui.intercept_keys(event => keys.handle(edit app, event))

  compared = app.compare()
  title_bar(app, compared)
  ui.with_size((columns, height) => {
    app.viewport.follow(app.editor, compared, columns, height)
    ui.canvas(
      (edit frame) => app.viewport.draw(app.editor, edit frame, shows_cursor: app.dialog is none)
    )
  })

  ui.separator()
  edit_list.show_latest(app.editor.revision.entries, latest_edit_count)
  if app.notice.is_empty() {
    ui.label(key_hints, style: Style { dim: true })
  } else {
    ui.text(app.notice, style: Style { bold: true })
  }

  if app.dialog is some(dialog) { dialogs.show(edit app, dialog) }
}

fn title_bar(app: App, compared: Frozen<Comparison>?) {
  (start, end) = app.editor.selection()
  place = if start == end { "at {start + 1}" } else { "{start + 1}..{end}" }
  mode = if app.editor.is_overwriting { "overwrite" } else { "insert" }
  ui.row(gap: 2, padding: (1, 0), style: Style { reverse: true }, () => {
    ui.label(app.header.name, width: :fill)
    if compared is some(found) { ui.label(summary(found.value)) }
    if not app.is_saved() { ui.label("unsaved") }
    ui.label("{place} of {app.editor.length()}")
    ui.label(mode)
  })
}

// This is terse so that the title fits 80 columns. The other strand is often called the minus one.
fn summary(found: Comparison) -> Text {
  if found.is_too_different { return "too different to compare" }

  count = found.differences.size.with_noun("difference", "differences")
  stretch = found.stretch else return count
  "{count}, {stretch.start + 1}..{stretch.end}{if stretch.strand is :top { "" } else { "(-)" }}"
}
