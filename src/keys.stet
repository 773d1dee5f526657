// What each key does while the sequence is being edited.
import extra/term_ui as ui
import extra/tui { Event, Key, Mods }
import ./app { App }

// Returns false for an event that the editor has no use for.
pub fn handle(edit app: App, event: Event) -> Bool {
  if event is :key(_, _) | :paste(_) { app.notice.clear() }

  if event is :key(:char('q' | 'c'), :ctrl) {
    if app.is_saved() { ui.quit() } else { app.dialog = :confirm_quit }
    return true
  }

  if app.dialog is not none { return false }

  match event {
    :paste(text) => app.paste(text)
    :key(:char(letter), :ctrl) => return run_command(edit app, letter)
    :key(:char('['), :plain) => app.viewport.scroll_labels(app.editor, -1)
    :key(:char(']'), :plain) => app.viewport.scroll_labels(app.editor, 1)
    :key(:char(char), :plain) => app.type_char(char)
    :key(:backspace, _) => app.editor.delete_backward()
    :key(:delete, _) => app.editor.delete_forward()
    :key(:insert | :tab, _) => app.editor.is_overwriting = not app.editor.is_overwriting
    :key(:enter | :escape, _) => app.editor.move_to(app.editor.cursor)
    :key(key, mods) => {
      position = destination(app, key, mods) else return false
      app.editor.move_to(position, selects: mods.has_shift)
    }
    else => return false
  }

  true
}

fn run_command(edit app: App, letter: Char) -> Bool {
  match letter {
    'r' => app.editor.flip()
    'z' => if not app.editor.undo() { app.notice = "There's nothing to undo." }
    'y' => if not app.editor.redo() { app.notice = "There's nothing to redo." }
    // Some terminals send this for Backspace.
    'h' => app.editor.delete_backward()
    's' => app.save()
    else => return false
  }

  true
}

fn destination(app: App, key: Key, mods: Mods) -> Int? {
  cursor = app.editor.cursor
  width = app.viewport.letters_per_row
  row_start = cursor - cursor % width
  match key {
    :left => cursor - 1
    :right => cursor + 1
    :up => cursor - width
    :down => cursor + width
    :home => if mods.has_ctrl { 0 } else { row_start }
    // A selection ends before the cursor, so it has to go one further to take the last letter.
    :end if not mods.has_ctrl => row_start + (if mods.has_shift { width } else { width - 1 })
    :end => app.editor.length()
    :page_up => cursor - app.viewport.page_size(app.editor)
    :page_down => cursor + app.viewport.page_size(app.editor)
    else => none
  }
}
