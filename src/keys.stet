// What each key does while the sequence is being edited.
import extra/term_ui as ui
import extra/tui { Event, Key, Mods }
import ./app { App }
import ./label_form

pub const help = [
  ("A C G T", "Type a letter. N, R, Y and the rest are uncertain"),
  ("Backspace Delete", "Remove a letter, or the selection"),
  ("Tab or Insert", "Switch between inserting and overwriting"),
  ("Enter", "End this edit, as moving the cursor does"),
  ("Arrows PgUp PgDn", "Move, or with Shift, select"),
  ("Home End", "Go to the row's edge, or with Ctrl, the sequence's"),
  ("[ ]", "Scroll the labels of a row that has too many"),
  ("Ctrl-G", "Go to a position"),
  ("Ctrl-R", "Flip to the opposite strand"),
  ("Ctrl-N", "Make a new label, on the selection if there is one"),
  ("Ctrl-L", "List the labels, to visit, change or remove one"),
  ("Ctrl-E", "List the edits"),
  ("> <", "Go to the next or the previous difference"),
  ("Ctrl-T", "Take the reference's letters for this difference,"),
  ("", "or for all that are marked in the selection"),
  ("Ctrl-D", "List the differences, to visit or take one"),
  ("Ctrl-Z Ctrl-Y", "Undo and redo"),
  ("Ctrl-S Ctrl-Q", "Save and quit"),
]

// Returns false for an event that the editor has no use for.
pub fn handle(edit app: App, event: Event) -> Bool {
  if event is :key(_, _) | :paste(_) { app.notice.clear() }

  if event is :key(:char('q' | 'c'), :ctrl) {
    if app.is_saved() { ui.quit() } else { app.dialog = :confirm_quit }
    return true
  }

  if app.dialog is not none { return handle_in_dialog(edit app, event) }

  match event {
    :paste(text) => app.paste(text)
    :key(:char(letter), :ctrl) => return run_command(edit app, letter)
    :key(:char('?') | :function(1), :plain) => app.dialog = :help
    :key(:char('['), :plain) => app.viewport.scroll_labels(app.editor, -1)
    :key(:char(']'), :plain) => app.viewport.scroll_labels(app.editor, 1)
    :key(:char('>'), :plain) => app.go_to_next_difference()
    :key(:char('<'), :plain) => app.go_to_previous_difference()
    :key(:char(char), :plain) => app.type_char(char)
    :key(:backspace, _) => app.editor.delete_backward()
    :key(:delete, _) => app.editor.delete_forward()
    :key(:insert | :tab, _) => app.editor.toggle_overwriting()
    :key(:enter | :escape, _) => app.editor.move_to(app.editor.cursor)
    :key(key, mods) => {
      position = destination(app, key, mods) else return false
      app.editor.move_to(position, selects: mods.has_shift)
    }
    else => return false
  }

  true
}

fn handle_in_dialog(edit app: App, event: Event) -> Bool {
  :key(:char(letter), :ctrl) = event else return false

  // A list follows the gene, but an undo could take away the label that a form is changing.
  if app.dialog is some(:labels(_) | :edits(_) | :differences(_)) and letter is 'z' | 'y' | 's' {
    return run_command(edit app, letter)
  }

  // If nothing took Ctrl-Z, it would suspend the program.
  letter == 'z'
}

fn run_command(edit app: App, letter: Char) -> Bool {
  match letter {
    'r' => app.editor.flip()
    'z' => if not app.editor.undo() { app.notice = "There's nothing to undo." }
    'y' => if not app.editor.redo() { app.notice = "There's nothing to redo." }
    // Some terminals send this for Backspace.
    'h' => app.editor.delete_backward()
    'g' => app.dialog = :go_to("")
    'e' => app.dialog = :edits(max(app.editor.revision.entries.size - 1, 0))
    'n' => {
      (start, end) = app.editor.selection()
      app.dialog = :label_form(label_form.for_selection(start, end))
    }
    'l' => app.dialog = :labels(0)
    'd' => app.list_differences()
    't' => app.take_differences()
    's' => app.save()
    else => return false
  }

  true
}

fn destination(app: App, key: Key, mods: Mods) -> Int? {
  cursor = app.editor.cursor
  width = app.viewport.letters_per_row
  row_start = cursor - cursor % width
  match key {
    :left => cursor - 1
    :right => cursor + 1
    :up => cursor - width
    :down => cursor + width
    :home => if mods.has_ctrl { 0 } else { row_start }
    // A selection ends before the cursor, so it has to go one further to take the last letter.
    :end if not mods.has_ctrl => row_start + (if mods.has_shift { width } else { width - 1 })
    :end => app.editor.length()
    :page_up => app.viewport.page_up(app.editor)
    :page_down => app.viewport.page_down(app.editor)
    else => none
  }
}
