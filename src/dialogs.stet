// The questions and lists that open over the sequence.
import extra/term_ui as ui
import ./app { App, Dialog, too_different }
import ./edit_list
import ./keys
import ./label_form { LabelForm }
import ./patch { Patch }

part label_dialogs

pub fn show(edit app: App, dialog: Dialog) {
  match dialog {
    :confirm_quit => confirm_quit(edit app)
    :confirm_overwrite => confirm_overwrite(edit app)
    :labels(selected) => labels(edit app, selected)
    :label_form(form) => edit_label(edit app, form)
    :help => help(edit app)
    :go_to(typed) => go_to(edit app, typed)
    :edits(selected) => edits(edit app, selected)
    :differences(selected) => differences(edit app, selected)
  }
}

// Ends a dialog with Esc, and the list of its keys.
fn footer(edit app: App) {
  if ui.is_pressed(:escape, help: "back") { app.dialog = none }
  ui.key_help()
}

// The keys that lose work aren't DNA letters, so typing on without looking can't press them.
fn confirm_quit(edit app: App) {
  ui.dialog("quit", "Your edits aren't saved", width: :fixed(60), () => {
    if ui.is_pressed(:char('s'), help: "save and quit") {
      app.save()
      if app.is_saved() { ui.quit() }
    }

    if ui.is_pressed(:char('x'), help: "quit and lose them") { ui.quit() }
    footer(edit app)
  })
}

fn confirm_overwrite(edit app: App) {
  ui.dialog("overwrite", "Something else has changed the file", () => {
    if ui.is_pressed(:char('o'), help: "overwrite its changes") { app.save(overwrites: true) }
    footer(edit app)
  })
}

fn help(edit app: App) {
  ui.dialog("help", "Keys", width: :fixed(74), () => {
    for (key, action) in keys.help { ui.label("{key.pad_end(18)}{action}") }
    footer(edit app)
  })
}

fn go_to(edit app: App, take typed: Text) {
  ui.dialog("go to", "Go to position", width: :fixed(30), () => {
    is_entered = ui.text_input("position", edit typed)
    app.dialog = :go_to(typed)
    if is_entered { app.go_to(typed) }
    footer(edit app)
  })
}

fn edits(edit app: App, selected: Size) {
  ui.dialog("edits", "Edits", width: :percent(96), height: :percent(90), () => {
    app.dialog = :edits(edit_list.show_all(app.editor.revision.entries, selected))
    footer(edit app)
  })
}

fn differences(edit app: App, earlier_selection: Size) {
  found = app.compare() else panic("there's no reference to list differences from")
  changes = found.differences
  ui.dialog("differences", "Differences", width: :percent(96), height: :percent(90), () => {
    if changes.is_empty() {
      ui.label(if found.is_too_different { too_different } else { "There are no differences." })
      ui.spacer()
      return footer(edit app)
    }

    selected = ui.list("differences", changes.size, earlier_selection, index => {
      line = app.editor.entry_for_taking([changes[index]])
      edit_list.show_entry(index, line.value, wraps: true)
    })

    app.dialog = :differences(selected)
    if ui.is_pressed(:enter, help: "go to") {
      app.editor.move_to(changes[selected].start)
      app.dialog = none
    }

    if ui.is_pressed(:char('t'), mods: :ctrl, help: "take") {
      app.editor.take_differences([changes[selected]])
    }

    footer(edit app)
  })
}
