// The questions and lists that open over the sequence.
import extra/term_ui as ui
import ./app { App, Dialog }

pub fn show(edit app: App, dialog: Dialog) {
  match dialog {
    :confirm_quit => confirm_quit(edit app)
    :confirm_overwrite => confirm_overwrite(edit app)
  }
}

// Ends a dialog with Esc, and the list of its keys.
fn footer(edit app: App) {
  if ui.is_pressed(:escape, help: "back") { app.dialog = none }
  ui.key_help()
}

// The keys that lose work aren't DNA letters, so typing on without looking can't press them.
fn confirm_quit(edit app: App) {
  ui.dialog("quit", "Your edits aren't saved", width: :fixed(60), () => {
    if ui.is_pressed(:char('s'), help: "save and quit") {
      app.save()
      if app.is_saved() { ui.quit() }
    }

    if ui.is_pressed(:char('x'), help: "quit and lose them") { ui.quit() }
    footer(edit app)
  })
}

fn confirm_overwrite(edit app: App) {
  ui.dialog("overwrite", "Something else has changed the file", () => {
    if ui.is_pressed(:char('o'), help: "overwrite its changes") { app.save(overwrites: true) }
    footer(edit app)
  })
}
