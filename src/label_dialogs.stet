part of dialogs

fn labels(edit app: App, earlier_selection: Size) {
  revision = copy app.editor.revision
  regions = revision.gene.labels
  ui.dialog("labels", "Labels", width: :percent(96), height: :percent(90), () => {
    if regions.is_empty() {
      ui.label("There are no labels. Go back, and press Ctrl-N to make one.")
      ui.spacer()
      return footer(edit app)
    }

    selected = ui.list("labels", regions.size, earlier_selection, index => {
      ui.label("{regions[index].details.title().pad_end(24)} {regions[index].place()}")
    })

    app.dialog = :labels(selected)
    if ui.is_pressed(:enter, help: "go to") {
      app.editor.move_to(regions[selected].start())
      app.dialog = none
    }

    if ui.is_pressed(:char('e'), help: "edit") {
      app.dialog = :label_form(label_form.for_label(selected, regions[selected]))
    }

    if ui.is_pressed(:delete, help: "remove") { app.editor.remove_label(selected) }
    footer(edit app)
  })
}

fn edit_label(edit app: App, take form: LabelForm) {
  title = if form.index is none { "New label" } else { "Label" }
  ui.dialog("label", title, width: :fixed(70), () => {
    has_entered_name = field("Name", edit form.name, "")
    has_entered_place = field("Place", edit form.place, "10..40,70..90 or complement(10..90)")
    ui.checkbox("coding", "Codes for a protein", edit form.is_coding)
    app.dialog = :label_form(form)
    if ui.is_pressed(:enter) or has_entered_name or has_entered_place { app.submit(form) }

    ui.label(
      "Tab goes to the next field, Space ticks the box, Enter applies.",
      style: ui.theme().muted,
    )
    footer(edit app)
  })
}

// Returns true at Enter.
fn field(title: Str, edit value: Text, placeholder: Str) -> Bool {
  var is_entered = false
  ui.row(() => {
    ui.label(title, width: :fixed(7))
    is_entered = ui.text_input(title, edit value, placeholder)
  })

  is_entered
}
