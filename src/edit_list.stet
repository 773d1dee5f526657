// Shows the edits, each with its effect on the protein.
import extra/term_ui as ui
import extra/tui { Color, Run, Style }
import ./effect { Effect }
import ./entry { Entry }

table color_of(kind: Effect) -> Color {
  :harmless        => :green
  :changes_protein => :yellow
  :shifts_reading  => :red
}

// This always takes the same room, so that the first edit doesn't move the rows.
pub fn show_latest(entries: [Frozen<Entry>], count: Size) {
  ui.column(height: :fixed(count), () => {
    if entries.is_empty() { show_none() }
    for index in max(entries.size - count, 0)..entries.size {
      show_entry(index, entries[index].value, wraps: false)
    }
  })
}

// Returns the position of the entry that's now selected.
pub fn show_all(entries: [Frozen<Entry>], selected: Size) -> Size {
  if entries.is_empty() { show_none() }
  ui.list(
    "edits",
    entries.size,
    selected,
    index => show_entry(index, entries[index].value, wraps: true),
  )
}

fn show_none() { ui.label("No edits yet.", style: Style { dim: true }) }

pub fn show_entry(index: Size, line: Entry, wraps: Bool) {
  runs: List<Run> = [
    Run { text: "{index + 1}  ".pad_start(5) },
    Run {
      text: line.effect.words.pad_end(17),
      style: Style { color: color_of(line.effect), bold: true },
    },
    Run { text: line.summary },
  ]
  ui.styled_text(runs, wraps: wraps)
}
