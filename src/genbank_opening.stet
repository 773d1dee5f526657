// The lines between LOCUS and FEATURES, which have the list of edits among them.
part of genbank

pub type OpeningLine =
  // A save writes this back as it was.
  | text(Text)
  // This holds the place of the revision's next entry.
  | entry

fn entry_prefix(kind: Effect) -> Text { "COMMENT     Edit ({kind.words}): " }

fn parse_entry(line: Str) -> Entry? {
  for kind in Effect.all {
    if line.strip_prefix(entry_prefix(kind)) is some(summary) {
      return Entry { effect: kind, summary }
    }
  }

  none
}

fn write_entry(edit text: Text, listed: Entry) {
  text += "{entry_prefix(listed.effect)}{listed.summary}\n"
}

fn Reader.read_opening(edit self, line: Str) {
  listed = parse_entry(line) else return @header.opening.push(:text(line))
  @header.opening.push(:entry)
  @entries.push(Frozen.of(listed))
}

// The entries begin with those that the file had, which undo doesn't reach.
fn write_opening(edit text: Text, opening: [OpeningLine], entries: [Frozen<Entry>]) {
  at = place_for_new_entries(opening)
  had = write_lines(edit text, opening[..at], entries)
  for added in entries[had..] { write_entry(edit text, added) }
  _ = write_lines(edit text, opening[at..], [])
}

// Returns how many of the entries these lines had a place for.
fn write_lines(edit text: Text, lines: [OpeningLine], entries: [Frozen<Entry>]) -> Size {
  var count: Size = 0
  for line in lines {
    match line {
      :text(kept) => text += "{kept}\n"
      :entry => {
        write_entry(edit text, entries[count])
        count += 1
      }
    }
  }

  count
}

// That's after the last old one and the lines that carry it on, or with no old ones, at the end.
fn place_for_new_entries(opening: [OpeningLine]) -> Size {
  last = opening.find_last_where(line => line is :entry) else return opening.size
  var at = last + 1
  while opening.get(at) is some(:text(line)) and (line.is_empty() or line[0].is_space()) { at += 1 }
  at
}
