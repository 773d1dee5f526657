// Reads and writes the place in a qualifier such as `/transl_except=(pos:10..12,aa:Sec)`.
part of genbank

// A qualifier's value as the file wrote it, cut on either side of its place.
type PlacedValue { before: Str, place: Location, after: Str }

fn cut_at_place(qualifier: Qualifier) -> PlacedValue? {
  if not label.can_have_place(qualifier.key) { return none }

  value = try qualifier.value
  rest = (try value.cut_text("pos:").1).trim_start()

  // A place may have commas and parentheses of its own. So it runs to the last comma before the
  // next field's colon, or else to the last parenthesis.
  (field, next) = rest.cut(':')
  written = field.cut_last(if next is none { ')' } else { ',' }).0.trim_end()
  PlacedValue {
    before: value[..value.size - rest.size],
    place: try location.parse(written),
    after: rest[written.size..],
  }
}

// A place that can't be read, or runs past the last letter, stays mere text.
fn with_place(qualifier: Qualifier, length: Size) -> Qualifier {
  place = cut_at_place(qualifier)?.place.pieces else []
  if place.all(part => part.end <= length) { Qualifier { ..qualifier, place } } else { qualifier }
}

// A place that's where it was keeps its spelling.
fn format_value(qualifier: Qualifier) -> Text? {
  if qualifier.place.is_empty() { return qualifier.value }

  written = cut_at_place(qualifier) else panic("a place wasn't read from its qualifier")
  if qualifier.place == written.place.pieces { return qualifier.value }
  written.before + location.format(qualifier.place, written.place.is_joined) + written.after
}
