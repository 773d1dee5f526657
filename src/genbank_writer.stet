part of genbank

const line_width = 79
const letters_per_line = 60
const letters_per_group = 10

pub fn format(header: Header, saved: Revision) -> Text {
  length = " {saved.gene.letters.size}"
  var text = "LOCUS       {header.name}{length.pad_start(max(28 - header.name.size, 0))} bp{header.molecule}\n"
  write_opening(edit text, header.opening, saved.entries)
  text += "FEATURES             Location/Qualifiers\n"
  for region in saved.gene.labels { text += format_feature(region) }
  for line in header.closing { text += "{line}\n" }

  text += "ORIGIN{header.origin}\n"
  for index, row in saved.gene.letters.chunks(letters_per_line) {
    text += "{index * letters_per_line + 1}".pad_start(9)
    for group in row.chunks(letters_per_group) { text += " {dna.spell(group).lower_ascii()}" }
    text += "\n"
  }

  text + "//\n"
}

fn format_feature(region: Label) -> Text {
  var lines = wrap_location(region.place())
  for qualifier in region.details.qualifiers {
    lines += "\n/{qualifier.key}"
    if format_value(qualifier) is some(value) { lines += "={value}" }
  }

  margin = " ".repeat(detail_column)
  "     {region.details.kind} ".pad_end(detail_column) + lines.replace("\n", "\n{margin}") + "\n"
}

// Breaks a long location after its commas.
fn wrap_location(place: Str) -> Text {
  var wrapped = "", column = detail_column
  for index, item in place.split(',') {
    if index > 0 { wrapped += "," }
    if index > 0 and column + item.size + 1 > line_width {
      wrapped += "\n"
      column = detail_column
    }

    wrapped += item
    column += item.size + 1
  }

  wrapped
}
