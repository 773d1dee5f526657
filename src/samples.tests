// Small genes that the tests of several modules share.
import ./dna
import ./gene { Gene }
import ./label { Details, Label, Qualifier }
import ./location
import ./piece { Edit }

pub fn region(kind: Str, name: Str, place: Str) -> Label {
  found = location.parse(place) else panic("the test's location is invalid")
  details = Details { kind, qualifiers: [Qualifier { key: "label", value: "\"{name}\"" }] }
  Label { pieces: found.pieces, details: Frozen.of(details) }
}

pub fn gene_with(letters: Str, labels: [Label]) -> Gene {
  var made = Gene.new(dna.parse(letters))
  for index, next in labels { made.insert_label(index, next) }
  made
}

// Codes for MAWK*, with an intron after the first letter of the W.
pub fn opsin() -> Gene {
  gene_with("CC ATG GCT T gtaaag GG AAA TAA CC", [region("CDS", "opsin", "3..9,16..23")])
}

pub fn replacing(start: Size, end: Size, letters: Str) -> Edit {
  Edit { start, end, letters: dna.parse(letters) }
}
