import ./piece { Piece }
import ./samples

// A label as a database would have it, with no name of its own.
fn recorded(kind: Str, pieces: List<Piece>, is_joined: Bool) -> Label {
  qualifiers: List<Qualifier> = [
    Qualifier { key: "gene", value: `"LWS"` },
    Qualifier { key: "pseudo", value: none },
    Qualifier { key: "codon_start", value: "2" },
    Qualifier { key: "note", value: "\"two\nlines\"" },
    Qualifier { key: "note", value: `"another"` },
    Qualifier { key: "translation", value: `"WLGN"` },
  ]
  Label { pieces, details: Frozen.of(Details { kind, qualifiers, is_joined }) }
}

test "a form that's applied as it opened changes nothing" (
  first: Piece,
  rest: List<Piece>,
  is_joined: Bool,
) {
  region = recorded(each("CDS", "exon", "misc_feature"), [first] + rest, is_joined)
  expect for_label(0, region).to_label() == region
}

test "renaming a label, once or again, changes only its name" (first: Piece, is_joined: Bool) {
  region = recorded(each("CDS", "exon"), [first], is_joined)
  renamed = LabelForm { ..for_label(0, region), name: "red" }.to_label()
  expect renamed == samples.noted(region, "label", `"red"`)

  again = LabelForm { ..for_label(0, renamed), name: " long wave " }.to_label()
  expect again == samples.noted(region, "label", `"long wave"`)
}

test "the box for coding changes only a label's kind" {
  (was, is_coding, now) = each(("CDS", false, "misc_feature"), ("exon", true, "CDS"))
  pieces: List<Piece> = [Piece { start: 2, end: 9 }]
  expect LabelForm { ..for_label(0, recorded(was, pieces, true)), is_coding }.to_label()
    == recorded(now, pieces, true)
}
