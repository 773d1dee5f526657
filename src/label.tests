fn protein_of(letters: Str, pieces: List<Piece>, codon_start: Str = "1") -> Text {
  details = Details {
    kind: "CDS",
    qualifiers: [Qualifier { key: "codon_start", value: codon_start }],
  }

  region = Label { pieces, details: Frozen.of(details) }
  genetic_code.spell(region.protein(dna.parse(letters), genetic_code.standard()))
}

fn top(start: Size, end: Size) -> Piece { Piece { start, end } }
fn bottom(start: Size, end: Size) -> Piece { Piece { start, end, strand: :bottom } }

test "a triplet that spans pieces is read as one" {
  expect protein_of("ATG T cccc GG TAA", [top(0, 4), top(8, 13)]) == "MW*"
  expect protein_of("ATG TG cccc G TAA", [top(0, 5), top(9, 13)]) == "MW*"
  expect protein_of("T c G c G", [top(0, 1), top(2, 3), top(4, 5)]) == "W"
  expect protein_of("TTA CC gggg A CAT", [bottom(9, 13), bottom(0, 5)]) == "MW*"
}

test "a region may run round the end of a circular sequence" {
  expect protein_of("G TAA cc AT", [top(6, 8), top(0, 4)]) == "M*"
}

test "a region may start partway through a triplet" {
  expect protein_of("C ATG TGG", [top(0, 7)], "2") == "MW"
  expect protein_of("CA TGT GG", [top(0, 7)], "3") == "C"
  expect protein_of("C", [top(0, 1)], "3") == ""
}

test "a label is named by its qualifiers, or else by its kind" {
  gene = Qualifier { key: "gene", value: `"LWS"` }
  product = Qualifier { key: "product", value: `"opsin"` }
  own = Qualifier { key: "label", value: "\"the \"\"red\"\"\nopsin\"" }
  expect Details { kind: "exon" }.name() == "exon"
  expect Details { kind: "exon", qualifiers: [product] }.name() == "opsin"
  expect Details { kind: "exon", qualifiers: [product, gene] }.name() == "LWS"
  expect Details { kind: "exon", qualifiers: [gene] }.name() == "LWS"
  expect Details { kind: "exon", qualifiers: [gene, own] }.name() == `the "red" opsin`
}

test "a region that skips no letter has no splice site, however it's cut into pieces" {
  // Twelve letters of a circular twenty, cut in two where they pass its end or anywhere else.
  cut = each(3..12)
  pieces: List<Piece> = if each(true, false) {
    [top(20 - cut, 20), top(0, 12 - cut)]
  } else {
    [top(4, 4 + cut), top(4 + cut - each(0..=2), 16)]
  }

  region = Label { pieces, details: Frozen.of(Details { kind: "CDS" }) }
  for at in 0..20 {
    change = Change { start: at, end: at + 1 }
    expect not region.has_splice_site_at(change)
    expect not region.flipped(20).has_splice_site_at(change)
  }
}

test "an intron of any size has its splice sites among its own letters, on either strand" {
  (end, is_flipped) = (each(6..12), each(false, true))
  region = Label { pieces: [top(2, 5), top(end, 15)], details: Frozen.of(Details { kind: "CDS" }) }
  for at in 0..20 {
    (shown, start) = if is_flipped { (region.flipped(20), 19 - at) } else { (region, at) }
    expect shown.has_splice_site_at(Change { start, end: start + 1 })
      == (5 <= at < end and not 7 <= at < end - 2)
  }
}
