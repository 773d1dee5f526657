fn protein_of(letters: Str, pieces: List<Piece>, codon_start: Str = "1") -> Text {
  details = Details {
    kind: "CDS",
    qualifiers: [Qualifier { key: "codon_start", value: codon_start }],
  }

  region = Label { pieces, details: Frozen.of(details) }
  genetic_code.spell(region.protein(dna.parse(letters), genetic_code.standard()))
}

fn top(start: Size, end: Size) -> Piece { Piece { start, end } }
fn bottom(start: Size, end: Size) -> Piece { Piece { start, end, strand: :bottom } }

test "a triplet that spans pieces is read as one" {
  expect protein_of("ATG T cccc GG TAA", [top(0, 4), top(8, 13)]) == "MW*"
  expect protein_of("ATG TG cccc G TAA", [top(0, 5), top(9, 13)]) == "MW*"
  expect protein_of("T c G c G", [top(0, 1), top(2, 3), top(4, 5)]) == "W"
  expect protein_of("TTA CC gggg A CAT", [bottom(9, 13), bottom(0, 5)]) == "MW*"
}

test "a region may run round the end of a circular sequence" {
  expect protein_of("G TAA cc AT", [top(6, 8), top(0, 4)]) == "M*"
}

test "a region may start partway through a triplet" {
  expect protein_of("C ATG TGG", [top(0, 7)], "2") == "MW"
  expect protein_of("CA TGT GG", [top(0, 7)], "3") == "C"
  expect protein_of("C", [top(0, 1)], "3") == ""
}

test "a label is named by its qualifiers, or else by its kind" {
  gene = Qualifier { key: "gene", value: `"LWS"` }
  product = Qualifier { key: "product", value: `"opsin"` }
  own = Qualifier { key: "label", value: "\"the \"\"red\"\"\nopsin\"" }
  expect Details { kind: "exon" }.name() == "exon"
  expect Details { kind: "exon", qualifiers: [product] }.name() == "opsin"
  expect Details { kind: "exon", qualifiers: [product, gene] }.name() == "LWS"
  expect Details { kind: "exon", qualifiers: [gene] }.name() == "LWS"
  expect Details { kind: "exon", qualifiers: [gene, own] }.name() == `the "red" opsin`
}
