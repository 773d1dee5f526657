import ./samples

type Position = Int where 0 <= it <= 12

fn region_at(start: Size, end: Size) -> Label {
  Label { pieces: [Piece { start, end }], details: Frozen.of(label.Details { kind: "exon" }) }
}

fn labeled(start: Size, end: Size) -> Gene {
  var made = Gene.new(dna.parse("ACGTTGCAAGTCC"))
  made.insert_label(0, region_at(start, end))
  made
}

// Says of each letter whether a label covers it.
fn marks(marked: Gene) -> List<Bool> {
  List.filled_by(marked.letters.size, at => {
    marked.labels.any(region => region.pieces.any(part => part.start <= at < part.end))
  })
}

test "a label can't reach past the sequence" { expect labeled(0, 14) fails OutsideSequence {} }

test "after a removal, each letter that's left is labeled as it was" (
  first: Position,
  last: Position,
  from: Position,
  to: Position,
) {
  before = labeled(min(first, last), max(first, last) + 1)
  change = Change { start: min(from, to), end: max(from, to) }
  var expected = marks(before)
  expected.remove_range(change.start, change.end)
  expect marks(before.edited(Patch([change]))) == expected
  expect before.edited(Patch([change])).labels.is_empty() == not expected.has(true)
}

test "a new letter is labeled if both its neighbors are" (
  first: Position,
  last: Position,
  at: Position,
) {
  before = labeled(min(first, last), max(first, last) + 1)
  var expected = marks(before)
  expected.insert(at, at > 0 and expected[at - 1] and expected[at])
  expect marks(before.edited(samples.patching(at, at, "A"))) == expected
}

test "a flip moves a label to the other strand and the other end" {
  turned = labeled(0, 4).flipped()
  expect dna.spell(turned.letters) == "GGACTTGCAACGT"
  expect turned.labels[0].pieces == [Piece { start: 9, end: 13, strand: :bottom }]
}

fn place_in(placed: Gene) -> Text { placed.labels[0].place() }

test "an open end stays with its letter through a flip and through edits" {
  open = samples.gene_with("A".repeat(30), [samples.region("5'UTR", "leader", "<1..12")])
  expect place_in(open.flipped()) == "complement(19..>30)"
  expect place_in(open.edited(samples.patching(0, 0, "CC"))) == "<3..14"
  expect place_in(open.flipped().edited(samples.patching(20, 25, ""))) == "complement(19..>25)"
}

test "a removal leaves a label open at just the ends where it was, on either strand" {
  (place, without_first, without_last) = each(
    ("join(<3..5,11..>15)", "<6..>10", "<3..>5"),
    ("join(<3..5,11..15)", "<6..10", "<3..5"),
    ("join(3..5,11..>15)", "6..>10", "3..>5"),
    ("join(3..5,11..15)", "6..10", "3..5"),
    ("join(3..>5,<11..15)", "<6..10", "3..>5"),
    ("complement(join(<3..5,11..15))", "complement(<6..10)", "complement(<3..5)"),
    ("complement(join(3..5,11..>15))", "complement(6..>10)", "complement(3..>5)"),
    ("join(<3..5,complement(11..15))", "complement(6..>10)", "<3..5"),
    ("join(<11..15,3..5)", "<6..10", "<3..5"),
  )
  open = samples.gene_with("A".repeat(20), [samples.region(each("CDS", "mRNA"), "read", place)])
  expect place_in(open.edited(samples.patching(0, 5, ""))) == without_first
  expect place_in(open.edited(samples.patching(10, 20, ""))) == without_last
}

test "a replacement that takes away an open piece opens no other" {
  open = samples.gene_with("A".repeat(20), [samples.region("mRNA", "read", "<3..5,11..>15")])
  expect place_in(open.edited(samples.patching(8, 20, "C"))) == "<3..5"
}

test "a removal leaves a label open, whatever is put in elsewhere in the same edit" {
  open = samples.gene_with("A".repeat(20), [samples.region("mRNA", "read", "<3..5,11..>15")])
  expect place_in(open.edited(Patch([samples.replacing(0, 5, ""), samples.replacing(7, 7, "C")])))
    == "<7..>11"
  expect place_in(open.edited(Patch([samples.replacing(0, 1, ""), samples.replacing(8, 20, "C")])))
    == "<2..4"
}
