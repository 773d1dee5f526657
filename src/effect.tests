import ./samples { gene_with, opsin, replacing }

fn effect_of(before: Gene, change: Edit) -> Effect {
  apply(before, change, genetic_code.standard()).effect
}

test "an edit outside the coding letters, or to a synonym, is harmless" {
  change = each(
    replacing(0, 1, ""),
    replacing(9, 9, "A"),
    replacing(9, 15, ""),
    replacing(7, 8, "C"),
    replacing(7, 8, "N"),
    replacing(22, 23, "G"),
  )
  expect effect_of(opsin(), change) == :harmless
}

test "another amino acid, a stop or a whole triplet changes the protein" {
  change = each(
    replacing(5, 6, "T"),
    replacing(15, 16, "A"),
    replacing(5, 5, "GGG"),
    replacing(6, 9, ""),
    replacing(8, 17, ""),
    replacing(20, 21, "C"),
  )
  expect effect_of(opsin(), change) == :changes_protein
}

test "only coding letters count toward a shift" {
  change = each(replacing(5, 5, "A"), replacing(5, 7, ""), replacing(8, 11, ""))
  expect effect_of(opsin(), change) == :shifts_reading
}

test "pasting over a whole coding region, with one letter fewer, shifts it" {
  whole = gene_with("ATG GCT TGG TAA", [samples.region("CDS", "a", "1..12")])
  expect effect_of(whole, replacing(0, 12, "ATG CT TGG TAA")) == :shifts_reading
}

test "removing a whole coding region changes its protein" {
  expect effect_of(opsin(), replacing(0, 25, "")) == :changes_protein
}

test "an edit to a triplet that stays unknown isn't harmless" {
  uncertain = gene_with("ANA", [samples.region("CDS", "a", "1..3")])
  expect effect_of(uncertain, replacing(0, 1, "C")) == :changes_protein
}

test "a synonym in one coding region may change another that overlaps it" {
  both = gene_with("GCT", [
    samples.region("CDS", "a", "1..3"),
    samples.region("CDS", "b", "complement(1..3)"),
  ])
  expect effect_of(both, replacing(2, 3, "C")) == :changes_protein
}

test "an edit has the same effect from the opposite strand" {
  (removed, letters) = each((0, "A"), (1, ""), (1, "C"))
  for at in 0..25 {
    change = replacing(at, at + removed, letters)
    mirrored = Edit { start: 25 - change.end, end: 25 - at, letters: dna.opposite(change.letters) }
    expect effect_of(opsin().flipped(), mirrored) == effect_of(opsin(), change)
  }
}
