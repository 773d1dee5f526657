import ./samples { gene_with, opsin, patching, standard_code }

fn effect_of(before: Gene, patch: Patch) -> Effect { apply(before, patch, standard_code).effect }

test "an edit outside the coding letters, or to a synonym, is harmless" {
  change = each(
    patching(0, 1, ""),
    patching(9, 9, "A"),
    patching(9, 15, ""),
    patching(7, 8, "C"),
    patching(7, 8, "N"),
    patching(22, 23, "G"),
  )
  expect effect_of(opsin(), change) == :harmless
}

test "another amino acid, a stop or a whole triplet changes the protein" {
  change = each(
    patching(5, 6, "T"),
    patching(15, 16, "A"),
    patching(5, 5, "GGG"),
    patching(6, 9, ""),
    patching(8, 17, ""),
    patching(20, 21, "C"),
  )
  expect effect_of(opsin(), change) == :changes_protein
}

test "only coding letters count toward a shift" {
  change = each(patching(5, 5, "A"), patching(5, 7, ""), patching(8, 11, ""))
  expect effect_of(opsin(), change) == :shifts_reading
}

test "pasting over a whole coding region, with one letter fewer, shifts it" {
  whole = gene_with("ATG GCT TGG TAA", [samples.region("CDS", "a", "1..12")])
  expect effect_of(whole, patching(0, 12, "ATG CT TGG TAA")) == :shifts_reading
}

test "removing a whole coding region changes its protein" {
  expect effect_of(opsin(), patching(0, 25, "")) == :changes_protein
}

test "an edit to a triplet that stays unknown isn't harmless" {
  uncertain = gene_with("ANA", [samples.region("CDS", "a", "1..3")])
  expect effect_of(uncertain, patching(0, 1, "C")) == :changes_protein
}

test "a synonym in one coding region may change another that overlaps it" {
  both = gene_with("GCT", [
    samples.region("CDS", "a", "1..3"),
    samples.region("CDS", "b", "complement(1..3)"),
  ])
  expect effect_of(both, patching(2, 3, "C")) == :changes_protein
}

test "an edit has the same effect from the opposite strand" {
  (removed, letters) = each((0, "A"), (1, ""), (1, "C"))
  for at in 0..25 {
    change = samples.replacing(at, at + removed, letters)
    mirrored = Change {
      start: 25 - change.end,
      end: 25 - at,
      letters: dna.opposite(change.letters),
    }

    expect effect_of(opsin().flipped(), Patch([mirrored])) == effect_of(opsin(), Patch([change]))
  }
}
