import random
import ./samples

// Fills in the whole table, a cell at a time.
fn slowly_by_end(letters: [Base], reference: [Base]) -> List<Int> {
  var above = List.filled(reference.size + 1, 0)
  for done, letter in letters {
    var row: List<Int> = [done + 1]
    for at, base in reference {
      row.push(
        min(above[at] + (if base == letter { 0 } else { 1 }), min(above[at + 1], row[at]) + 1)
      )
    }

    above = row
  }

  above
}

expect by_end(dna.parse("CAT"), dna.parse("GCATNT")) == [3, 3, 2, 1, 0, 1, 2]
expect by_end(dna.parse("N"), dna.parse("AN")) == [1, 1, 0]

test "the counts are a slow model's" (letters: List<Base>, reference: List<Base>) {
  expect by_end(letters, reference) == slowly_by_end(letters, reference)
}

test "the counts carry from one word of letters to the next" {
  var rng = random.new(1)
  reference = samples.drawn_letters(edit rng, 250, each("A", "AC", "ACGT", "ACGTN"))
  for size in [63, 64, 65, 127, 128, 129, 200, 300] {
    for letters in [
      samples.drawn_letters(edit rng, size, "ACGT"),
      copy reference.last_items(size),
      samples.misread(edit rng, reference.first_items(size), 10),
    ] {
      expect by_end(letters, reference) == slowly_by_end(letters, reference)
    }
  }
}
