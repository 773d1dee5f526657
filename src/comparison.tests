import random
import ./samples { replacing }

fn compared(letters: Str, reference: Str) -> Comparison {
  of(dna.parse(letters), dna.parse(reference))
}

fn Comparison.line(self) -> Text { @marks.map(mark => "{mark}").join("") }

fn taking(letters: [Base], change: Change) -> List<Base> {
  letters[..change.start] + change.letters + letters[change.end..]
}

test "a read from the other strand has the reference's letters as its own strand would" {
  found = compared("GTAACGTTTTCCATTCCTCGNCCATGG", "TTGACCATGGCCGAGGAATGGAAACGTTAGCA")
  expect found.stretch == Piece { start: 4, end: 30, strand: :bottom }
  expect found.line() == "C........-..........G......"
  expect found.differences == [replacing(0, 1, "C"), replacing(9, 10, ""), replacing(20, 21, "G")]
}

test "changes with no match between them are one difference" {
  (letters, line, change) = each(
    ("GACCATGNNCGAGGAATG", ".......GC.........", replacing(7, 9, "GC")),
    ("GACCATGNNNCGAGGAATG", ".......-GC.........", replacing(7, 10, "GC")),
    ("GACCATNNGAGGAATG", "......+C........", replacing(6, 8, "GGCC")),
    ("CATTCCTCNNATGGTC", "........GG+.....", replacing(8, 10, "GGCC")),
    ("GACCATGGGAGGAATG", "........+.......", replacing(8, 8, "CC")),
  )
  found = compared(letters, "TTGACCATGGCCGAGGAATGGAAACGTTAGCA")
  expect found.line() == line and found.differences == [change]
}

test "an empty sequence has no differences, and neither has one that's too different" {
  expect compared("", "ACGT") == Comparison {}
  expect compared("A".repeat(501), "C".repeat(600)) == Comparison { is_too_different: true }
  expect compared("A".repeat(500), "C".repeat(600)).differences
    == [replacing(0, 500, "C".repeat(500))]
}

fn Comparison.changes(self) -> Int {
  @differences.sum(change => max(change.end - change.start, change.letters.size))
}

fn check_taking(edit rng: random.Rng, take letters: List<Base>, reference: [Base]) {
  var found = of(letters, reference)
  while found.differences.size > 0 {
    letters = taking(letters, found.differences[rng.below(found.differences.size)])
    next = of(letters, reference)
    expect next.changes() < found.changes()
    found = next
  }

  strands = [dna.spell(reference), dna.spell(dna.opposite(reference))]
  expect strands.any(strand => strand.contains(dna.spell(letters)))
}

fn check_flip(letters: [Base], reference: [Base]) {
  (was, now) = (of(letters, reference), of(dna.opposite(letters), reference))
  stretch = was.stretch else return

  // The tests of line_up show that the top strand is chosen just when it fits at least as well.
  if stretch.strand is :top and now.stretch?.strand is some(:top) { return }

  expect now.stretch == Piece { ..stretch, strand: stretch.strand.other() }
  expect now.differences == was.differences.reversed().map(change => Change {
    start: letters.size - change.end,
    end: letters.size - change.start,
    letters: dna.opposite(change.letters),
  })
}

// Works the marks out from the differences alone. A gap is at its difference's edge, on the side of
// the reference's first letter.
fn check_marks(letters: [Base], reference: [Base]) {
  found = of(letters, reference)
  is_top = found.stretch?.strand is some(:top)
  var expected = List.filled(letters.size, '.')
  var owners: List<Change?> = List.filled(letters.size, none)
  for change in found.differences {
    size = change.end - change.start
    paired = min(size, change.letters.size)
    for i in 0..size {
      (mine, theirs) = if is_top {
        (change.end - 1 - i, change.letters.size - 1 - i)
      } else {
        (change.start + i, i)
      }

      expected[mine] = if i < paired { change.letters[theirs].letter } else { '-' }
      owners[mine] = change
      expect expected[mine] != letters[mine].letter
    }

    if change.letters.size > size {
      after_gap = if is_top { change.start } else { change.end }
      expected[after_gap] = '+'
      owners[after_gap] = change
    }
  }

  expect found.marks == expected
  expect List.filled_by(letters.size + 1, at => found.difference_at(at)) == owners + [none]
  for i in 1..found.differences.size {
    expect found.differences[i - 1].end < found.differences[i].start
  }
}

test "taking the differences in any order leaves a stretch of the reference" (seed: u64) {
  var rng = random.new(seed)
  (reference, letters) = samples.reference_and_read(edit rng)
  check_taking(edit rng, letters, reference)
}

test "a flip shows the same differences from the other strand" (seed: u64) {
  var rng = random.new(seed)
  (reference, letters) = samples.reference_and_read(edit rng)
  check_flip(letters, reference)
}

test "the marks are those of the differences" (seed: u64) {
  var rng = random.new(seed)
  (reference, letters) = samples.reference_and_read(edit rng)
  check_marks(letters, reference)
}

test "all of that holds for every short sequence and reference" {
  var rng = random.new(1)
  (alphabet, longest) = each(("AC", 6), ("AT", 6), ("ACG", 4))
  sequences = samples.all_sequences(alphabet, longest)
  for reference in sequences[1..] {
    for letters in sequences {
      check_taking(edit rng, letters, reference)
      check_flip(letters, reference)
      check_marks(letters, reference)
    }
  }
}

test "a stretch has the differences whose marks are in it" (seed: u64) {
  var rng = random.new(seed)
  (reference, letters) = samples.reference_and_read(edit rng)
  found = of(letters, reference)
  start = rng.below(letters.size + 1)
  var marked = List<Change>()
  for at in start..letters.size {
    if found.difference_at(at) is some(change) { marked.push_unique(change) }
    expect found.differences_in(start, at + 1) == marked
  }

  expect found.differences_in(0, letters.size) == found.differences
}
