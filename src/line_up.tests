import random
import ./samples

// The numbers of changes and of gaps.
type Score = (Int, Int)

// Takes the steps, which have to use up just these letters and this stretch.
fn score_of(steps: [Step], letters: [Base], stretch: [Base]) -> Score {
  var changes = 0, gaps = 0, mine = 0, theirs = 0
  for i, step in steps {
    if step is not :pair or letters[mine] != stretch[theirs] { changes += 1 }
    if step is not :pair and steps.get(i - 1) != step { gaps += 1 }
    if step is not :missing { mine += 1 }
    if step is not :extra { theirs += 1 }
  }

  expect mine == letters.size and theirs == stretch.size
  (changes, gaps)
}

// A slow model, which returns the best score for each end. Its table has one for each last step.
fn best_scores(letters: [Base], strand: [Base]) -> List<Score> {
  impossible: Score = (1_000_000, 0)
  var above = List.filled(strand.size + 1, [(0, 0), impossible, impossible])
  for letter in letters {
    var row = List.filled(strand.size + 1, [impossible; 3])
    for end in 0..=strand.size {
      for before in Step.all {
        (changes, gaps) = above[end][Int(before)]
        row[end][1] = min(row[end][1], (changes + 1, gaps + Int(before is not :extra)))
        if end == 0 { continue }

        diagonal = above[end - 1][Int(before)]
        row[end][0] = min(row[end][0], (diagonal.0 + Int(letter != strand[end - 1]), diagonal.1))
        left = row[end - 1][Int(before)]
        row[end][2] = min(row[end][2], (left.0 + 1, left.1 + Int(before is not :missing)))
      }
    }

    above = row
  }

  above.map(scores => least(scores))
}

fn least(scores: [Score]) -> Score { scores.min() else panic("there are no scores") }

fn check(letters: [Base], reference: [Base]) {
  top = least(best_scores(letters, reference))
  bottom = least(best_scores(letters, dna.opposite(reference)))
  answer = find(letters, reference)
  expect (answer is none) == (min(top, bottom).0 > 500)

  found = answer else return
  expect (found.strand is :top) == (top <= bottom)
  expect (found.start < found.end) == (letters.size > 0)

  // From here on, all is in the reference's direction.
  stretch = reference[found.start..found.end]
  (steps, read) = match found.strand {
    :top => (copy found.steps, copy letters)
    :bottom => (found.steps.reversed(), dna.opposite(letters))
  }

  score = score_of(steps, read, stretch)
  expect score == min(top, bottom)
  expect best_scores(read, reference)[1..].find(score) == found.end - 1

  // Sliding a gap back, past any number of pairs, makes the line-up worse.
  for start, step in steps {
    if step is :pair or steps.get(start - 1) == step { continue }

    end = start + (steps[start..].find_where(other => other != step) else steps.size - start)
    for to in reverse 0..start {
      if steps[to] is not :pair { break }

      slid = steps[..to] + steps[start..end] + steps[to..start] + steps[end..]
      expect score_of(slid, read, stretch) > score
    }
  }
}

test "every short sequence has the best line-up with every short reference" {
  (alphabet, longest) = each(("AC", 7), ("AT", 6), ("ACG", 4))
  sequences = samples.all_sequences(alphabet, longest)
  for reference in sequences[1..] {
    for letters in sequences { check(letters, reference) }
  }
}

test "any letters have the best line-up" (letters: List<Base>, first: Base, rest: List<Base>) {
  check(letters, [first] + rest)
}

test "a misread stretch has the best line-up, in a reference that may repeat itself" (seed: u64) {
  var rng = random.new(seed)
  (reference, letters) = samples.reference_and_read(edit rng)
  check(letters, reference)
}

test "of stretches that fit equally well, the first is taken" {
  found = find(dna.parse("ACCA"), dna.parse("TGGT ACCA GG ACCA"))
  expect found == LineUp { strand: :top, start: 4, end: 8, steps: [:pair, :pair, :pair, :pair] }
}

test "500 changes are lined up, and 501 aren't" {
  reference = dna.parse("C".repeat(600))
  for (start, letter) in [("", "A"), ("C".repeat(600), "C"), ("C".repeat(200), "N")] {
    expect find(dna.parse(start + letter.repeat(500)), reference) is not none
    expect find(dna.parse(start + letter.repeat(501)), reference) is none
  }
}

test "one gap of 500 letters is found, whether they're extra or missing" {
  var rng = random.new(1)
  (left, right) =
    (samples.drawn_letters(edit rng, 1500, "ACGT"), samples.drawn_letters(edit rng, 1500, "ACGT"))
  (short, long) = (left + right, left + List.filled(500, Base.n) + right)
  pairs = List.filled(1500, Step.pair)
  expect find(long, short)?.steps == pairs + List.filled(500, Step.extra) + pairs
  expect find(short, long)?.steps == pairs + List.filled(500, Step.missing) + pairs
}

test "a later copy of a repeat is taken if it saves a gap" {
  // Each copy is two changes away. The last has them in one gap, and the others in two.
  (apart, together) = ("GATTACATGGCCATGTCAGGCTA", "GATTACAGGCCAGTTTCAGGCTA")
  reference = dna.parse("{apart}NNNN".repeat(5) + together)
  found = find(dna.parse("GATTACAGGCCAGTCAGGCTA"), reference)
  expect found?.end == reference.size
}
