// How a sequence differs from a reference, as changes that would correct it and as marks to show.
import ./change { Change }
import ./dna { Base }
import ./line_up { Step }
import ./patch { are_apart, corrected }
import ./piece { Piece }

pub const match_mark = '.'

pub data Comparison {
  // What's covered of the reference. It's none if the sequence is empty or too different.
  stretch: Piece? = none,
  // These are in order, and each is a change to the sequence as it is now. A difference's first
  // mark is at its start.
  differences: List<Change> = [],
  // There's one for each letter, unless the sequence is too different.
  marks: List<Char> = [],
  is_too_different: Bool = false,
}

pub fn of(letters: [Base], reference: [Base]) -> Comparison {
  require reference.size > 0

  claim are_apart(result.differences)
  claim (result.stretch is none) == (letters.is_empty() or result.is_too_different)
  claim if result.stretch is some(stretch) {
    corrected(letters, letters.size, result.differences) == stretch.read(reference)
  } else {
    result.differences.is_empty()
  }

  if letters.is_empty() { return Comparison {} }

  found = line_up.find(letters, reference) else return Comparison { is_too_different: true }
  stretch = Piece { start: found.start, end: found.end, strand: found.strand }
  wanted = stretch.read(reference)
  Comparison {
    stretch,
    differences: differences(letters, wanted, found.steps),
    marks: marks(letters, wanted, found.steps),
  }
}

// Returns the difference whose mark is under the letter at this position. That may be a `+` just
// past the letters that it would change.
pub fn Comparison.difference_at(self, position: Size) -> Change? {
  if (try @marks.get(position)) == match_mark { return none }
  @differences.last_where(change => change.start <= position)
}

// Returns the differences that have a mark under any of the letters from `start` up to `end`.
pub fn Comparison.differences_in(self, start: Size, end: Size) -> List<Change> {
  claim if are_apart(@differences) { are_apart(result) }
  claim result == @differences.filter(change => is_marked_in(change, @marks, start, end))

  @differences.filter(change => {
    (from, to) = (max(start, change.start), min(end, change.end + 1))
    from < to and @marks[from..to].any(mark => mark != match_mark)
  })
}

// A difference's marks are under its letters, or the next one, which no other difference reaches.
pub spec fn is_marked_in(change: Change, marks: [Char], start: Int, end: Int) -> Bool {
  any at, mark in marks {
    start <= at < end and change.start <= at <= change.end and mark != match_mark
  }
}

pub fn Comparison.next_difference(self, position: Size) -> Change? {
  @differences.first_where(change => change.start > position)
}

pub fn Comparison.previous_difference(self, position: Size) -> Change? {
  @differences.last_where(change => change.start < position)
}

// Returns a change for whatever lies between one matching pair and the next.
fn differences(letters: [Base], wanted: [Base], steps: [Step]) -> List<Change> {
  claim are_apart(result) and corrected(letters, letters.size, result) == wanted

  // Each has a position in `letters`, and one in `wanted`. `from` is just past the last match.
  var found = List<Change>(), from: (Size, Size) = (0, 0), at: (Size, Size) = (0, 0)
  for step in steps {
    invariant are_apart(found) and if found.last() is some(last) { last.end < from.0 }
    invariant corrected(letters, from.0, found) == wanted[..from.1]

    if step is :pair and letters[at.0] == wanted[at.1] {
      if at != from {
        found.push(Change { start: from.0, end: at.0, letters: wanted[from.1..at.1] })
      }

      from = (at.0 + 1, at.1 + 1)
    }

    if step is not :missing { at.0 += 1 }
    if step is not :extra { at.1 += 1 }
  }

  if from != (letters.size, wanted.size) {
    found.push(Change { start: from.0, end: letters.size, letters: wanted[from.1..] })
  }

  found
}

fn marks(letters: [Base], wanted: [Base], steps: [Step]) -> List<Char> {
  var made = List<Char>(), at = 0
  for index, step in steps {
    if steps.get(index - 1) is some(:missing) and step is not :missing {
      made.push('+')
    } else if step is :extra {
      made.push('-')
    } else if step is :pair {
      made.push(if letters[made.size] == wanted[at] { match_mark } else { wanted[at].letter })
    }

    if step is not :extra { at += 1 }
  }

  made
}
