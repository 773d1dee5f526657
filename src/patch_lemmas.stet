// Facts about where a patch leaves the letters that it doesn't change.
part of patch

// Changes that all start at `floor` or later move no letter before it, and none to before it.
pub proof fn stays_on_its_side(edits: [Edit], floor: Int, at: Int) {
  require are_all_apart(edits), every change in edits { floor <= change.start }

  claim if at < floor { growth_before(edits, at) == 0 }
  claim if at >= floor and leave_alone(edits, at) { at + growth_before(edits, at) >= floor }

  if edits.size > 0 { stays_on_its_side(edits[1..], edits[0].end, at) }
}

// Two letters with no change's end between them move as one.
pub proof fn move_together(edits: [Edit], one: Int, other: Int) {
  require every change in edits { (change.end <= one) == (change.end <= other) }

  claim growth_before(edits, one) == growth_before(edits, other)

  if edits.size > 0 { move_together(edits[..edits.size - 1], one, other) }
}

proof fn corrected_size(letters: [Base], size: Int, edits: [Edit]) {
  require 0 <= size <= letters.size,
    are_all_apart(edits),
    every change in edits { change.end <= size }

  claim corrected(letters, size, edits).size == size + growth_before(edits, size)

  if edits.last() is some(last) {
    spec rest = edits[..edits.size - 1]
    corrected_size(letters, last.start, rest)
  }
}

proof fn corrected_keeps(letters: [Base], size: Int, edits: [Edit], at: Int) {
  require 0 <= at < size <= letters.size,
    are_all_apart(edits),
    every change in edits { change.end <= size }
  require leave_alone(edits, at)

  claim 0 <= at + growth_before(edits, at) < corrected(letters, size, edits).size
    and corrected(letters, size, edits)[at + growth_before(edits, at)] == letters[at]

  if edits.last() is some(last) {
    spec rest = edits[..edits.size - 1]
    if at < last.start {
      corrected_keeps(letters, last.start, rest, at)
    } else {
      corrected_size(letters, last.start, rest)
    }
  }
}

// Every letter that's left alone moves as the first of its run does. A run begins at `from`, or at
// a change's end.
pub spec fn run_start(edits: [Edit], from: Int, at: Int) -> Int {
  decreases max(at - from, 0)
  claim if from <= at and leave_alone(edits, at) {
    from <= result <= at
      and leave_alone(edits, result)
      and (result == from or any change in edits { change.end == result })
      and every change in edits { (change.end <= result) == (change.end <= at) }
  }

  if at <= from or any change in edits { change.end == at } {
    at
  } else {
    run_start(edits, from, at - 1)
  }
}
