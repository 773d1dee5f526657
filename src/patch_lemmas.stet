// Facts about where a patch leaves the letters that it doesn't change.
part of patch

// Changes that all start at `floor` or later move no letter before it, and none to before it.
pub proof fn stays_on_its_side(changes: [Change], floor: Int, at: Int) {
  require are_all_apart(changes), every change in changes { floor <= change.start }

  claim if at < floor { growth_before(changes, at) == 0 }
  claim if at >= floor and leave_alone(changes, at) { at + growth_before(changes, at) >= floor }

  if changes.size > 0 { stays_on_its_side(changes[1..], changes[0].end, at) }
}

// Two letters with no change's end between them move as one.
pub proof fn move_together(changes: [Change], one: Int, other: Int) {
  require every change in changes { (change.end <= one) == (change.end <= other) }

  claim growth_before(changes, one) == growth_before(changes, other)

  if changes.size > 0 { move_together(changes[..changes.size - 1], one, other) }
}

proof fn corrected_size(letters: [Base], size: Int, changes: [Change]) {
  require 0 <= size <= letters.size,
    are_all_apart(changes),
    every change in changes { change.end <= size }

  claim corrected(letters, size, changes).size == size + growth_before(changes, size)

  if changes.last() is some(last) {
    spec rest = changes[..changes.size - 1]
    corrected_size(letters, last.start, rest)
  }
}

proof fn corrected_keeps(letters: [Base], size: Int, changes: [Change], at: Int) {
  require 0 <= at < size <= letters.size,
    are_all_apart(changes),
    every change in changes { change.end <= size }
  require leave_alone(changes, at)

  claim 0 <= at + growth_before(changes, at) < corrected(letters, size, changes).size
    and corrected(letters, size, changes)[at + growth_before(changes, at)] == letters[at]

  if changes.last() is some(last) {
    spec rest = changes[..changes.size - 1]
    if at < last.start {
      corrected_keeps(letters, last.start, rest, at)
    } else {
      corrected_size(letters, last.start, rest)
    }
  }
}

// Every letter that's left alone moves as the first of its run does. A run begins at `from`, or at
// a change's end.
pub spec fn run_start(changes: [Change], from: Int, at: Int) -> Int {
  decreases max(at - from, 0)
  claim if from <= at and leave_alone(changes, at) {
    from <= result <= at
      and leave_alone(changes, result)
      and (result == from or any change in changes { change.end == result })
      and every change in changes { (change.end <= result) == (change.end <= at) }
  }

  if at <= from or any change in changes { change.end == at } {
    at
  } else {
    run_start(changes, from, at - 1)
  }
}
