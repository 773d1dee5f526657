// What the user calls one edit to the letters: a change in each of one or more places. It can't
// have that name here, since `edit` is a keyword.
import ./change { Change }
import ./dna { Base }

part patch_lemmas

// Each change has the positions from before any of them is made.
pub type Patch {
  pub readonly changes: List<Change>,
  // Whether the changes are differences that are taken from the reference.
  pub readonly is_taken: Bool = false,
}
  claim @changes.size > 0 and are_all_apart(@changes)

// Whether the changes are in order, with a letter between each and the next.
pub spec fn are_apart(changes: [Change]) -> Bool {
  every i in 1..changes.size { changes[i - 1].end < changes[i].start }
}

// The same of any two, which is the form that proofs need.
pub spec fn are_all_apart(changes: [Change]) -> Bool {
  every i, change in changes {
    every j in 0..i { changes[j].end < change.start }
  }
}

// The first `size` letters, with all of these changes made.
pub spec fn corrected(letters: [Base], size: Int, changes: [Change]) -> [Base] {
  if not 0 <= size <= letters.size { return [] }
  last = changes.last() else return letters[..size]
  if last.end > size { return [] }
  corrected(letters, last.start, changes[..changes.size - 1])
    + last.letters
    + letters[last.end..size]
}

pub spec fn leave_alone(changes: [Change], at: Int) -> Bool {
  every change in changes { at < change.start or change.end <= at }
}

// How many more letters come before the one at this position, once the changes are made.
pub spec fn growth_before(changes: [Change], at: Int) -> Int {
  changes.sum(change => {
    if change.end <= at { change.letters.size - (change.end - change.start) } else { 0 }
  })
}

pub fn Patch.new(take changes: List<Change>) -> Patch {
  require changes.size > 0
  proved require are_apart(changes)

  claim result.changes == old changes and not result.is_taken

  Patch { changes }
}

pub fn Patch.taken(take differences: List<Change>) -> Patch {
  proved require are_apart(differences)

  Patch { ..Patch(differences), is_taken: true }
}

pub fn Patch.start(self) -> Size { @changes[0].start }

pub fn Patch.end(self) -> Size { @changes[@changes.size - 1].end }

// Returns where the letter at this position goes, if it's left alone. For a change's end, that's
// just after its new letters.
pub fn Patch.moved(self, at: Size) -> Int {
  claim result == at + growth_before(@changes, at)

  at + @changes.sum(change => if change.end <= at { change.growth() } else { 0 })
}

pub fn Patch.applied_to(self, letters: [Base]) -> List<Base> {
  require @end() <= letters.size

  claim result == corrected(letters, letters.size, @changes)
  claim result.size == letters.size + growth_before(@changes, letters.size)

  claim if @changes is [only] {
    result == letters[..only.start] + only.letters + letters[only.end..]
  }

  // No other letter is changed or lost.
  claim every at in 0..letters.size {
    if leave_alone(@changes, at) { result.get(at + growth_before(@changes, at)) == letters[at] }
  } by {
    if leave_alone(@changes, at) { corrected_keeps(letters, letters.size, @changes, at) }
  }

  var made = List<Base>(), from: Size = 0
  made.reserve(@moved(letters.size))
  for change in @changes {
    made.extend(letters[from..change.start])
    made.extend(change.letters)
    from = change.end
  }

  made.extend(letters[from..])
  made
}
