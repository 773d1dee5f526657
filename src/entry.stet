// A line in the list of edits, and the words that go in it.
import ./dna { Base }
import ./effect { Effect }
import ./genetic_code { Residue }
import ./patch { Patch }

// The summary is one line. Its positions are those that the sequence had just before the edit.
pub data Entry {
  effect: Effect,
  summary: Text,
  // What the file had under it, such as the user's own comment. A save keeps that there.
  lines_below: List<Text> = [],
}

// Longer runs are counted instead of spelled.
const max_spelled = 12

// Several changes are worded as one replacement, from the first of them to the last.
pub fn describe_edit(patch: Patch, before: [Base], after: [Base]) -> Text {
  start = patch.start()
  removed = before[start..patch.end()]
  added = after[start..patch.moved(patch.end())]
  if removed.is_empty() { return "inserted {brief_letters(added)} at {start + 1}" }
  if added.is_empty() { return "removed {brief_letters(removed)} at {start + 1}" }
  "{brief_letters(removed)} to {brief_letters(added)} at {start + 1}"
}

// Describes how two proteins differ. One amino acid for another is written as usual, as in A164S.
pub fn describe_change(before: [Residue], after: [Residue]) -> Text {
  start = shared_start(before, after)
  tail = shared_start(before[start..].reversed(), after[start..].reversed())
  lost = before[start..before.size - tail]
  gained = after[start..after.size - tail]
  if lost is [was] and gained is [now] { return "{was.letter()}{start + 1}{now.letter()}" }
  if lost.is_empty() { return "gains {brief_protein(gained)} at {start + 1}" }
  if gained.is_empty() { return "loses {brief_protein(lost)} at {start + 1}" }
  "{brief_protein(lost)} to {brief_protein(gained)} at {start + 1}"
}

pub fn describe_shift(before: [Residue], after: [Residue]) -> Text {
  "differs from amino acid {shared_start(before, after) + 1}"
}

fn shared_start(one: [Residue], other: [Residue]) -> Size {
  var size: Size = 0
  while size < one.size and size < other.size and one[size] == other[size] { size += 1 }
  size
}

fn brief_letters(letters: [Base]) -> Text {
  if letters.size <= max_spelled { dna.spell(letters) } else { "{letters.size} letters" }
}

fn brief_protein(protein: [Residue]) -> Text {
  if protein.size <= max_spelled {
    genetic_code.spell(protein)
  } else {
    "{protein.size} amino acids"
  }
}
