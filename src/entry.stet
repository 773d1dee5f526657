// A line in the list of edits, and the words that go in it.
import ./dna { Base }
import ./effect { Effect, Fate, Outcome }
import ./gene { Gene }
import ./genetic_code { Residue }
import ./label { Label }
import ./patch { Patch }

// The summary is one line. Its positions are those that the sequence had just before the edit.
pub data Entry { effect: Effect, summary: Text }

// Longer runs are counted instead of spelled.
const max_spelled = 12

// Says what an edit did to the letters, and then to each label that's worth a remark.
pub fn summary_of(patch: Patch, before: Gene, outcome: Outcome) -> Text {
  var remarks: List<Text> = [describe_letters(patch, before.letters, outcome.after.letters)]
  for index, region in before.labels {
    match outcome.fates[index] {
      :kept => {}
      :gone(_) => {
        remarks.push("{region.details.title()} is gone")
        continue
      }
      :changed(was, now) =>
        remarks.push_unique("{region.details.name()} {describe_proteins(was, now)}")
      :shifted(was, now) =>
        remarks.push_unique("{region.details.name()} {describe_shift(was, now)}")
    }

    if region.is_coding() and patch.changes.any(change => region.has_splice_site_at(change)) {
      remarks.push_unique("at a splice site of {region.details.name()}")
    }
  }

  remarks.join("; ")
}

// Several changes are worded as one replacement, from the first of them to the last.
fn describe_letters(patch: Patch, before: [Base], after: [Base]) -> Text {
  start = patch.start()
  removed = before[start..patch.end()]
  added = after[start..patch.moved(patch.end())]
  if removed.is_empty() { return "inserted {brief_letters(added)} at {start + 1}" }
  if added.is_empty() { return "removed {brief_letters(removed)} at {start + 1}" }
  "{brief_letters(removed)} to {brief_letters(added)} at {start + 1}"
}

// Describes how two proteins differ. One amino acid for another is written as usual, as in A164S.
fn describe_proteins(before: [Residue], after: [Residue]) -> Text {
  start = shared_start(before, after)
  tail = shared_start(before[start..].reversed(), after[start..].reversed())
  lost = before[start..before.size - tail]
  gained = after[start..after.size - tail]
  if lost is [was] and gained is [now] { return "{was.letter()}{start + 1}{now.letter()}" }
  if lost.is_empty() { return "gains {brief_protein(gained)} at {start + 1}" }
  if gained.is_empty() { return "loses {brief_protein(lost)} at {start + 1}" }
  "{brief_protein(lost)} to {brief_protein(gained)} at {start + 1}"
}

fn describe_shift(before: [Residue], after: [Residue]) -> Text {
  "differs from amino acid {shared_start(before, after) + 1}"
}

fn shared_start(one: [Residue], other: [Residue]) -> Size {
  var size: Size = 0
  while size < one.size and size < other.size and one[size] == other[size] { size += 1 }
  size
}

fn brief_letters(letters: [Base]) -> Text {
  if letters.size <= max_spelled { dna.spell(letters) } else { "{letters.size} letters" }
}

fn brief_protein(protein: [Residue]) -> Text {
  if protein.size <= max_spelled {
    genetic_code.spell(protein)
  } else {
    "{protein.size} amino acids"
  }
}
