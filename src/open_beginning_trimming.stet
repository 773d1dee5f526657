// What trimming the start of a coding region that's open there leaves of its protein.
import ./change { Change }
import ./dna { Base }
import ./gene { Gene }
import ./genetic_code { Code }
import ./label { Label }
import ./patch { Patch }
import ./piece { Piece }

// Whether an edit removes the first `whole` pieces and the first `letters` of the next, and no
// other letter of any piece.
spec fn is_trim(change: Change, pieces: [Piece], whole: Size, letters: Size) -> Bool {
  change.letters.is_empty()
    and whole < pieces.size
    and letters < pieces[whole].size()
    and every i, part in pieces {
      if i < whole {
        change.start <= part.start and part.end <= change.end
      } else if i > whole or letters == 0 {
        part.end <= change.start or change.end <= part.start
      } else if part.strand is :top {
        change.start <= part.start and change.end == part.start + letters
      } else {
        change.start == part.end - letters and part.end <= change.end
      }
    }
}

pub proof fn trimming_keeps_the_rest_of_the_protein(
  before: Gene,
  patch: Patch,
  change: Change,
  after: Gene,
  index: Size,
  whole: Size,
  letters: Size,
  code: Code,
) {
  require patch.changes == [change], change.end <= before.letters.size
  require after == before.edited(patch)
  require index < before.labels.size, is_trim(change, before.labels[index].pieces, whole, letters)
  require before.labels[index].is_coding(), piece.begins_open(before.labels[index].pieces[0])

  spec region = before.labels[index]
  spec moved = region.after(patch)
  claim after.labels.has(moved) and piece.begins_open(moved.pieces[0]) by {
    prove moved.pieces.size > 0
  }

  // An amino acid goes only if its triplet has lost a letter.
  spec lost = label.size_before(region.pieces, whole) + letters
  spec broken = (lost - region.details.skipped_letters() + 2) / 3
  claim if region.protein(before.letters, code) returns was
      and moved.protein(after.letters, code) returns now {
    now == was[min(broken, was.size)..]
  } by {
    loses_what_is_trimmed(region, patch, change, whole, letters)
    prove region.loss_at_beginning(patch).letters == lost
    prove after.letters == before.letters[..change.start] + before.letters[change.end..]
    prove (moved.details.skipped_letters() + lost) % 3 == region.details.skipped_letters()
    keeps_the_other_pieces(region.pieces, patch, change, whole, letters)
    reads_the_rest(
      region.pieces, before.letters, change, moved.pieces, after.letters, whole, letters,
    )
    label.still_fits(region, patch, before.letters.size, after.letters.size)
    prove moved.pieces_fit(after.letters.size)
    translates_the_rest(region, before.letters, moved, after.letters, lost, code)
  }
}

proof fn loses_what_is_trimmed(
  region: Label,
  patch: Patch,
  change: Change,
  whole: Size,
  letters: Size,
) {
  require patch.changes == [change], is_trim(change, region.pieces, whole, letters)
  require region.is_coding(), piece.begins_open(region.pieces[0])

  claim if region.loss_at_beginning(patch) returns loss {
    loss.letters == label.size_before(region.pieces, whole) + letters
  }

  spec rest = region.pieces[whole..]
  find_at(region.pieces, part => not part.is_removed_by(patch), whole)
  prove rest[0].first_letters_in(change) == letters
  if region.loss_at_beginning(patch) returns loss {
    prove loss.pieces == whole
    spec own = loss.letters - label.size_before(region.pieces, whole)
    prove if letters == 0 { own == 0 }
    prove if letters > 0 { loss.letters > 0 }
    prove own <= letters
    prove own >= letters
  }
}

proof fn keeps_the_other_pieces(
  pieces: [Piece],
  patch: Patch,
  change: Change,
  whole: Size,
  letters: Size,
) {
  require patch.changes == [change], is_trim(change, pieces, whole, letters)

  claim if piece.remaining(pieces, patch) returns now {
    now.size == pieces.size - whole and every i, part in now {
      pieces[whole + i].after_change(change) is some(moved)
        and (part.start, part.end, part.strand) == (moved.start, moved.end, moved.strand)
    }
  }

  if piece.remaining(pieces, patch) returns _ {
    spec left = pieces.filter_map(part => part.after_change(change))
    prove every part in pieces { part.after(patch) == part.after_change(change) }
    prove left == pieces.filter_map(part => part.after(patch))

    spec rest = pieces[whole..]
    prove pieces == pieces[..whole] + rest
    prove pieces[..whole].filter_map(part => part.after_change(change)).size == 0
    prove left == rest.filter_map(part => part.after_change(change))
    prove left.size == rest.size and every i, part in rest { left[i] == part.after_change(change) }
  }
}

proof fn reads_the_rest(
  was: [Piece],
  before: [Base],
  change: Change,
  now: [Piece],
  after: [Base],
  whole: Size,
  letters: Size,
) {
  require is_trim(change, was, whole, letters), every part in was { part.end <= before.size }
  require change.end <= before.size, after == before[..change.start] + before[change.end..]
  require now.size == was.size - whole
  require every i, part in now {
    was[whole + i].after_change(change) is some(moved)
      and (part.start, part.end, part.strand) == (moved.start, moved.end, moved.strand)
      and part.end <= after.size
  }

  claim label.size_before(was, whole) + letters <= was.flat_map(part => part.read(before)).size
  claim now.flat_map(part => part.read(after))
    == was.flat_map(part => part.read(before))[label.size_before(was, whole) + letters..]

  label.reads_its_size(was[..whole], before)
  prove now[0].read(after) == was[whole].read(before)[letters..]
  reads_alike(now[1..], after, was[whole + 1..], before)
}

proof fn reads_alike(now: [Piece], after: [Base], was: [Piece], before: [Base]) {
  require now.size == was.size
  require every part in now { part.end <= after.size },
    every part in was { part.end <= before.size }
  require every i, part in now { part.read(after) == was[i].read(before) }

  claim now.flat_map(part => part.read(after)) == was.flat_map(part => part.read(before))

  if now.size > 0 {
    reads_alike(now[..now.size - 1], after, was[..was.size - 1], before)
  }
}

proof fn translates_the_rest(
  was: Label,
  before: [Base],
  now: Label,
  after: [Base],
  lost: Int,
  code: Code,
) {
  require was.pieces_fit(before.size), now.pieces_fit(after.size)
  require 0 <= lost <= was.pieces.flat_map(part => part.read(before)).size
  require now.pieces.flat_map(part => part.read(after))
    == was.pieces.flat_map(part => part.read(before))[lost..]
  require (now.details.skipped_letters() + lost) % 3 == was.details.skipped_letters()

  spec broken = (lost - was.details.skipped_letters() + 2) / 3
  spec protein = was.protein(before, code)
  claim now.protein(after, code) == protein[min(broken, protein.size)..]
}
