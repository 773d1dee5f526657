// What taking a difference at the start of a coding region that's open there leaves of its reading.
import ./change { Change }
import ./effect { breaks_triplets, delay_of, displaces_a_letter, gained_by, size_after }
import ./label { Label }
import ./patch { Patch, growth_before, leave_alone }
import ./piece { Piece }

// Whether a change puts new letters in the place of the first piece's first ones, and touches no
// other letter of any piece.
spec fn replaces_first_letters(change: Change, pieces: [Piece]) -> Bool {
  change.letters.size > 0 and pieces.size > 0 and every i, part in pieces {
    if i > 0 {
      part.end <= change.start or change.end <= part.start
    } else if part.strand is :top {
      change.start <= part.start < change.end < part.end
    } else {
      part.start < change.start < part.end <= change.end
    }
  }
}

// The place in its triplet of a letter of a region's first piece.
spec fn place_in_triplet(at: Int, region: Label) -> Int {
  first = region.pieces.first() else return 0
  read = if first.strand is :top { at - first.start } else { first.end - 1 - at }
  (read - region.details.skipped_letters()).floor_mod(3)
}

pub proof fn taking_a_noisy_start_keeps_the_reading(region: Label, patch: Patch, change: Change) {
  require patch.is_taken, patch.changes == [change], replaces_first_letters(change, region.pieces)
  require region.is_coding(), piece.begins_open(region.pieces[0])

  spec first = region.pieces[0]
  claim if region.after(patch) returns moved {
    not breaks_triplets(region, patch) and every at in first.start..first.end {
      if leave_alone(patch.changes, at) {
        place_in_triplet(at + growth_before(patch.changes, at), moved)
          == place_in_triplet(at, region)
      }
    }
  }

  if region.after(patch) returns moved and first.after(patch) returns kept {
    spec growth = size_after(first, patch) - first.size()
    prove 0 < first.first_letters_in(change) < first.size()
    prove region.pieces == [first] + region.pieces[1..]
    prove kept is some(part)
      and moved.pieces.size > 0
      and (moved.pieces[0].start, moved.pieces[0].end, moved.pieces[0].strand)
        == (part.start, part.end, part.strand)
    find_at(region.pieces, part => not part.is_removed_by(patch), 0)
    prove region.loss_at_beginning(patch).letters == 0 - growth
    prove every part in region.pieces { part.after(patch) returns _ }
    prove every i, part in region.pieces {
      not displaces_a_letter(part, patch, gained_by(region.pieces[..i], patch) - growth)
    } by {
      stays_in_step(region.pieces, i, patch, change)
    }

    prove not breaks_triplets(region, patch)
    prove every at in first.start..first.end {
      if leave_alone(patch.changes, at) { delay_of(at, first, patch) == growth }
    }

    prove (moved.details.skipped_letters() - growth - region.details.skipped_letters()) % 3 == 0
  }
}

proof fn stays_in_step(pieces: [Piece], index: Int, patch: Patch, change: Change) {
  require patch.changes == [change], replaces_first_letters(change, pieces)
  require 0 <= index < pieces.size, every part in pieces { part.after(patch) returns _ }

  spec growth = size_after(pieces[0], patch) - pieces[0].size()
  claim not displaces_a_letter(pieces[index], patch, gained_by(pieces[..index], patch) - growth)

  if index > 0 { only_the_first_gains(pieces[..index], patch) }
}

proof fn only_the_first_gains(pieces: [Piece], patch: Patch) {
  require pieces.size > 0, every part in pieces { part.after(patch) returns _ }
  require every i in 1..pieces.size { piece.is_missed_by(pieces[i], patch.changes) }

  claim gained_by(pieces, patch) == size_after(pieces[0], patch) - pieces[0].size()

  if pieces.size > 1 { only_the_first_gains(pieces[..pieces.size - 1], patch) }
}
