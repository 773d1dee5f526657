// Whether an edit, or a change of label, puts a coding region's triplets out of step.
part of effect

pub spec fn size_after(part: Piece, patch: Patch) -> Int {
  if part.after(patch) is some(moved) { moved.end - moved.start } else { 0 }
}

// How many more of a piece's letters are read before this one, which the edit leaves alone.
pub spec fn delay_of(at: Int, part: Piece, patch: Patch) -> Int {
  moved = part.after(patch) else return 0
  now = at + growth_before(patch.changes, at)
  if part.strand is :top {
    (now - moved.start) - (at - part.start)
  } else {
    (moved.end - now) - (part.end - at)
  }
}

// New letters are judged by where they end, since they may be the old ones with one more or one
// fewer somewhere among them.
spec fn ends_elsewhere(change: Change, part: Piece, patch: Patch, gained: Int) -> Bool {
  moved = part.after(patch) else return false
  new_end = change.end + growth_before(patch.changes, change.end)
  (from, to) = (max(moved.start, new_end - change.letters.size), min(moved.end, new_end))
  (read_now, read_before) = if part.strand is :top {
    (to - moved.start, min(part.end, change.end) - part.start)
  } else {
    (moved.end - from, part.end - max(part.start, change.start))
  }

  from < to and (gained + read_now - read_before) % 3 != 0
}

// Whether a letter gets another place in its triplet, when the pieces before its own have gained
// this many letters.
pub spec fn displaces_a_letter(part: Piece, patch: Patch, gained: Int) -> Bool {
  (any at in part.start..part.end {
    leave_alone(patch.changes, at) and (gained + delay_of(at, part, patch)) % 3 != 0
  }) or any change in patch.changes { ends_elsewhere(change, part, patch, gained) }
}

pub spec fn gained_by(pieces: [Piece], patch: Patch) -> Int {
  pieces.sum(part => size_after(part, patch) - (part.end - part.start))
}

// What an open beginning loses doesn't count, since /codon_start makes up for it.
pub spec fn breaks_triplets(region: Label, patch: Patch) -> Bool {
  loss = region.loss_at_beginning(patch)
  any i, part in region.pieces {
    i >= loss.pieces
      and displaces_a_letter(part, patch, loss.letters + gained_by(region.pieces[..i], patch))
  }
}

fn is_shifted_by(region: Label, patch: Patch) -> Bool {
  claim result == breaks_triplets(region, patch)

  loss = region.loss_at_beginning(patch)
  var gained = loss.letters
  for done, part in region.pieces {
    invariant gained == loss.letters + gained_by(region.pieces[..done], patch)

    if done >= loss.pieces and shifts_piece(part, patch, gained) { return true }
    gained += (part.after(patch)?.size() else 0) - part.size()
  }

  false
}

// The letters between one change and the next move as one, so only the first of them is tried.
fn shifts_piece(part: Piece, patch: Patch, gained: Int) -> Bool {
  claim result == displaces_a_letter(part, patch, gained)

  moved = part.after(patch) else return false
  prove every at in part.start..part.end {
    if leave_alone(patch.changes, at) {
      delay_of(at, part, patch) == delay_of(run_start(patch.changes, part.start, at), part, patch)
    }
  } by {
    move_together(patch.changes, run_start(patch.changes, part.start, at), at)
  }

  is_displaced(part.start, part, moved, patch, gained) or patch.changes.any(change => {
    is_displaced(change.end, part, moved, patch, gained)
      or ends_out_of_step(change, part, moved, patch, gained)
  })
}

// Whether the piece has a letter here that's left alone, and gets another place in its triplet.
fn is_displaced(at: Size, part: Piece, moved: Piece, patch: Patch, gained: Int) -> Bool {
  part.start <= at < part.end
    and not patch.changes.any(change => change.start <= at < change.end)
    and (gained + read_up_to(patch.moved(at), moved) - read_up_to(at, part)) % 3 != 0
}

fn ends_out_of_step(change: Change, part: Piece, moved: Piece, patch: Patch, gained: Int) -> Bool {
  end = patch.moved(change.end)
  start = end - change.letters.size
  (now, was) = if part.strand is :top { (end, change.end) } else { (start, change.start) }
  max(start, moved.start) < min(end, moved.end)
    and (gained + read_up_to(now, moved) - read_up_to(was, part)) % 3 != 0
}

// Counts the letters that a piece reads before it comes to the point just left of this position.
fn read_up_to(point: Int, part: Piece) -> Int {
  if part.strand is :top {
    min(point, part.end) - part.start
  } else {
    part.end - max(point, part.start)
  }
}

// Whether some letter that both regions read from one strand has another place in its triplet.
// Sizes can't tell, since moving a region's last edge shifts nothing, and sliding all of it does.
fn is_out_of_step(one: Label, other: Label) -> Bool {
  (ones, others) = (one.pieces_with_offsets(), other.pieces_with_offsets())

  // The answer is the same for every letter from one edge of a piece up to the next edge.
  (one.pieces + other.pieces).any(part => [part.start, part.end].any(at => {
    (had, has) = (places_of(at, part.strand, ones), places_of(at, part.strand, others))
    not (had.is_empty() or has.is_empty() or has.has_any(had))
  }))
}

// Where pieces overlap, a letter has a place in more than one triplet.
fn places_of(at: Size, strand: Strand, pieces: [(Piece, Int)]) -> Set<Int> {
  var places = Set<Int>()
  for (part, offset) in pieces {
    if part.strand == strand and part.start <= at < part.end {
      places.add((offset + part.letters_before(at)).floor_mod(3))
    }
  }

  places
}
