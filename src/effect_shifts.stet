// Whether an edit, or a change of label, puts a coding region's triplets out of step.
part of effect

spec fn size_after(part: Piece, change: Edit) -> Int {
  if part.after(change) is some(moved) { moved.end - moved.start } else { 0 }
}

// How many more of a piece's letters are read before this one, which the edit leaves alone.
spec fn delay_of(at: Int, part: Piece, change: Edit) -> Int {
  moved = part.after(change) else return 0
  now = if at < change.start { at } else { at - change.end + change.start + change.letters.size }
  if part.strand is :top {
    (now - moved.start) - (at - part.start)
  } else {
    (moved.end - now) - (part.end - at)
  }
}

// Whether a letter gets another place in its triplet, when the pieces before its own have gained
// this many letters. New letters are judged by where they end, since they may be the old ones with
// one more or one fewer somewhere among them.
spec fn displaces_a_letter(part: Piece, change: Edit, gained: Int) -> Bool {
  (any at in part.start..part.end {
    (at < change.start or at >= change.end) and (gained + delay_of(at, part, change)) % 3 != 0
  })
    or (part.after(change) is some(moved)
      and max(moved.start, change.start) < min(moved.end, change.start + change.letters.size)
      and (gained + (moved.end - moved.start) - (part.end - part.start)) % 3 != 0)
}

spec fn gained_by(pieces: [Piece], change: Edit) -> Int {
  pieces.sum(part => size_after(part, change) - (part.end - part.start))
}

// Letters that are trimmed from an open beginning don't count, since /codon_start makes up for
// them.
spec fn breaks_triplets(region: Label, change: Edit) -> Bool {
  any i, part in region.pieces {
    displaces_a_letter(
      part,
      change,
      region.trimmed_letters(change) + gained_by(region.pieces[..i], change),
    )
  }
}

fn is_shifted_by(region: Label, change: Edit) -> Bool {
  claim result == breaks_triplets(region, change)

  var gained: Int = region.trimmed_letters(change)
  for done, part in region.pieces {
    invariant gained == region.trimmed_letters(change) + gained_by(region.pieces[..done], change)

    if shifts_piece(part, change, gained) { return true }
    gained += growth_of(part, change)
  }

  false
}

fn growth_of(part: Piece, change: Edit) -> Int { (part.after(change)?.size() else 0) - part.size() }

// The piece's own growth moves only the letters that its strand reads after the edit.
fn shifts_piece(part: Piece, change: Edit, gained: Int) -> Bool {
  claim result == displaces_a_letter(part, change, gained)

  later = gained + growth_of(part, change)
  removed = max(min(part.end, change.end) - max(part.start, change.start), 0)
  has_new_letters = growth_of(part, change) + removed > 0
  if has_new_letters and later % 3 != 0 { return true }

  (left, right) = if part.strand is :top { (gained, later) } else { (later, gained) }
  (part.start < change.start and left % 3 != 0) or (change.end < part.end and right % 3 != 0)
}

// Whether some letter that both regions read from one strand has another place in its triplet.
// Sizes can't tell, since moving a region's last edge shifts nothing, and sliding all of it does.
fn is_out_of_step(one: Label, other: Label) -> Bool {
  (ones, others) = (one.pieces_with_offsets(), other.pieces_with_offsets())

  // The answer is the same for every letter from one edge of a piece up to the next edge.
  (one.pieces + other.pieces).any(part => [part.start, part.end].any(at => {
    (had, has) = (places_of(at, part.strand, ones), places_of(at, part.strand, others))
    not (had.is_empty() or has.is_empty() or has.has_any(had))
  }))
}

// Where pieces overlap, a letter has a place in more than one triplet.
fn places_of(at: Size, strand: Strand, pieces: [(Piece, Int)]) -> Set<Int> {
  var places = Set<Int>()
  for (part, offset) in pieces {
    if part.strand == strand and part.start <= at < part.end {
      places.add((offset + part.letters_before(at)).floor_mod(3))
    }
  }

  places
}
