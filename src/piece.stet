// One unbroken stretch of a label, and where it goes when the sequence changes.
import ./change { Change }
import ./dna { Base }
import ./patch { Patch, growth_before, leave_alone, move_together, stays_on_its_side }

pub type Strand = top | bottom

pub fn Strand.other(self) -> Strand {
  if self is :top { :bottom } else { :top }
}

// Covers the positions from `start` up to, but not including, `end`, counted from 0 along the top
// strand. An open side is one where the real feature goes on beyond what's known.
pub data Piece {
  start: Size,
  end: Size,
  strand: Strand = :top,
  is_open_left: Bool = false,
  is_open_right: Bool = false,
} where start < end

pub fn Piece.size(self) -> Size { @end - @start }

// Counts the piece's letters that its strand reads before the one at this position.
pub fn Piece.letters_before(self, position: Size) -> Size {
  require @start <= position < @end

  if @strand is :top { position - @start } else { @end - 1 - position }
}

// Returns the piece's letters as its own strand reads them.
pub fn Piece.read(self, sequence: [Base]) -> List<Base> {
  require @end <= sequence.size

  claim result.size == @end - @start
  claim every i in 0..result.size {
    result[i]
      == if @strand is :top { sequence[@start + i] } else { dna.complement(sequence[@end - 1 - i]) }
  }

  match @strand {
    :top => copy sequence[@start..@end]
    :bottom => dna.opposite(sequence[@start..@end])
  }
}

pub spec fn begins_open(part: Piece) -> Bool {
  if part.strand is :top { part.is_open_left } else { part.is_open_right }
}

pub spec fn ends_open(part: Piece) -> Bool {
  if part.strand is :top { part.is_open_right } else { part.is_open_left }
}

// Whether the first letter that the piece reads is marked as open.
pub fn Piece.has_open_beginning(self) -> Bool {
  match @strand {
    :top => @is_open_left
    :bottom => @is_open_right
  }
}

fn Piece.has_open_end(self) -> Bool {
  match @strand {
    :top => @is_open_right
    :bottom => @is_open_left
  }
}

fn Piece.with_open_beginning(self) -> Piece {
  claim begins_open(result) and ends_open(result) == ends_open(self)
  claim result.start == @start and result.end == @end and result.strand == @strand

  match @strand {
    :top => Piece { ..self, is_open_left: true }
    :bottom => Piece { ..self, is_open_right: true }
  }
}

fn Piece.with_open_end(self) -> Piece {
  match @strand {
    :top => Piece { ..self, is_open_right: true }
    :bottom => Piece { ..self, is_open_left: true }
  }
}

// Counts the letters that the piece reads before the first one that a change leaves alone.
pub fn Piece.first_letters_in(self, change: Change) -> Size {
  claim result <= @size()
  claim every at in @start..@end {
    if @letters_before(at) <= result {
      (change.start <= at < change.end) == (@letters_before(at) < result)
    }
  }

  (start, end) = (max(@start, change.start), min(@end, change.end))
  has_first = start < end and if @strand is :top { start == @start } else { end == @end }
  if has_first { end - start } else { 0 }
}

// How many letters the piece gains by a change to its first ones. It's 0 for any other change.
pub fn Piece.growth_at_beginning(self, change: Change) -> Int {
  if @first_letters_in(change) == 0 { 0 } else { (@after_change(change)?.size() else 0) - @size() }
}

pub spec fn removes(patch: Patch, at: Int) -> Bool {
  any change in patch.changes {
    change.letters.is_empty() and change.start <= at < change.end
  }
}

// Whether all of the piece goes, with nothing put in its place.
pub fn Piece.is_removed_by(self, patch: Patch) -> Bool {
  claim result == every at in @start..@end { removes(patch, at) } by {
    prove every change in patch.changes { not removes(patch, change.end) }
  }

  patch.changes.any(change => {
    change.letters.is_empty() and change.start <= @start and @end <= change.end
  })
}

// Returns where the piece is once a sequence of `length` letters has been flipped.
pub fn Piece.flipped(self, length: Size) -> Piece {
  require @end <= length

  claim result.start == length - @end and result.end == length - @start
  claim result.strand != @strand

  // A feature whose beginning or ending wasn't known is still open there, and nowhere else.
  claim begins_open(result) == begins_open(self) and ends_open(result) == ends_open(self)

  Piece {
    start: length - @end,
    end: length - @start,
    strand: @strand.other(),
    is_open_left: @is_open_right,
    is_open_right: @is_open_left,
  }
}

// Returns where the piece is after a change, or none if nothing is left of it. Where a replacement
// crosses the piece's edge, the new letters take the old ones' places from the left.
pub fn Piece.after_change(self, change: Change) -> Piece? {
  spec growth = change.letters.size - (change.end - change.start)
  claim if result is some(moved) {
    moved.strand == @strand
      and moved.is_open_left == @is_open_left
      and moved.is_open_right == @is_open_right
  }

  // A letter that the change leaves alone is in the piece if it was before, and only then.
  claim every at in 0..change.start { covers(result, at) == covers(self, at) }
  claim every at: Size {
    if at >= change.end { covers(result, at + growth) == covers(self, at) }
  }

  // An inserted letter joins the piece only between two of its letters. Any other new letter
  // takes an old one's place from the left, and those that are left over go with the last.
  claim every i in 0..change.letters.size {
    covers(result, change.start + i)
      == if change.start == change.end {
        @start < change.start < @end
      } else {
        covers(self, min(change.start + i, change.end - 1))
      }
  }

  if @end <= change.start { return self }

  start = moved_edge(@start, change)
  end = moved_edge(@end, change)
  if start < end { Piece { ..self, start, end } } else { none }
}

// Each change moves the piece as it would alone. The last goes first, which leaves the others'
// positions true.
pub fn Piece.after(self, patch: Patch) -> Piece? {
  claim if patch.changes is [only] { result == @after_change(only) }
  claim if result is some(moved) {
    moved.strand == @strand
      and moved.is_open_left == @is_open_left
      and moved.is_open_right == @is_open_right
  }

  // A letter that's left alone, even between two changes, is in the piece just if it was before.
  claim every at: Size {
    if leave_alone(patch.changes, at) {
      covers(result, at + growth_before(patch.changes, at)) == covers(self, at)
    }
  }

  claim if is_missed_by(self, patch.changes) {
    is_slid(self, result, growth_before(patch.changes, @start))
  }

  spec reach = max(@end, patch.end())
  claim every length: Size {
    if length >= reach and result is some(moved) {
      moved.end <= length + growth_before(patch.changes, length)
    }
  }

  // There's a letter between any two changes, so no piece is lost to more than one.
  claim if result is none and patch.changes.all(change => change.letters.is_empty()) {
    @is_removed_by(patch)
  } by {
    prove not leave_alone(patch.changes, @start)
    prove every change in patch.changes { leave_alone(patch.changes, change.end) }
  }

  var moved = self
  for index, change in reverse patch.changes {
    invariant every at: Size {
      if leave_alone(patch.changes[index..], at) {
        covers(moved, at + growth_before(patch.changes[index..], at)) == covers(self, at)
      }
    }

    invariant if is_missed_by(self, patch.changes) {
      is_slid(self, moved, growth_before(patch.changes[index..], @start))
    }

    invariant moved.end <= reach + growth_before(patch.changes[index..], reach)

    spec later = patch.changes[index + 1..]
    prove patch.changes[index..] == [change] + later
    prove every at: Size {
      (if at < change.end { growth_before(later, at) == 0 })
        and if at >= change.end and leave_alone(later, at) {
          at + growth_before(later, at) >= change.end
        }
    } by {
      stays_on_its_side(later, change.end, at)
    }

    moved = try moved.after_change(change)
  }

  moved
}

// A change that ends at a piece's edge misses it.
pub spec fn is_missed_by(part: Piece, changes: [Change]) -> Bool {
  every change in changes { part.end <= change.start or change.end <= part.start }
}

pub spec fn is_slid(was: Piece, now: Piece?, distance: Int) -> Bool {
  now is some(moved) and moved.start == was.start + distance and moved.end == was.end + distance
}

// Returns what an edit leaves of a place, whose pieces are in reading order. After a removal it's
// still open at whichever ends it was, or a partial gene would pass for a whole one.
pub fn remaining(pieces: [Piece], patch: Patch) -> List<Piece> {
  spec left = pieces.filter_map(part => part.after(patch))
  claim result.size == left.size
  claim every i, part in left {
    result[i].start == part.start and result[i].end == part.end and result[i].strand == part.strand
  }

  claim every i, part in left {
    begins_open(result[i])
        == (begins_open(part)
          or (i == 0 and begins_open(pieces[0]) and pieces[0].is_removed_by(patch)))
      and ends_open(result[i])
        == (ends_open(part)
          or (i == left.size - 1
            and ends_open(pieces[pieces.size - 1])
            and pieces[pieces.size - 1].is_removed_by(patch)))
  }

  claim if patch.changes.all(change => change.letters.is_empty()) and result.size > 0 {
    (if begins_open(pieces[0]) { begins_open(result[0]) })
      and if ends_open(pieces[pieces.size - 1]) { ends_open(result[result.size - 1]) }
  }

  var moved = pieces.filter_map(part => part.after(patch))
  if moved.is_empty() { return moved }

  (first, last) = (pieces[0], pieces[pieces.size - 1])
  prove pieces == [first] + pieces[1..] and pieces == pieces[..pieces.size - 1] + [last]
  prove if first.after(patch) returns some(kept) { moved[0] == kept }
  if first.has_open_beginning() and first.is_removed_by(patch) {
    moved[0] = moved[0].with_open_beginning()
  }

  if last.has_open_end() and last.is_removed_by(patch) {
    moved[moved.size - 1] = moved[moved.size - 1].with_open_end()
  }

  moved
}

spec fn covers(part: Piece?, at: Int) -> Bool {
  part is some(found) and found.start <= at < found.end
}

fn moved_edge(edge: Size, change: Change) -> Size {
  new_end = change.start + change.letters.size
  if edge >= change.end { edge - change.end + new_end } else { min(edge, new_end) }
}
