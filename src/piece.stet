// One unbroken stretch of a label, and where it goes when the sequence changes.
import ./dna { Base }

pub type Strand = top | bottom

pub fn Strand.other(self) -> Strand {
  if self is :top { :bottom } else { :top }
}

// Covers the positions from `start` up to, but not including, `end`, counted from 0 along the top
// strand. An open side is one where the real feature goes on beyond what's known.
pub data Piece {
  start: Size,
  end: Size,
  strand: Strand = :top,
  is_open_left: Bool = false,
  is_open_right: Bool = false,
} where start < end

// Replaces the letters from `start` up to `end`. Every change to the letters is one of these: an
// insertion has `start == end`, and a removal has no `letters`.
pub data Edit { start: Size, end: Size, letters: List<Base> = [] } where start <= end

pub fn Piece.size(self) -> Size { @end - @start }

// Counts the piece's letters that its strand reads before the one at this position.
pub fn Piece.letters_before(self, position: Size) -> Size {
  require @start <= position < @end

  if @strand is :top { position - @start } else { @end - 1 - position }
}

// Returns the piece's letters as its own strand reads them.
pub fn Piece.read(self, sequence: [Base]) -> List<Base> {
  require @end <= sequence.size

  claim result.size == @end - @start
  claim every i in 0..result.size {
    result[i]
      == if @strand is :top { sequence[@start + i] } else { dna.complement(sequence[@end - 1 - i]) }
  }

  match @strand {
    :top => copy sequence[@start..@end]
    :bottom => dna.opposite(sequence[@start..@end])
  }
}

// Returns where the piece is once a sequence of `length` letters has been flipped.
pub fn Piece.flipped(self, length: Size) -> Piece {
  require @end <= length

  Piece {
    start: length - @end,
    end: length - @start,
    strand: @strand.other(),
    is_open_left: @is_open_right,
    is_open_right: @is_open_left,
  }
}

// Returns where the piece is after an edit, or none if nothing is left of it. Where a replacement
// crosses the piece's edge, the new letters take the old ones' places from the left.
pub fn Piece.after(self, change: Edit) -> Piece? {
  if @end <= change.start { return self }

  start = moved_edge(@start, change)
  end = moved_edge(@end, change)
  if start < end { Piece { ..self, start, end } } else { none }
}

fn moved_edge(edge: Size, change: Edit) -> Size {
  new_end = change.start + change.letters.size
  if edge >= change.end { edge - change.end + new_end } else { min(edge, new_end) }
}
