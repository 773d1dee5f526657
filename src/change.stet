// What an edit does to the letters in one place.
import ./dna { Base }

// Replaces the letters from `start` up to `end`. An insertion has `start == end`, and a removal has
// no `letters`.
pub data Change { start: Size, end: Size, letters: List<Base> = [] } where start <= end

pub fn Change.growth(self) -> Int { @letters.size - (@end - @start) }

// One that puts back the letters that were there makes no edit.
pub fn Change.alters(self, sequence: [Base]) -> Bool { sequence[@start..@end] != @letters }

// Leaves out of a replacement the letters that old and new share at their start, and then at their
// end. It never becomes an insertion, whose letters wouldn't join a piece at its edge.
pub fn Change.narrowed(self, sequence: [Base]) -> Change {
  require @start < @end <= sequence.size

  claim @start <= result.start and result.end <= @end
  claim sequence[@start..result.start] + result.letters + sequence[result.end..@end] == @letters
  claim result.start < result.end or result.letters.is_empty()
  claim if result.end - result.start > 1 {
    result.letters.first() != sequence[result.start]
      and result.letters.last() != sequence[result.end - 1]
  }

  replaced = sequence[@start..@end]
  var head = replaced.common_prefix(@letters).size
  var tail = replaced[head..].common_suffix(@letters[head..]).size
  if head + tail == replaced.size and @letters.size > replaced.size {
    if head > 0 { head -= 1 } else { tail -= 1 }
  }

  Change { start: @start + head, end: @end - tail, letters: @letters[head..@letters.size - tail] }
}
