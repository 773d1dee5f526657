// Finds the stretch of a reference that a sequence fits best, and which letters go with which.
import ./dna { Base }
import ./fewest_changes
import ./piece { Strand }

part line_up_band

pub const max_changes = 500

// A pair is a letter of each, which may differ. An extra letter is only in the sequence, and a
// missing one is only in the reference.
pub type Step = pair | extra | missing

// `start` and `end` count along the reference as it's written, whichever strand was fitted. The
// steps go along the sequence.
pub data LineUp { strand: Strand, start: Size, end: Size, steps: List<Step> }

// Returns the line-up with the fewest changes, and of those the fewest gaps, or none if that has
// too many changes. Counting changes is far quicker than counting gaps, so that comes first, and
// leaves only a few ends of the reference to try.
pub fn find(letters: [Base], reference: [Base]) -> LineUp? {
  require reference.size > 0

  if letters.size > reference.size + max_changes { return none }

  // It's the sequence that's turned round, and never the reference. So gaps slide the same way on
  // both strands, and a flip finds the same line-up.
  readings = [copy letters, dna.opposite(letters)]
  counts = readings.map(reading => fewest_changes.by_end(reading, reference))
  changes = min(fewest(counts[0]), fewest(counts[1]))
  if changes > max_changes { return none }

  var best: LineUp? = none, fewest_gaps = max_changes + 1
  for side, strand in Strand.all {
    var tried = Set<List<Base>>()
    for (first, last) in groups_of_ends(counts[side], changes) {
      if fewest_gaps == 0 { return best }

      // A reference that repeats itself has thousands of ends, but only a few different bands.
      if not tried.add(reference[max(first - letters.size - changes, 0)..last]) { continue }

      band = Band.new(readings[side], reference, first, last, changes)
      if band.gaps() < fewest_gaps {
        fewest_gaps = band.gaps()
        best = band.line_up(strand)
      }
    }
  }

  best
}

fn fewest(counts: [Int]) -> Int { counts.min() else panic("there are no counts") }

// Returns the first and the last of each group of ends that have this count. Ends that are close
// together share a band, since their own bands would mostly overlap. No stretch ends at 0, which
// would be empty.
fn groups_of_ends(counts: [Int], changes: Int) -> List<(Size, Size)> {
  var groups = List<(Size, Size)>()
  for end in 1..counts.size {
    if counts[end] != changes { continue }

    if groups.last() is some((first, _)) and end - first <= changes {
      groups[groups.size - 1].1 = end
    } else {
      groups.push((end, end))
    }
  }

  groups
}
