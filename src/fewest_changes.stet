// Counts the changes between a sequence and the stretches of a reference, without lining them up.
import ./dna { Base }

const word_bits = 64

// Returns, for each end from 0 to the reference's size, the fewest changes that turn the letters
// into a stretch that ends there.
//
// This is Myers' bit-vector algorithm (J. ACM 46, 1999), and the short names are his. Picture a
// table of these counts with a row for each letter. Neighbors in it differ by at most one, so 64
// cells of a column fit in two words: `pv` has a bit where a count is one more than the one above,
// and `mv` where it's one less. `ph` and `mh` say the same of the count to the left.
pub fn by_end(letters: [Base], reference: [Base]) -> List<Int> {
  // How each count in the last row so far differs from the one to its left. A stretch may start
  // anywhere, so the first row is level.
  var slopes = List.filled(reference.size, 0)
  for block in letters.chunks(word_bits) {
    var matches = List.filled(Base.all.size, u64(0))
    for row, base in block { matches[Int(base)] |= u64(1) << row }

    last_row = block.size - 1
    var pv = u64.max_value(), mv = u64(0)
    for at, base in reference {
      (rise, fall) = (u64(slopes[at] > 0), u64(slopes[at] < 0))
      xv = matches[Int(base)] | mv
      eq = matches[Int(base)] | fall
      xh = (((eq & pv) +% pv) ^ pv) | eq
      (ph, mh) = (mv | ~(xh | pv), pv & xh)
      slopes[at] = Int((ph >> last_row) & 1) - Int((mh >> last_row) & 1)

      (ph_above, mh_above) = ((ph <<% 1) | rise, (mh <<% 1) | fall)
      (pv, mv) = (mh_above | ~(xv | ph_above), ph_above & xv)
    }
  }

  var counts: List<Int> = [letters.size]
  for at, slope in slopes { counts.push(counts[at] + slope) }
  counts
}
