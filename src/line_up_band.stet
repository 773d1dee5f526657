// Lines letters up with a stretch whose end is roughly known, by Gotoh's algorithm.
part of line_up

// One change outweighs all the gaps that a line-up can have, so one number ranks by both.
const change_cost = max_changes + 1
const gap_cost = 1
const unreachable = 1 << 30

// The least cost of lining up the first `row` letters with a stretch that ends at `end`. A line-up
// strays from its last diagonal by no more than its changes, so a row keeps only `width` ends, from
// `row + offset` on.
type Band {
  letters: [Base],
  reference: [Base],
  first_end: Size,
  last_end: Size,
  offset: Int,
  width: Size,
  costs: List<i32>,
}

// Covers every line-up with this many changes that ends from `first` to `last`.
fn Band.new(letters: [Base], reference: [Base], first: Size, last: Size, changes: Int) -> Band {
  offset = first - letters.size - changes
  width = last - first + 2 * changes + 1
  var costs = List<i32>()
  costs.reserve((letters.size + 1) * width)

  // Each has a spare cell on the right. `extra` has the costs of line-ups whose last letter is
  // extra.
  var above = List.filled(width + 1, i32(unreachable)), extra = copy above
  above[max(-offset, 0)..min(reference.size - offset + 1, width)].fill(0)
  costs.extend(above[..width])

  for done, letter in letters {
    // The cells from `from` up to `to` each end just after a letter of the reference. Any cell just
    // before them ends at 0, where all the letters so far are one gap.
    left_end = done + 1 + offset
    (from, to) = (max(1 - left_end, 0), min(reference.size - left_end + 1, width))
    if from > 0 { above[from - 1] = i32((done + 1) * change_cost + gap_cost) }
    bases = reference[left_end + from - 1..left_end + to - 1]
    advance(letter, bases, edit above[from..=to], edit extra[from..=to])
    costs.extend(above[..width])
  }

  Band { letters, reference, first_end: first, last_end: last, offset, width, costs }
}

// Turns one row of costs into the next. A cell takes the place of the one that's a pair before it.
// Missing letters have a loop of their own so that the first loop can be vectorized.
simd fn advance(letter: Base, bases: [Base], edit costs: [i32], edit extra: [i32]) {
  require costs.size == bases.size + 1, extra.size == bases.size + 1

  for at, base in bases {
    extra[at] = min(extra[at + 1], costs[at + 1] + gap_cost) + change_cost
    costs[at] = min(costs[at] + i32(base != letter) * change_cost, extra[at])
  }

  var missing = i32(unreachable)
  for edit cost in costs[..bases.size] {
    opened = cost + gap_cost
    cost = min(cost, missing)
    missing = min(missing, opened) + change_cost
  }
}

fn Band.cost(self, row: Int, end: Int) -> Int {
  column = end - row - @offset
  is_kept = row >= 0 and 0 <= end <= @reference.size and 0 <= column < @width
  if is_kept { @costs[row * @width + column] } else { unreachable }
}

// Returns the first end of the least cost.
fn Band.best_end(self) -> Size {
  var best = @first_end
  for end in @first_end..=@last_end {
    if @cost(@letters.size, end) < @cost(@letters.size, best) { best = end }
  }

  best
}

fn Band.gaps(self) -> Int { @cost(@letters.size, @best_end()) % change_cost }

// Walks back from the best end. The letters are those of the sequence's `strand`.
fn Band.line_up(self, strand: Strand) -> LineUp {
  end = @best_end()
  var steps = List<Step>(), row = @letters.size, start = end
  while row > 0 {
    (step, count) = @last_steps(row, start)
    steps.grow_by(count, step)
    if step is not :missing { row -= count }
    if step is not :extra { start -= count }
  }

  // The opposite strand was walked from the sequence's first letter already.
  if strand is :top { steps.reverse() }
  LineUp { strand, start, end, steps }
}

// Returns the pair, or the whole gap, that a line-up of the least cost ends with. Taking a pair
// whenever that costs no more is what leaves each gap nearest the reference's first letter.
fn Band.last_steps(self, row: Size, end: Size) -> (Step, Size) {
  cost = @cost(row, end)
  is_match = end > 0 and @reference[end - 1] == @letters[row - 1]
  if @cost(row - 1, end - 1) + (if is_match { 0 } else { change_cost }) == cost {
    return (:pair, 1)
  }

  for size in 1..@width {
    before = cost - size * change_cost - gap_cost
    if @cost(row - size, end) == before { return (:extra, size) }
    if @cost(row, end - size) == before { return (:missing, size) }
  }

  panic("a cost came from nowhere")
}
