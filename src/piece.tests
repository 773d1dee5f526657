// Returns where the piece that covers 10..20 is after a change.
fn moved(start: Size, end: Size, letters: Str) -> (Size, Size)? {
  after = try Piece { start: 10, end: 20 }.after_change(Change {
    start,
    end,
    letters: dna.parse(letters),
  })

  (after.start, after.end)
}

test "an insertion joins a piece only between two of its letters" {
  expect moved(10, 10, "AA") == (12, 22)
  expect moved(11, 11, "AA") == (10, 22)
  expect moved(19, 19, "AA") == (10, 22)
  expect moved(20, 20, "AA") == (10, 20)
}

test "a removal takes from a piece only the letters that it covers" {
  expect moved(5, 10, "") == (5, 15)
  expect moved(5, 12, "") == (5, 13)
  expect moved(18, 25, "") == (10, 18)
  expect moved(20, 25, "") == (10, 20)
  expect moved(10, 20, "") is none
}

test "what replaces a piece's letters belongs to the piece" {
  expect moved(10, 11, "A") == (10, 20)
  expect moved(19, 20, "AAA") == (10, 22)
  expect moved(10, 20, "AAA") == (10, 13)
}

test "overwriting across an edge leaves the edge where it was" {
  expect moved(8, 12, "AAAA") == (10, 20)
  expect moved(18, 22, "AAAA") == (10, 20)
}
