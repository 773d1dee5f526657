fn rewritten(text: Str) -> Text? {
  parse(text).map(found => format(found.pieces, found.is_joined))
}

expect parse("3..9")?.pieces == [Piece { start: 2, end: 9 }]
expect parse("<3")?.pieces == [Piece { start: 2, end: 3, is_open_left: true }]
expect rewritten("1..4, 9..13") == "join(1..4,9..13)"

test "the bottom strand reads its pieces from right to left" {
  expect parse("complement(join(1..4,9..13))")?.pieces
    == [Piece { start: 8, end: 13, strand: :bottom }, Piece { start: 0, end: 4, strand: :bottom }]
  expect rewritten("join(complement(9..13),complement(1..4))") == "complement(join(1..4,9..13))"
}

test "GenBank's forms are written as they were read" {
  text =
    each("7", "<1..>90", "join(90..99,1..5)", "order(1..2,5..6)", "join(1..3,complement(7..9))")
  expect rewritten(text) == text
}

test "anything else is refused" {
  text = each(
    "",
    "0..3",
    "9..3",
    "1..",
    "1..3,",
    "join(1..3",
    "1..3)",
    "4^5",
    "J00194.1:1..9",
    "1..99999999999999999999",
  )
  expect parse(text) is none
}

expect parse("join(".repeat(100_000)) is none

test "any location reads back as it's written" (first: Piece, rest: List<Piece>, is_joined: Bool) {
  pieces = [first] + rest
  expect parse(format(pieces, is_joined)) == Location { pieces, is_joined }
}
