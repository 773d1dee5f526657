import ./piece { Piece }
import ./samples { replacing }

fn three_changes() -> Patch {
  Patch([replacing(1, 3, ""), replacing(4, 4, "NNN"), replacing(5, 7, "R")])
}

test "every change is made at the positions from before any of them" {
  expect dna.spell(three_changes().applied_to(dna.parse("ACGTACGT"))) == "ATNNNART"
  expect [0, 3, 4, 7].map(at => three_changes().moved(at)) == [0, 1, 5, 7]
}

test "a piece that lies between changes stays on its letters" {
  expect Piece { start: 3, end: 4 }.after(three_changes()) == Piece { start: 1, end: 2 }
  expect Piece { start: 4, end: 5 }.after(three_changes()) == Piece { start: 5, end: 6 }
}

test "each change moves a piece's edges as it would alone" {
  expect Piece { start: 2, end: 6 }.after(three_changes()) == Piece { start: 1, end: 7 }
  expect Piece { start: each(1, 2), end: 3 }.after(three_changes()) is none
  expect Piece { start: 6, end: 7 }.after(three_changes()) is none
}
