// What the screen shows of a reference, and going from one difference to another.
import ./dna
import ./gene { Gene }
import ./keystrokes {
  ctrl_d, ctrl_end, ctrl_r, ctrl_t, ctrl_z, delete, go_to, left, removing, right, shift_right,
}
import ./samples { opsin }
import ./screens { Screen, comparing, example_with_itself, opened }

// This has one change more than can be compared.
fn too_different() -> Screen {
  comparing(Gene.new(dna.parse("A".repeat(501))), "C".repeat(600))
}

test "the title follows each key with the differences and the stretch" {
  var screen = example_with_itself()
  expect screen.title("").contains(" 0 differences, 1..340  ")
  expect screen.title(removing(64, 69)).contains(" 1 difference, 1..340  ")
  expect screen.title(ctrl_r).contains(" 1 difference, 1..340(-)  ")
  expect screen.title(ctrl_z + go_to(64) + "tcggc").contains(" 1 difference, 1..340  ")
  expect screen.title("g").contains(" 0 differences, 1..340  ")
  expect screen.title(removing(1, 340)).contains(" 0 differences  ")
}

test "a sequence that's too different can be edited until it isn't" {
  var screen = too_different()
  expect screen.title("").contains(" too different to compare  ")
  expect screen.title(delete).contains(" 1 difference, 1..500  ")
}

test "a title with the largest numbers still has all but the name" {
  known = "G".repeat(10_000) + "ACCCCCCCCC".repeat(1000)
  read = dna.parse("ACCCCCCCCC".repeat(900) + "ACCCCNCCCC".repeat(100))
  var screen = comparing(Gene.new(dna.opposite(read)), known)
  expect screen.title(ctrl_end + left + "\tn" + left + shift_right)
    .ends_with("101 differences, 10001..20000(-)  unsaved  10000..10000 of 10000  overwrite")
}

test "a row has its ref line between its strands and its labels" {
  var screen = comparing(opsin(), "CCATGGCATGTAAAGGGAAATAACC")
  expect screen.press("").lines()[1..=5] == [
    "               1 CCATGGCTTGTAAAGGGAAATAACC",
    "                 GGTACCGAACATTTCCCTTTATTGG",
    "             ref .......A.................",
    "               1   [M][A][      W][K][*]",
    "       opsin CDS   >>>>>>>------>>>>>>>>",
  ]
}

test "the marks follow each key, in any row" {
  var screen = example_with_itself()
  expect screen.marks("").is_empty()
  expect screen.marks(removing(28, 28)) == ["26+"]
  expect screen.marks(ctrl_r) == ["315+"]
  expect screen.marks(ctrl_z + go_to(61) + "n") == ["26+", "61-"]
  expect screen.marks(delete) == ["26+", "61G"]
}

test "a sequence that's too different has no marks, and no dots either" {
  var screen = too_different()
  expect screen.press("").lines()[3].trim() == "ref"
}

test "> and < go from one first mark to another, and stop at the last" {
  var screen = example_with_itself()
  _ = screen.press("\t" + go_to(10) + "nnn" + go_to(100) + "nnn")
  (from, key, expected) = each(
    (1, ">", "at 10 of"),
    (10, ">", "at 100 of"),
    (11, ">", "at 100 of"),
    (100, ">", "There's no next difference."),
    (341, "<", "at 100 of"),
    (101, "<", "at 100 of"),
    (100, "<", "at 10 of"),
    (10, "<", "There's no previous difference."),
  )
  expect screen.press(go_to(from) + key).contains(expected)
}

test "a read that's only cut short has nothing to go to or take" {
  var screen = example_with_itself()
  expect screen.title(removing(301, 340) + removing(1, 20) + shift_right)
    .contains("0 differences, 21..300")
  screen.expect_refusal(ctrl_t, "There's no difference in the selection.")
  screen.expect_refusal(">", "There's no next difference.")
  _ = screen.press(right)
  screen.expect_refusal(ctrl_t, "There's no difference marked at the cursor.")
}

test "with no reference, or too different a one, the keys only say so" {
  key = each(">", "<", ctrl_t)
  var alone = opened(opsin())
  _ = alone.press("a")
  alone.expect_refusal(key, "There's no reference.")
  alone.expect_refusal(ctrl_d, "There's no reference.")
  expect alone.press("c").contains("inserted AC at 1")

  var unlike = too_different()
  unlike.expect_refusal(key, "too different to compare.")
  expect unlike.press(ctrl_d).contains("too different to compare.")
}

test "a missing letter is listed as a shift, from either strand" {
  var screen = example_with_itself()
  expect screen.differences(removing(28, 28))
    == ["shifts reading: inserted G at 26; LWS differs from amino acid 6"]
  expect screen.differences(ctrl_r)
    == ["shifts reading: inserted C at 315; LWS differs from amino acid 6"]
}

test "six missing letters are listed as one difference" {
  var screen = example_with_itself()
  [only] = screen.differences(removing(64, 69)) else panic("there isn't just one")
  expect only.starts_with("changes protein: inserted TCGGCG at 64")
  expect screen.differences("tcggcg").is_empty()
}
