import ./dna
import ./keystrokes {
  any_keys, ctrl_d, ctrl_t, ctrl_y, ctrl_z, delete, go_to, insert, right, shift_right,
}
import ./samples { opsin }
import ./screens { comparing, opened }

test "the protein follows each key" {
  var screen = opened(opsin())
  expect screen.press("").contains("[M][A][      W][K][*]")
  expect screen.press(right.repeat(5) + "g").contains("[M][G][L      ][E][I].")
  expect screen.press("GG").contains("[M][G][A][      W][K][*]")
  expect screen.press(ctrl_z).contains("[M][A][      W][K][*]")
  expect screen.press(ctrl_y + "\tt").contains("[M][G][S][      W][K][*]")
}

test "the screen shows what's selected, and whether keys overwrite" {
  var screen = opened(opsin())
  expect screen.press(right.repeat(2) + shift_right.repeat(3)).lines()[0].contains("insert")
  highlighted = screen.frame().runs()[1].filter(run => run.style.reverse)
  expect highlighted.map(run => run.text).join("") == "ATG"
  expect screen.press(each("\t", insert)).lines()[0].contains("overwrite")
}

test "each edit is listed with its effect as it's made" {
  var screen = opened(opsin())
  shown = screen.press(go_to(8) + "\tc" + go_to(6) + "t\r" + delete)
  expect shown.contains("1  harmless         T to C at 8")
  expect shown.contains("2  changes protein  G to T at 6; opsin A2S")
  expect shown.contains("3  shifts reading   removed C at 7; opsin differs from amino acid 3")
}

test "after any keys, the title and the marks are those of the letters" (choices: List<u8>) {
  known = "GG CCATGGCATGTAAGGGAAATAACCC"
  typed = any_keys + ["<", ">", ctrl_t, ctrl_d, ctrl_d + ctrl_t]
  var screen = comparing(opsin(), known, (200, 40))
  for choice in choices.first_items(40) {
    before = screen.app.editor.revision
    key = typed[choice % typed.size]
    shown = screen.press(key)
    if key == "<" or key == ">" or key == ctrl_d { expect screen.app.editor.revision == before }

    fresh = comparison.of(screen.gene().letters, dna.parse(known))
    expect shown.lines()[0].contains(" {summary(fresh)} ")
    if screen.app.dialog is none {
      expect shown.lines()[3].trim() == "ref {fresh.marks.map(mark => "{mark}").join("")}".trim()
    }
  }
}
