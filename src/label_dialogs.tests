import ./dna
import ./genbank
import ./gene { Gene }
import ./keystrokes {
  ctrl_l, ctrl_n, ctrl_u, ctrl_y, ctrl_z, delete, down, escape, pasted, right, shift_right,
}
import ./samples { opsin }
import ./screens { example_with_itself, opened, opened_file }

test "a new coding region shows its protein" {
  var screen = opened(Gene.new(opsin().letters))
  expect screen.press(ctrl_n + "opsin\t3..9, 16..23\t \r").contains("[M][A][      W][K][*]")
  expect screen.gene() == opsin()
}

test "the selection can be labeled, with any name, and saved" {
  name = each("site", `the "red" one`, `"`, "/x=1", "λmax")
  var screen = opened(opsin())
  _ = screen.press(right + shift_right.repeat(3) + ctrl_n + name + "\r")
  made = genbank.parse(screen.app.contents()).revision.gene.labels[1]
  expect (made.details.name(), made.start(), made.end()) == (name, 1, 4)
}

test "whatever is pasted as a name, what would be saved reads back" (name: Text) {
  var screen = opened(opsin())
  _ = screen.press(
    ctrl_l + "e" + ctrl_u + pasted(each(name, "a\nb", "a\r//\r", "a\tb ", "\"a\n")) + "\r"
  )
  _ = screen.press(escape)
  _ = screen.press(keystrokes.go_to(6) + "t")
  expect genbank.parse(screen.app.contents()).revision == screen.app.editor.revision.value
}

test "a label whose pieces aren't joined is listed as it was typed" {
  var screen = opened(opsin())
  expect screen.press(ctrl_n + "site\torder(1..2,5)\r").contains("site at order(1..2,5)")
  expect screen.press(ctrl_l).lines().any(line => line.contains("  order(1..2,5)"))
}

test "an open place can still be typed in the label form" {
  var screen = example_with_itself()
  expect screen.press(ctrl_n + "read\t<1..>9\r").contains("labeled read at <1..>9")
}

test "a label that's refused stays on the screen, with the reason" {
  (typed, reason) = each(
    ("\t1..3", "needs a name"),
    ("a\t3..1", "Write the place"),
    ("a\t1..26", "only 25 letters"),
  )
  var screen = opened(opsin())
  shown = screen.press(ctrl_n + typed + "\r")
  expect shown.contains(reason) and shown.contains("New label") and screen.gene() == opsin()
}

test "a label can be visited, changed and removed from the list" {
  var screen = opened(opsin())
  expect screen.press(ctrl_l + "\r").contains("at 3 of 25")
  expect screen.press(ctrl_l + "e\r").contains("No edits yet.")
  expect screen.press(ctrl_l + "e\t" + ctrl_u + "3..10,16..23\r").contains("shifts reading")
  expect screen.press(ctrl_l + delete).contains("There are no labels.")
  _ = screen.press(escape)
  _ = screen.press(ctrl_z + ctrl_z)
  expect screen.gene() == opsin()
}

test "a label that's removed from the list can be brought back there" {
  var screen = opened(opsin())
  expect screen.press(ctrl_l + delete + ctrl_z).contains("join(3..9,16..23)")
  expect screen.gene() == opsin()
  expect screen.press(ctrl_y).contains("There are no labels.")
}

test "it's the chosen label that's visited or removed" {
  labels = [
    samples.region("exon", "a", "1..3"),
    samples.region("exon", "b", "8..9"),
    samples.region("exon", "c", "4..5"),
  ]
  var screen = opened(samples.gene_with("ATGGCTTGT", labels))
  expect screen.press(ctrl_l + down + "\r").contains("at 8 of 9")
  _ = screen.press(ctrl_l + down + delete)
  expect screen.gene().labels == [labels[0], labels[2]]
}

test "renaming a coding region is harmless, and keeps its reading and its translation" {
  coding =
    samples.noted(samples.noted(opsin().labels[0], "codon_start", "2"), "translation", `"WLGN"`)
  other = samples.region("exon", "first", "1..9")
  var screen = opened(samples.gene_with(dna.spell(opsin().letters), [other, coding]))
  shown = screen.press(ctrl_l + down + "e" + ctrl_u + "red\r")
  expect shown.contains(".[W][L]      [G][N]..") and shown.contains("1  harmless")

  [first, renamed] = screen.gene().labels else panic("a label was lost")
  expect first == other and renamed.details.name() == "red"
  expect renamed.details.without("label") == coding.details.without("label")
}

test "the label form leaves a place in a qualifier on its letters" {
  text = samples.file_with(["/transl_except=(pos:10..12,aa:Sec)"])
  var screen = opened_file(text)
  expect screen.press("aa" + ctrl_l + "e\t" + ctrl_u + "1..9\r").contains("is now CDS at 1..9")
  expect screen.app.contents().contains("(pos:12..14,aa:Sec)")
  _ = screen.press("a")
  expect screen.app.contents().contains("(pos:13..15,aa:Sec)")
}
