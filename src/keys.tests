import ./dna
import ./genbank
import ./gene { Gene }
import ./keystrokes {
  any_keys, backspace, ctrl_end, ctrl_h, ctrl_home, ctrl_r, delete, down, end, escape, f1, go_to,
  home, left, page_down, page_up, pasted, right, selecting, shift_end, shift_page_down,
  shift_page_up, up,
}
import ./samples { coding_region, example, opsin }
import ./screens { opened, opened_file }

test "each key that moves the cursor goes where the help says" {
  (key, cursor) = each(
    (left, 129),
    (right, 131),
    (up, 70),
    (down, 190),
    (home, 120),
    (end, 179),
    (shift_end, 180),
    (ctrl_home, 0),
    (ctrl_end, 1000),
    (page_down, 490),
    (page_down + page_down + page_up, 490),
  )
  var screen = opened(Gene.new(dna.parse("ACGT".repeat(250))))
  _ = screen.press(go_to(131))
  _ = screen.press(key)
  expect screen.app.editor.cursor == cursor
}

test "with Shift, Page Down and Page Up select" {
  var screen = opened_file(example)
  expect screen.title(shift_page_down).contains("1..180 of 340")
  expect screen.title(shift_page_up).contains("at 1 of 340")
}

test "Delete and Backspace remove a letter each" {
  var screen = opened(opsin())
  expect screen.press(right + delete + each(backspace, ctrl_h)).contains("1 ATGGCT")
}

test "a key or a paste that isn't DNA changes nothing" {
  var screen = opened(opsin())
  expect screen.press("x").contains("'x' isn't a DNA letter")
  expect screen.press(pasted("acg!")).contains("Nothing was pasted")
  expect screen.gene() == opsin()
}

test "typing over a selection inserts until the edit ends, and then overwrites again" {
  var screen = opened_file(example)
  expect screen.title("\t" + selecting(16, 18) + "GCA").contains("of 340")
  expect screen.listed() == ["harmless: GCC to GCA at 16"]
  expect screen.title("TTTT" + ctrl_h).contains("of 343")
  expect screen.listed() == ["changes protein: GCC to GCATTT at 16; LWS gains F at 3"]
  expect screen.title("\rC").contains("of 343")
  expect screen.listed()[1..] == ["changes protein: G to C at 22; LWS E4Q"]
}

test "keys in one place are one replacement, so Delete can pull a typed letter into an exon" {
  var screen = opened_file(example)
  _ = screen.press(go_to(55) + "CAG" + delete.repeat(5))
  expect screen.listed() == [
    "shifts reading: AGTTG to CAG at 55; LWS differs from amino acid 10; at a splice site of LWS",
  ]
  expect coding_region(screen.gene()).place() == "join(13..40,57..155,196..300)"
}

test "Enter ends an edit, so what was typed in an intron stays there" {
  var screen = opened_file(example)
  _ = screen.press(go_to(55) + "CAG" + delete.repeat(2) + "\r" + delete.repeat(3))
  expect screen.listed() == [
    "harmless: AG to CAG at 55; at a splice site of LWS",
    "changes protein: removed TTG at 58; LWS FA to S at 10",
  ]
  expect coding_region(screen.gene()).place() == "join(13..40,58..155,196..300)"
}

test "Esc ends an edit and drops the selection, and F1 shows the keys" {
  var screen = opened_file(example)
  _ = screen.press(go_to(5) + "A" + escape)
  _ = screen.press("C")
  expect screen.listed() == ["harmless: inserted A at 5", "harmless: inserted C at 6"]
  expect screen.title(selecting(16, 18) + escape).contains("at 19 of 342")
  expect screen.press(f1).contains("Flip to the opposite strand")
}

test "flipping twice restores the gene" {
  var screen = opened(opsin())
  expect screen.press(ctrl_r).contains("[*][K][W      ][A][M]")
  _ = screen.press(ctrl_r)
  expect screen.gene() == opsin()
}

test "after any keys, what would be saved reads back" (choices: List<u8>) {
  var screen = opened(opsin(), (50, 14))
  for choice in choices { _ = screen.press(any_keys[choice % any_keys.size]) }
  expect genbank.parse(screen.app.contents()).revision == screen.app.editor.revision.value
}
