// Pasting at the cursor, and over a selection.
import ./actions { editing, opsin_at }
import ./dna { Base }
import ./editor { Editor }
import ./keystrokes { pasted, selecting, shift_right }
import ./samples { coding_region, example, example_letters, listed, opsin, protein }
import ./screens { Screen, opened, opened_file }

test "a paste replaces the selection" {
  var screen = opened(opsin())
  expect screen.press(shift_right.repeat(2)).contains("1..2 of 25")
  expect screen.press(pasted("1 tt\r3 g")).contains("1 TTGATGGCT")
}

test "a paste takes the place of the selection, or of as many letters when overwriting" {
  var editor = opsin_at(2)
  editor.move_to(8, selects: true)
  editor.paste([:n, :n])
  editor.toggle_overwriting()
  editor.paste([:c, :c, :c])
  expect dna.spell(editor.revision.gene.letters) == "CCNNCCCAAAGGGAAATAACC" and editor.cursor == 7
}

test "a paste is apart from the keys on either side of it, and undo returns to where it began" {
  var editor = opsin_at(0)
  editor.type_letter(:g)
  editor.paste([:a, :a])
  editor.type_letter(:t)
  expect listed(editor.revision)
    == ["harmless: inserted G at 1", "harmless: inserted AA at 2", "harmless: inserted T at 4"]
  expect editor.undo() and editor.undo() and editor.cursor == 1
}

// The example, after a paste over a selection in either mode.
fn pasted_over(first: Size, last: Size, letters: Str) -> Screen {
  var screen = opened_file(example)
  _ = screen.press(each("", "\t") + selecting(first, last) + pasted(letters))
  screen
}

test "a pasted frameshift is a shift, though the selection runs past its exon" {
  var screen = pasted_over(61, 170, example_letters(61, 72) + example_letters(74, 170))
  expect screen.listed() == ["shifts reading: removed T at 73; LWS differs from amino acid 16"]
  expect screen.gene().labels[1].place() == "join(13..40,57..156,197..301)"
  expect screen.gene().labels[2].place() == "94..96"
  expect screen.title("").contains("at 170 of 339")
}

test "a paste that differs in two places is one replacement, from the first to the last" {
  letters = example_letters(61, 64) + "T" + example_letters(66, 72) + example_letters(74, 170)
  var screen = pasted_over(61, 170, letters)
  expect screen.listed()
    == ["shifts reading: CGGCGGTAT to TGGCGGTA at 65; LWS differs from amino acid 13"]
  expect coding_region(screen.gene()).place() == "join(13..40,57..156,197..301)"
  expect screen.title("").contains("at 170 of")
}

test "pasting all the letters but one of an intron's is harmless" {
  screen = pasted_over(1, 340, example_letters(1, 47) + example_letters(49, 340))
  expect screen.listed() == ["harmless: removed C at 48"]
  expect screen.gene().labels[1].place() == "join(13..40,56..156,197..301)"
  expect screen.gene().labels[1].details == opened_file(example).gene().labels[1].details
}

test "pasting a longer exon over an exon lengthens it, at either end" {
  (letters, expected) = each(
    (example_letters(57, 157) + "GGG", "C to CGGG at 157; LWS gains G at 44"),
    ("GGG" + example_letters(57, 157), "T to GGGT at 57; LWS F to WV at 10"),
  )
  screen = pasted_over(57, 157, letters)
  expect screen.listed() == ["changes protein: {expected}"]
  expect screen.gene().labels[1].place() == "join(13..40,57..160,201..305)"
}

// A slow model of a paste over a selection, which retypes just the letters that differ.
fn Editor.retype(edit self, letters: [Base]) {
  (first, last) = @selection()
  was = copy @revision.gene.letters
  var start = first, end = last, rest = copy letters
  while start < end and rest.first() == was[start] {
    _ = rest.remove(0)
    start += 1
  }

  while start < end and rest.last() == was[end - 1] {
    _ = rest.pop()
    end -= 1
  }

  if start == end {
    if rest.is_empty() { return }
    if start > first {
      start -= 1
      rest.insert(0, was[start])
    } else {
      rest.push(was[end])
      end += 1
    }
  }

  @move_to(start)
  @move_to(end, selects: true)
  if rest.is_empty() { @delete_forward() }
  for letter in rest { @type_letter(letter) }
}

test "any paste over any selection is an edit of just the letters that differ" {
  labeled = samples.gene_with("ACCAACAC", [samples.region("CDS", "a", "<1..3,6..8")])
  (anchor, cursor) = (each(0..=8), each(0..=8))
  if anchor == cursor { return }

  var before = editing(labeled)
  if each(false, true) { before.toggle_overwriting() }
  before.move_to(anchor)
  before.move_to(cursor, selects: true)
  (start, end) = before.selection()
  for letters in samples.all_sequences("AC", 5)[1..] {
    var after = copy before, by_hand = copy before
    after.paste(letters)
    by_hand.retype(letters)
    expect after.revision == by_hand.revision
    expect after.revision.gene.letters
      == labeled.letters[..start] + letters + labeled.letters[end..]
    expect after.selection() == (start + letters.size, start + letters.size)

    is_edit = letters != labeled.letters[start..end]
    expect after.undo() == is_edit and after.version == before.version
    if is_edit { expect after.cursor == cursor }
  }
}
