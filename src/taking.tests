// Taking differences from the reference: at the cursor, from the list, and in a selection.
import random
import ./change { Change }
import ./dna
import ./gene { Gene }
import ./keystrokes {
  ctrl_d, ctrl_r, ctrl_t, ctrl_y, ctrl_z, delete, down, escape, go_to, pasted, removing, selecting,
  shift_left,
}
import ./label
import ./revision { Revision }
import ./samples { long_gene, opsin, region }
import ./screens { Screen, comparing, example_with_itself, opened }

test "a missing letter is gone to and taken, even when overwriting" {
  var screen = example_with_itself()
  expect screen.title(removing(28, 28) + ctrl_r + ctrl_r + "\t" + go_to(1) + ">")
    .contains("at 26 of 339")
  expect screen.title(ctrl_t).contains("0 differences, 1..340  unsaved  at 27 of 340")
  expect screen.gene().labels[1].place() == "join(13..40,57..157,198..302)"
}

test "a read from the other strand is corrected in any order" {
  var screen = comparing(Gene.new([]), "TTGACCATGGCCGAGGAATGGAAACGTTAGCA")
  shown = screen.press(pasted("GTAACGTTTTCCATTCCTCGNCCATGG"))
  expect shown.contains("3 differences, 5..30(-)")
  expect shown.contains("ref C........-..........G......\n")
  for key in each("<,<,<", "<<<,>,>", "<<,>,<").split(',') { _ = screen.press(key + ctrl_t) }

  expect dna.spell(screen.gene().letters) == "CTAACGTTTCCATTCCTCGGCCATGG"
}

test "taking a difference is an edit of its own, and leaves the selected letters alone" {
  var screen = comparing(opsin(), "CCATGGCATGTAAAGGGAAATAACC")
  _ = screen.press(each(selecting(6, 9), "\t" + go_to(6) + "gc") + ctrl_t + "n")
  expect screen.listed()[0] == "harmless: T to A at 8" and screen.listed().size == 2
  expect dna.spell(screen.gene().letters).starts_with("CCATGGCAN")
  expect screen.title(ctrl_z + ctrl_z).contains("at 8 of 25") and screen.gene() == opsin()
}

test "taking back what was just removed is a second edit" {
  var screen = example_with_itself()
  _ = screen.press(go_to(26) + delete + ctrl_t)
  expect screen.listed().size == 2 and screen.marks("").is_empty()
  expect screen.marks(ctrl_z) == ["26+"]
}

test "Ctrl-T beside a mark only says so" {
  var screen = example_with_itself()
  _ = screen.press(removing(28, 28) + go_to(each(25, 27, 340)))
  screen.expect_refusal(ctrl_t, "There's no difference marked at the cursor.")
}

test "a difference is listed as the entry that taking it adds, and undo brings it back" {
  var screen = example_with_itself()
  expected = "changes protein: C to T at 57; LWS S10F"
  expect screen.marks(go_to(57) + "\tc") == ["57T"] and screen.differences("") == [expected]
  expect screen.press(ctrl_d + ctrl_t).contains("There are no differences.")
  expect screen.listed()[1..] == [expected]
  expect screen.press(ctrl_z).contains("C to T at 57; LWS S10F")
  expect screen.press(ctrl_y).contains("There are no differences.")
}

test "it's the chosen difference that's visited or taken" {
  read = Gene.new(dna.parse("GTAACGTTTTCCATTCCTCGNCCATGG"))
  var screen = comparing(read, "TTGACCATGGCCGAGGAATGGAAACGTTAGCA")
  expect screen.differences("")
    == ["harmless: G to C at 1", "harmless: removed T at 10", "harmless: N to G at 21"]
  expect screen.title(ctrl_d + down + "\r").contains("at 10 of 27") and screen.app.dialog is none
  _ = screen.press(ctrl_d + down + ctrl_t.repeat(4))
  expect screen.listed()
    == ["harmless: removed T at 10", "harmless: N to G at 20", "harmless: G to C at 1"]
  expect dna.spell(screen.gene().letters) == "CTAACGTTTCCATTCCTCGGCCATGG"
}

fn replaces_open_beginning(change: Change, region: label.Label) -> Bool {
  region.is_coding()
    and region.pieces[0].has_open_beginning()
    and not change.letters.is_empty()
    and change.start <= samples.reading_order(region)[0].0 < change.end
}

fn without_readings(shown: Gene) -> Gene {
  samples.gene_with(
    dna.spell(shown.letters),
    shown.labels.map(region => label.Label {
      pieces: region.pieces,
      details: Frozen.of(region.details.without("codon_start").without("translation")),
    }),
  )
}

test "taking any difference does what selecting its letters and typing over them does" (seed: u64) {
  var rng = random.new(seed)
  read = if rng.below(2) == 0 { long_gene() } else { long_gene().flipped() }
  var screen = comparing(read, dna.spell(samples.misread(edit rng, read.letters[3..], 8)))
  var by_hand = opened(read)
  while screen.app.compare()?.differences is some(changes) and changes.size > 0 {
    index = rng.below(changes.size)
    change = changes[index]
    sets_reading = screen.gene().labels.any(region => replaces_open_beginning(change, region))
    typed = if change.letters.is_empty() { delete } else { dna.spell(change.letters) }
    _ = by_hand.press(selecting(change.start + 1, change.end) + typed)
    _ = screen.press(
      if rng.below(2) == 0 {
        ctrl_d + down.repeat(index) + ctrl_t + escape
      } else {
        go_to(change.start + 1) + ctrl_t
      }
    )

    expect screen.app.editor.cursor == by_hand.app.editor.cursor
    if sets_reading {
      expect without_readings(screen.gene()) == without_readings(by_hand.gene())
      by_hand.app.editor = screen.app.editor
    } else {
      expect screen.app.editor.revision == by_hand.app.editor.revision
    }
  }
}

// The example as its own reference, with letters overwritten. It's left overwriting.
fn overwritten(slips: [(Int, Str)]) -> Screen {
  var screen = example_with_itself()
  _ = screen.press("\t" + slips.map(((at, letters)) => go_to(at) + letters).join(""))
  screen
}

test "a selection's differences are taken as one edit, which one undo takes back" {
  var screen = overwritten([(57, "c"), (71, "c"), (120, "n")])
  expect screen.taken(each("", "\t") + selecting(50, 80))
    == "changes protein: 15 letters to 15 letters at 57; LWS SAARRH to FAARRY at 10"
  expect screen.title("").contains("at 72 of") and screen.marks("") == ["120A"]
  expect screen.title(ctrl_z).contains("3 differences, 1..340  unsaved  at 57 of")
  expect screen.title(ctrl_y).contains(" 1 difference, 1..340  unsaved  at 72 of")
}

test "a selection's differences may be harmless" {
  var screen = overwritten([(5, "n"), (8, "n")])
  expect screen.taken(selecting(1, 12)) == "harmless: NGTN to AGTG at 5"
  expect screen.title("").contains(" 0 differences")
}

test "missing letters are taken only if their + is selected" {
  var screen = overwritten([(65, "t")])
  expect screen.taken(removing(73, 73) + selecting(61, 80))
    == "shifts reading: TGGCGGTA to CGGCGGTAT at 65; LWS differs from amino acid 13"
  expect screen.title("").contains(" 0 differences, 1..340  unsaved  at 74 of 340")
  expect screen.taken(ctrl_z + selecting(61, 72)) == "changes protein: T to C at 65; LWS W13R"
  expect screen.marks("") == ["73+"]
}

test "a difference that's partly selected is taken whole" {
  var screen = overwritten([(64, "nnn"), (71, "c")])
  expect screen.taken(selecting(66, 71))
    == "changes protein: NNNGCGGC to TCGGCGGT at 64; LWS XRH to RRY at 13"
  expect screen.title("").contains(" 0 differences")
  expect screen.title(ctrl_z).contains("at 64 of")
}

test "a selection is taken on the other strand, and from right to left" {
  var screen = overwritten([(57, "c"), (71, "c")])
  expect screen.taken(ctrl_r + go_to(285) + shift_left.repeat(15))
    == "changes protein: 15 letters to 15 letters at 270; LWS SAARRH to FAARRY at 10"
  expect screen.title("").contains(" 0 differences, 1..340(-)  unsaved  at 285 of")
}

test "a selection with no mark is refused, and the list of differences ignores a selection" {
  var screen = overwritten([(57, "c"), (71, "c")])
  _ = screen.press(selecting(50, 56))
  screen.expect_refusal(ctrl_t, "There's no difference in the selection.")
  expect screen.title("").contains("50..56 of")
  expect screen.taken(selecting(50, 80) + ctrl_d) == "changes protein: C to T at 57; LWS S10F"
  _ = screen.press(escape)
  expect screen.marks("") == ["71T"]
}

test "the labels between a selection's differences stay on their letters" {
  var screen = example_with_itself()
  labels = copy screen.gene().labels
  _ = screen.press(removing(169, 170) + go_to(48) + "nnnn")
  expect screen.taken(selecting(1, 342)) == "harmless: 125 letters to 123 letters at 48"
  expect screen.gene().labels == labels
}

test "taking any selection changes just its marked differences, in one step" (seed: u64) {
  var rng = random.new(seed)
  read = if rng.below(2) == 0 { long_gene() } else { long_gene().flipped() }
  var screen = comparing(read, dna.spell(samples.misread(edit rng, read.letters[3..], 12)))
  first = rng.below(read.letters.size)
  last = first + rng.below(read.letters.size - first)
  found = screen.app.compare() else panic("there's no reference")
  var marked = List<Change>()
  for at in first..=last {
    if found.difference_at(at) is some(change) { marked.push_unique(change) }
  }

  _ = screen.press(selecting(first + 1, last + 1))
  if marked.is_empty() {
    return screen.expect_refusal(ctrl_t, "no difference in the selection")
  }

  // Typing over each of them in turn gives the same letters, with the labels on the same ones.
  var by_hand = opened(read)
  for change in reverse marked {
    typed = if change.letters.is_empty() { delete } else { dna.spell(change.letters) }
    _ = by_hand.press(selecting(change.start + 1, change.end) + typed)
  }

  _ = screen.taken("")
  after = screen.app.editor.revision
  expect after.gene.letters == by_hand.gene().letters
  expect after.gene.labels.map(samples.reading_order)
    == by_hand.gene().labels.map(samples.reading_order)
  cursor = marked[marked.size - 1].end + after.gene.letters.size - read.letters.size
  expect screen.app.editor.selection() == (cursor, cursor)

  expect screen.title(ctrl_z).contains("at {marked[0].start + 1} of")
  expect screen.app.editor.revision.value == Revision { gene: read }
  _ = screen.press(ctrl_y)
  expect screen.app.editor.revision == after
}
