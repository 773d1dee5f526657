// Trimming the start of a label that's open there, and taking a difference at it.
// The protein in test/database.gb, after its first amino acid, D.
import random
import ./dna
import ./effect { Effect }
import ./genbank
import ./gene { Gene }
import ./keystrokes {
  backspace, ctrl_d, ctrl_end, ctrl_home, ctrl_l, ctrl_r, ctrl_shift_end, ctrl_t, ctrl_u, ctrl_z,
  delete, go_to, pasted, removing, right, selecting,
}
import ./label
import ./patch { Patch }
import ./revision { Revision }
import ./samples {
  coding_region, database, example, example_letters, patching, protein, reading, replacing,
  standard_code,
}
import ./screens { Screen, comparing, opened_file }

const rest_of_protein = "SNDGSRPGVPERLVPEMCHLRAISKPSKSPLLLSRPCEILSGVGQHRL"

fn Screen.last_effect(self) -> Effect {
  @app.editor.revision.entries.last()?.effect else panic("there's no edit")
}

test "trimming a read's start keeps the rest of its protein, whichever keys do it" {
  var screen = opened_file(database)
  _ = screen.press(
    each(
      delete.repeat(4),
      go_to(5) + backspace.repeat(4),
      selecting(1, 4) + delete,
      selecting(1, 4) + backspace,
    )
  )
  expect reading(screen.gene()) == "join(<1..66,107..>186) from 1"
  expect screen.listed() == ["changes protein: removed CGAT at 1; LWS loses D at 1"]
  expect protein(screen.gene()) == rest_of_protein
  expect coding_region(screen.gene()).details.get("translation") is none
  _ = screen.press(ctrl_z)
  expect screen.app.editor.revision.value == genbank.parse(database).revision
}

test "trimming a read is harmless until it reaches a whole triplet" {
  var screen = opened_file(database)
  others = coding_region(screen.gene()).details.without("codon_start")
  _ = screen.press(delete)
  expect reading(screen.gene()) == "join(<1..69,110..>189) from 1"
  expect screen.last_effect() is :harmless
  expect coding_region(screen.gene()).details.without("codon_start") == others

  _ = screen.press("\r" + delete)
  expect reading(screen.gene()) == "join(<1..68,109..>188) from 3"
  expect screen.last_effect() is :changes_protein and protein(screen.gene()) == rest_of_protein
}

test "a read stays open at its beginning when its first piece goes" {
  var screen = opened_file(database)
  _ = screen.press(removing(1, 70))
  expect reading(screen.gene()) == "<41..>120 from 1" and screen.last_effect() is :changes_protein
  expect protein(screen.gene()) == "ISKPSKSPLLLSRPCEILSGVGQHRL"
}

test "a read stays open at its end when its last piece goes" {
  var screen = opened_file(database)
  _ = screen.press(removing(100, 190))
  expect reading(screen.gene()) == "<1..>70 from 2" and screen.last_effect() is :changes_protein
}

test "a label that doesn't code stays open when its first piece goes, and gets no /codon_start" {
  var screen = opened_file(database)
  expect screen.press(removing(100, 190) + ctrl_z).contains("No edits yet.")
  screen.app.editor.add_label(samples.region("mRNA", "read", "join(<1..70,111..>190)"))
  _ = screen.press(removing(1, 70))
  made = screen.gene().labels.last() else panic("the label is gone")
  expect made.place() == "<41..>120" and made.details.get("codon_start") is none
}

test "a read on the bottom strand is trimmed from the sequence's end" {
  var screen = opened_file(database)
  _ = screen.press(ctrl_r + ctrl_end + backspace.repeat(4))
  expect reading(screen.gene()) == "complement(join(<1..80,121..>186)) from 1"
  expect screen.last_effect() is :changes_protein and protein(screen.gene()) == rest_of_protein
}

test "removing the first letter of a region with a closed beginning shifts it" {
  var screen = opened_file(example)
  _ = screen.press(go_to(13) + delete)
  expect reading(screen.gene()) == "join(13..39,56..156,197..301) from 1"
  expect screen.last_effect() is :shifts_reading
}

test "typing straight after a trim makes it a replacement, which keeps /codon_start" {
  var screen = opened_file(database)
  _ = screen.press(delete.repeat(2) + "t")
  expect reading(screen.gene()) == "join(<1..69,110..>189) from 2"
  expect screen.last_effect() is :shifts_reading
}

test "a paste that only leaves out a read's first letters is a trim" {
  var screen = opened_file(database)
  expect screen.title(selecting(1, 10) + pasted("TCAAAT")).contains("at 7 of")
  expect screen.listed() == ["changes protein: removed CGAT at 1; LWS loses D at 1"]
  expect reading(screen.gene()) == "join(<1..66,107..>186) from 1"
}

test "a read with no /codon_start gets one only when it needs one" {
  (count, expected) = each(
    (1, "join(<1..69,110..>189) from 3"),
    (2, "join(<1..68,109..>188) from 2"),
    (3, "join(<1..67,108..>187) from none"),
  )
  var screen = opened_file(database.replace("/codon_start=2", ""))
  _ = screen.press(delete.repeat(count))
  expect reading(screen.gene()) == expected and screen.last_effect() is :changes_protein
}

test "taking extra letters from a read's start is a trim" {
  read = genbank.parse(database).revision.gene
  var screen = comparing(read, dna.spell(read.letters[4..]))
  expect screen.marks("") == ["1-", "2-", "3-", "4-"]
  _ = screen.press(right.repeat(each(0..4)) + ctrl_t)
  expect screen.listed() == ["changes protein: removed CGAT at 1; LWS loses D at 1"]
  expect screen.gene().labels[2].details.get("codon_start") == "1"
}

test "a read's noisy start is trimmed along with its other differences" {
  read = genbank.parse(database).revision.gene
  var screen = comparing(read, dna.spell(read.letters[4..90] + [:n] + read.letters[90..]))
  expect screen.taken(selecting(1, 100))
    == "changes protein: 90 letters to 87 letters at 1; LWS loses D at 1"
  expect screen.gene().labels[2].place() == "join(<1..66,108..>187)"
  expect screen.gene().labels[2].details.get("codon_start") == "1"
}

// A read of test/database.gb that has five letters for its first four, with that as its reference.
fn noisy_read(start: Str) -> Screen {
  coding = label.Label {
    ..samples.region("CDS", "", "join(<1..71,112..>191)"),
    details: Frozen.of(label.Details { kind: "CDS" }),
  }

  letters = start + dna.spell(genbank.parse_letters(database)[4..])
  comparing(samples.gene_with(letters, [samples.noted(coding, "codon_start", "3")]), database)
}

test "taking a noisy start keeps the rest of the protein, however it's taken" {
  var screen = noisy_read("NNNNN")
  expect reading(screen.gene()) == "join(<1..71,112..>191) from 3"
  expect protein(screen.gene()).starts_with("XSNDGSR")
  expected = "changes protein: NNNNN to CGAT at 1; CDS X1D"
  expect screen.differences("") == [expected]
  expect screen.taken(each(selecting(1, 10), go_to(3), Text(ctrl_d))) == expected
  expect reading(screen.gene()) == "join(<1..70,111..>190) from 2"
  expect protein(screen.gene()).starts_with("DSNDGSR")
}

test "a noisy start is taken alike on the other strand" {
  var screen = noisy_read("NNNNN")
  expect screen.taken(ctrl_r + "<") == "changes protein: NNNNN to ATCG at 187; CDS X1D"
  _ = screen.press(ctrl_r)
  expect screen.gene().letters == genbank.parse_letters(database)
  expect reading(screen.gene()) == "join(<1..70,111..>190) from 2"
  expect protein(screen.gene()).starts_with("DSNDGSR")
}

test "replacing a noisy start by hand leaves /codon_start alone" {
  var screen = noisy_read("NNNNN")
  _ = screen.press(selecting(1, 5) + each(Text("CGAT"), pasted("CGAT")))
  expect screen.listed() == ["shifts reading: NNNNN to CGAT at 1; CDS differs from amino acid 1"]
  expect reading(screen.gene()) == "join(<1..70,111..>190) from 3"
  expect protein(screen.gene()).starts_with("IQMTAAG")
}

test "a later difference still shifts the reading, which moving the region's start puts right" {
  var screen = noisy_read("NGNNN")
  expect screen.taken(selecting(1, 10)).starts_with("shifts reading: NGNNN to CGAT at 1")
  expect reading(screen.gene()) == "join(<1..70,111..>190) from 3"
  expect protein(screen.gene()).starts_with("IQMTAAG")
  _ = screen.press(ctrl_l + "e\t" + ctrl_u + "<3..70,111..>190\r")
  expect reading(screen.gene()) == "join(<3..70,111..>190) from 3"
  expect protein(screen.gene()).starts_with("SNDGSRP")
}

// The place in its triplet of the last letter that the first label reads.
fn last_place(shown: Gene) -> Int {
  coding = shown.labels[0]
  (samples.reading_order(coding).size - coding.details.skipped_letters()) % 3
}

test "taking any noisy start keeps the reading of a region that stays open" (seed: u64) {
  var rng = random.new(seed)
  (lead, noise, wanted) = (30 * rng.below(2), 1 + rng.below(8), 1 + rng.below(8))
  clean = example_letters(1, 90)

  // The noise may begin before the region, and run over several of its pieces.
  var first = lead + 1 + rng.below(noise), place = if rng.below(4) == 0 { "" } else { "<" }
  for _ in 0..rng.below(3) {
    last = first + rng.below(4)
    place += "{first}..{last},"
    first = last + 1 + rng.below(3)
  }

  coding = samples.region("CDS", "read", "{place}{first}..{90 + noise}")
  read = samples.gene_with(
    clean[..lead] + "N".repeat(noise) + clean[lead..70] + "N" + clean[71..],
    [samples.noted(coding, "codon_start", "{1 + rng.below(3)}")],
  )
  var screen = comparing(read, clean[..lead] + "R".repeat(wanted) + clean[lead..])
  (flip, at) = if rng.below(2) == 0 { ("", lead + 1) } else { (ctrl_r, 91 - lead) }
  select_all = ctrl_home + ctrl_shift_end
  line = screen.taken(flip + if rng.below(2) == 0 { go_to(at) } else { select_all })
  _ = screen.press(flip)

  now = screen.gene().labels[0]
  if now.pieces[0].is_open_left {
    expect last_place(screen.gene()) == last_place(read) and not line.starts_with("shifts")
  } else {
    expect now.details == read.labels[0].details
  }
}

test "removals that take an open region's first letters between them are one trim" {
  read = samples.gene_with("ATGGCTTGTAAAGGGAAATAACC", [samples.region("CDS", "a", "<1..4,8..21")])
  trim = Patch([replacing(0, 4, ""), replacing(6, 8, ""), replacing(22, 23, "A")])
  after = Revision { gene: read }.edited(trim, standard_code)
  expect after.entries[0].summary.ends_with("; a loses MG at 1; at a splice site of a")
  expect reading(after.gene) == "<3..15 from 2"
}

test "a taken difference sets /codon_start only at a beginning that's open, and stays so" {
  (place, patch, expected) = each(
    ("<1..21", patching(0, 2, "CCC"), "<1..22 from 2: changes protein"),
    ("1..21", patching(0, 2, "CCC"), "1..22 from none: shifts reading"),
    ("<1..21", patching(1, 3, "CCC"), "<1..22 from none: shifts reading"),
    ("<1..2,5..21", patching(0, 7, "CCCCCC"), "join(<1..2,5..20) from 3: changes protein"),
    ("<3..4,8..21", patching(0, 5, "C"), "4..17 from none: shifts reading"),
    ("<1..6", patching(0, 6, "CCCC"), "<1..4 from none: shifts reading"),
    (
      "<1..4,8..21",
      Patch([replacing(0, 4, ""), replacing(7, 9, "C")]),
      "<4..16 from 2: changes protein",
    ),
  )
  read = samples.gene_with("ATGGCTTGTAAAGGGAAATAACC", [samples.region("CDS", "a", place)])
  after = Revision { gene: read }.edited(Patch.taken(patch.changes), standard_code)
  expect "{reading(after.gene)}: {after.entries[0].effect.words}" == expected
}
