import random
import ./change { Change }
import ./label { Details, Qualifier }
import ./samples { AnyRegion, listed, opsin, patching, replacing, standard_code }
import ./piece

fn entry_for(patch: Patch) -> Text {
  listed(Revision { gene: opsin() }.edited(patch, standard_code))[0]
}

test "an entry says what was done, and what became of the protein" {
  expect entry_for(patching(7, 8, "C")) == "harmless: T to C at 8"
  expect entry_for(patching(5, 6, "T")) == "changes protein: G to T at 6; opsin A2S"
  expect entry_for(patching(15, 16, "A")) == "changes protein: G to A at 16; opsin W3*"
  expect entry_for(patching(5, 5, "GGG"))
    == "changes protein: inserted GGG at 6; opsin gains G at 2"
  expect entry_for(patching(5, 8, "")) == "changes protein: removed GCT at 6; opsin loses A at 2"
  expect entry_for(patching(4, 6, "AA")) == "changes protein: GG to AA at 5; opsin MA to IT at 1"
  expect entry_for(patching(5, 6, ""))
    == "shifts reading: removed G at 6; opsin differs from amino acid 2"
  expect entry_for(patching(0, 25, ""))
    == "changes protein: removed 25 letters at 1; opsin CDS is gone"
}

test "an entry has the worst effect, and names each coding region that's affected" {
  labels = [
    samples.region("CDS", "a", "1..9"),
    samples.region("CDS", "b", "6..11"),
    samples.region("mRNA", "c", "1..3,10..12"),
    samples.region("CDS", "d", "10..12"),
  ]
  line = Revision { gene: samples.gene_with("ATGGCTTGGAAA", labels) }.edited(
    patching(3, 6, ""),
    standard_code,
  ).entries[0]
  expect line.effect is :shifts_reading
  expect line.summary == "removed GCT at 4; a loses A at 2; b differs from amino acid 1"
}

test "a recorded translation is dropped only when its protein changes" {
  recorded = samples.gene_with(dna.spell(opsin().letters), [
    samples.region("5'UTR", "leader", "1..2"),
    samples.noted(opsin().labels[0], "translation", `"MAWK"`),
  ])
  (letters, expected) = each(("A", "MAWK"), ("C", "nothing"))
  after = Revision { gene: recorded }
    .edited(patching(0, 2, ""), standard_code)
    .edited(patching(0, 1, letters), standard_code)
  expect (after.gene.labels[0].details.get("translation") else "nothing") == expected

  // One edit both removes the first label and changes the second.
  cut = Revision { gene: recorded }.edited(patching(0, 3, ""), standard_code)
  expect cut.gene.labels[0].details.get("translation") is none
}

fn effect_of_moving(place: Str) -> Effect {
  moved = samples.region("CDS", "opsin", place)
  Revision { gene: opsin() }.relabeled(0, moved, standard_code).entries[0].effect
}

test "moving a coding region's edges is an edit too" {
  expect effect_of_moving("3..5,6..9,16..24") == :harmless
  expect effect_of_moving(each("6..9,16..23", "3..9,16..22", "complement(3..9,16..23)"))
    == :changes_protein
  expect effect_of_moving(each("3..10,16..23", "4..9,16..24")) == :shifts_reading
}

test "trimming a coding region's last letters shifts nothing" {
  expect entry_for(patching(21, 25, ""))
    == "changes protein: removed AACC at 22; opsin loses * at 5"
}

test "shortening a coding region that reads a letter twice shifts nothing" {
  slipping = samples.gene_with("ATGCTAAA", [samples.region("CDS", "a", "1..3,3..8")])
  shorter = samples.region("CDS", "a", "1..3,3..5")
  expect Revision { gene: slipping }.relabeled(0, shorter, standard_code).entries[0].effect
    == :changes_protein
}

test "three letters that are taken from a region's two ends shift all of it" {
  reordered = samples.gene_with("TGGTAAATGGCT", [samples.region("CDS", "a", "7..12,1..6")])
  after = Revision { gene: reordered }.edited(patching(5, 8, ""), standard_code)
  expect after.entries[0].effect == :shifts_reading
}

test "a changed label keeps its translation only if it keeps its protein" {
  (kind, place, verdict) = each(
    ("CDS", "3..9,16..24", Effect.harmless),
    ("CDS", "6..9,16..23", Effect.changes_protein),
    ("CDS", "3..10,16..23", Effect.shifts_reading),
    ("exon", "3..9,16..23", Effect.changes_protein),
  )
  noted = samples.noted(samples.region(kind, "opsin", place), "note", `"red"`)
  recorded = samples.noted(noted, "translation", `"MAWK"`)
  after = Revision { gene: opsin() }.relabeled(0, recorded, standard_code)
  expect after.entries[0].effect == verdict
  expect after.gene.labels == [if verdict is :harmless { recorded } else { noted }]
}

// Where pieces overlap, a letter has a place in more than one triplet.
fn places_of(letter: (Size, piece.Strand), region: AnyRegion) -> Set<Int> {
  var places = Set<Int>()
  for i, read in samples.reading_order(region.to_label()) {
    if read == letter { places.add((i - region.codon_start).floor_mod(3)) }
  }

  places
}

test "ending any coding region sooner never shifts it" (region: AnyRegion) {
  was = region.to_label()
  before = Revision { gene: samples.gene_with("ATGGCTTGTAAAGGGAAATAACCGTCATCG", [was]) }
  for count in 1..was.pieces.size {
    shorter = Label { ..was, pieces: was.pieces[..count] }
    expect before.relabeled(0, shorter, standard_code).entries[0].effect is not :shifts_reading
  }
}

test "a changed label shifts the reading if a letter gets another place in its triplet" (
  one: AnyRegion,
  other: AnyRegion,
) {
  (was, now) = (one.to_label(), other.to_label())
  before = samples.gene_with("ATGGCTTGTAAAGGGAAATAACCGTCATCG", [was])
  is_shifted = samples.reading_order(was).any(letter => {
    (had, has) = (places_of(letter, one), places_of(letter, other))
    not has.is_empty() and not has.has_any(had)
  })

  is_same = was.protein(before.letters, standard_code) == now.protein(before.letters, standard_code)
  expect Revision { gene: before }.relabeled(0, now, standard_code).entries[0].effect
    == if is_same { :harmless } else if is_shifted { :shifts_reading } else { :changes_protein }
}

test "adding or removing a label matters only if it codes" {
  last = Revision { gene: opsin() }.with_label(
    samples.region("intron", "first", "10..15"),
    standard_code,
  )
    .without_label(0, standard_code)
    .with_label(samples.region("CDS", "short", "3..8"), standard_code)
    .without_label(0, standard_code)
  expect listed(last) == [
    "harmless: labeled first intron at 10..15",
    "changes protein: unlabeled opsin CDS at join(3..9,16..23)",
    "changes protein: labeled short CDS at 3..8",
    "harmless: unlabeled first intron at 10..15",
  ]
}

test "an edit to the ends of an intron is pointed out" {
  at = each(0..25)
  expect entry_for(patching(at, at + 1, "N")).ends_with("; at a splice site of opsin")
    == [9, 10, 13, 14].has(at)
  expect entry_for(patching(at, at, "N")).contains("splice site") == [9, 10, 14, 15].has(at)
}

test "once an intron has been removed, the letters beside it aren't a splice site" {
  spliced = Revision { gene: opsin() }.edited(patching(9, 15, ""), standard_code)
  expect spliced.edited(patching(7, 8, "C"), standard_code).entries[1].summary == "T to C at 8"
}

fn with_open_beginning(region: Label) -> Label {
  var pieces = copy region.pieces
  pieces[0].is_open_left = pieces[0].strand is :top
  pieces[0].is_open_right = pieces[0].strand is :bottom
  Label { ..region, pieces }
}

// Each removal is compared with a slow model, which follows the region a letter at a time.
test "a removal makes up for an open region's first letters, and for no others" (
  region: AnyRegion,
  start: samples.Position,
) {
  is_open = each(true, false)
  was = if is_open { with_open_beginning(region.to_label()) } else { region.to_label() }
  before = Revision { gene: samples.gene_with("ATGGCTTGTAAAGGGAAATAACCGTCATCG", [was]) }
  protein = was.protein(before.gene.letters, standard_code)
  for end in start + 1..=30 {
    // For each letter that's left, how many were read before it.
    var ranks = List<Int>()
    for rank, (at, _) in samples.reading_order(was) {
      if not start <= at < end { ranks.push(rank) }
    }

    after = before.edited(patching(start, end, ""), standard_code)
    expect after.gene.labels.is_empty() == ranks.is_empty()
    now = after.gene.labels.first() else return
    made_up_for = if is_open { ranks[0] } else { 0 }
    expect (now.details.skipped_letters() + made_up_for) % 3 == region.codon_start - 1
    expect (now == with_open_beginning(now)) == is_open

    rest = now.protein(after.gene.letters, standard_code)
    if is_open and ranks[ranks.size - 1] - ranks[0] == ranks.size - 1 {
      expect protein[min((ranks[0] + 3 - region.codon_start) / 3, protein.size)..].starts_with(rest)
    }

    moves = List.filled_by(ranks.size, i => ranks[i] - made_up_for - i)
    expect after.entries[0].effect
      == if rest == protein {
        :harmless
      } else if moves.all(move => move % 3 == 0) {
        :changes_protein
      } else {
        :shifts_reading
      }
  }
}

test "several changes are worded as one replacement, and judged by what they do together" {
  (one, other, expected) = each(
    (replacing(0, 1, ""), replacing(24, 25, ""), "harmless: 25 letters to 23 letters at 1"),
    (replacing(7, 8, "C"), replacing(11, 12, ""), "harmless: TTGTA to CTGT at 8"),
    (
      replacing(5, 6, "T"),
      replacing(11, 11, "C"),
      "changes protein: GCTTGT to TCTTGTC at 6; opsin A2S",
    ),
    (replacing(17, 17, "A"), replacing(19, 20, ""), "harmless: AAA to AAA at 18"),
    (
      replacing(7, 8, "C"),
      replacing(14, 15, "C"),
      "harmless: TTGTAAAG to CTGTAAAC at 8; at a splice site of opsin",
    ),
  )
  expect entry_for(Patch([one, other])) == expected
}

test "changes that shift the reading, and then shift it back, are a shift" {
  expect entry_for(Patch([replacing(5, 6, ""), replacing(18, 18, "C")]))
    == "shifts reading: 13 letters to 13 letters at 6; opsin differs from amino acid 2"
}

// A letter of the edited sequence. It belongs to the pieces that had the letters at both `owners`,
// which differ only for an inserted letter.
type Traced { base: Base, owners: (Int, Int), change: Change? }

fn traced(letters: [Base], patch: Patch) -> List<Traced> {
  var made = List<Traced>()
  for at in 0..=letters.size {
    for change in patch.changes.filter(change => change.start == at) {
      for i, base in change.letters {
        owner = min(at + i, change.end - 1)
        made.push(Traced { base, owners: (owner, max(owner, at)), change })
      }
    }

    if at < letters.size and patch.changes.all(change => not change.start <= at < change.end) {
      made.push(Traced { base: letters[at], owners: (at, at), change: none })
    }
  }

  made
}

// Counts the letters that a region reads before the first that isn't removed, and before the first
// that's past any replacement of that one.
fn beginning_of(region: Label, patch: Patch) -> (Size, Size) {
  changes = samples.reading_order(region).map(((at, _)) => {
    patch.changes.find_where(change => change.start <= at < change.end)
  })

  var kept: Size = 0
  while changes.get(kept) is some(some(index)) and patch.changes[index].letters.is_empty() {
    kept += 1
  }

  var past = kept
  while changes.get(past) is some(some(index)) and changes[kept] == index { past += 1 }
  (kept, past)
}

// A slow model, which follows a coding region a letter at a time.
fn check_patch(was: Label, is_open: Bool, patch: Patch) {
  before = Revision { gene: samples.gene_with("ATGGCTTGTAAAGGGAAATAACCGTCATCG", [was]) }
  after = before.edited(patch, standard_code)
  letters = traced(before.gene.letters, patch)
  expect after.gene.letters == letters.map(letter => letter.base)

  // `moves` has how much later each letter that's left is read, and each run of new ones ends.
  var order = List<(Size, piece.Strand)>(), moves = List<Int>(), earlier = 0

  // These count the new letters that come before the old one at `resumed`, and their moves.
  var first_letters = 0, first_moves = 0
  (first_kept, resumed) = beginning_of(was, patch)
  for part in was.pieces {
    is_top = part.strand is :top
    own = List
      .filled_by(letters.size, i => Size(if is_top { i } else { letters.size - 1 - i }))
      .filter(at => part.start <= letters[at].owners.0 and letters[at].owners.1 < part.end)
    for i, at in own {
      order.push((at, part.strand))
      letter = letters[at]
      if letter.change is not none
          and i + 1 < own.size
          and letters[own[i + 1]].change == letter.change {
        continue
      }

      span = letter.change else Change { start: letter.owners.0, end: letter.owners.0 + 1 }
      old_letters = List.filled_by(part.size(), n => part.start + n)
      read = old_letters.count(other => if is_top { other < span.end } else { other >= span.start })
      moves.push(order.size - (earlier + read))
      if earlier + read <= resumed { (first_letters, first_moves) = (order.size, moves.size) }
    }

    earlier += part.size()
  }

  now = after.gene.labels.first() else {
    expect order.is_empty() and after.entries[0].effect is :changes_protein
    return
  }

  expect samples.reading_order(now) == order and first_kept < earlier
  trimmed = if is_open { first_kept } else { 0 }
  if trimmed > 0 { expect now == with_open_beginning(now) }

  is_renewed = patch.is_taken and is_open and now == with_open_beginning(now) and resumed < earlier
  lost = if is_renewed { resumed - first_letters } else { trimmed }
  if is_renewed { moves.remove_range(0, first_moves) }
  expect (now.details.skipped_letters() + lost).floor_mod(3) == was.details.skipped_letters()

  expect after.entries[0].effect
    == if now.protein(after.gene.letters, standard_code)
        == was.protein(before.gene.letters, standard_code) {
          :harmless
        } else if moves.all(move => (move + lost) % 3 == 0) {
          :changes_protein
        } else {
          :shifts_reading
        }
}

test "any changes together move a coding region, and are judged, letter by letter" (
  region: AnyRegion,
  is_open: Bool,
  seed: u64,
) {
  var rng = random.new(seed)
  was = if is_open { with_open_beginning(region.to_label()) } else { region.to_label() }
  for _ in 0..50 {
    by_hand = samples.drawn_patch(edit rng, 30)
    check_patch(was, is_open, by_hand)
    check_patch(was, is_open, Patch.taken(by_hand.changes))
  }
}
