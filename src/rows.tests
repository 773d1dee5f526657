import ./samples { AnyRegion, Position, standard_code }

fn drawn(shown: Gene, start: Size, end: Size) -> List<Text> {
  row = Row { start, end }
  lines = row.strand_lines(shown.letters, (0, 0)) + row.label_lines(shown, standard_code)
  lines.map(line => Text(line.map(run => run.text).join("").trim_end()))
}

test "a row has both strands, the protein and the label" {
  expect drawn(samples.opsin(), 0, 30) == [
    "               1 CCATGGCTTGTAAAGGGAAATAACC",
    "                 GGTACCGAACATTTCCCTTTATTGG",
    "               1   [M][A][      W][K][*]",
    "       opsin CDS   >>>>>>>------>>>>>>>>",
  ]
}

test "a region on the bottom strand reads from right to left" {
  expect drawn(samples.opsin().flipped(), 0, 30) == [
    "               1 GGTTATTTCCCTTTACAAGCCATGG",
    "                 CCAATAAAGGGAAATGTTCGGTACC",
    "               5   [*][K][W      ][A][M]",
    "       opsin CDS   <<<<<<<<------<<<<<<<",
  ]
}

test "amino acids are under their own letters when a region starts partway through a triplet" {
  (codon_start, forward, flipped) = each(
    ("1", "[M][A][      W][K][*]", "[*][K][W      ][A][M]"),
    ("2", ".[W][L]      [G][N]..", "..[N][G]      [L][W]."),
    ("3", "..[G][L      ][E][I].", ".[I][E][      L][G].."),
  )
  shown = samples.gene_with(dna.spell(samples.opsin().letters), [
    samples.noted(samples.opsin().labels[0], "codon_start", codon_start),
  ])
  expect drawn(shown, 0, 30)[2][margin + 2..] == forward
  expect drawn(shown.flipped(), 0, 30)[2][margin + 2..] == flipped
}

test "a triplet carries on from an earlier row, and a row in a gap has no protein" {
  expect drawn(samples.opsin(), 15, 20)[2] == "               3 W][K]"
  expect drawn(samples.opsin(), 10, 15)[2..] == ["       opsin CDS -----"]
}

test "where pieces overlap, a row is numbered by the amino acid that's shown" {
  slipping = samples.gene_with("ATGCTAAA", [samples.region("CDS", "a", "1..3,3..8")])
  expect drawn(slipping, 2, 8)[2] == "               2 [A][K]"
}

test "coding regions that overlap each have their own protein" {
  labels = [
    samples.region("CDS", "a", "1..6"),
    samples.region("exon", "b", "2..3"),
    samples.region("CDS", "c", "complement(1..6)"),
  ]
  expect drawn(samples.gene_with("ATGGCT", labels), 0, 10)[2..] == [
    "               1 [M][A]",
    "           a CDS >>>>>>",
    "               2 [H][S]",
    "           c CDS <<<<<<",
    "          b exon  >>",
  ]
}

test "spare letters are dotted, long names are cut, and coding regions come first" {
  labels = [
    samples.region("misc_feature", "a name that is far too long", "2..3"),
    samples.region("CDS", "a", "1..5"),
  ]
  expect drawn(samples.gene_with("ATGCC", labels), 0, 10)[2..]
    == ["               1 [M]..", "           a CDS >>>>>", "a name that is …  >>"]
}

// These have stops in several frames on both strands, and a letter that's uncertain.
const thirty_letters = "ATGTAACTTAGCTGATTACNGGTCATAGCC"

// What a slow model draws under one letter.
type Mark { char: Char, number: Int? = none, is_past_stop: Bool = false }

// Goes along the region three letters at a time, and writes under each letter as it's read.
fn marks_of(drawn_region: AnyRegion, letters: [Base]) -> List<Mark> {
  order = samples.reading_order(drawn_region.to_label())
  skipped = min(drawn_region.codon_start - 1, order.size)
  var marks = List.filled(letters.size, Mark { char: ' ' }), is_past_stop = false
  for (at, _) in order[..skipped] { marks[at] = Mark { char: '.' } }
  for index, triplet in order[skipped..].chunks(3) {
    [first, middle, last] = triplet else {
      for (at, _) in triplet { marks[at] = Mark { char: '.' } }
      break
    }

    bases = triplet.map(((at, strand)) => if strand is :top {
      letters[at]
    } else {
      dna.complement(letters[at])
    })

    residue = standard_code.read(bases[0], bases[1], bases[2])
    number = index + 1
    marks[first.0] = Mark { char: if first.1 is :top { '[' } else { ']' }, number }
    marks[middle.0] = Mark { char: residue.letter(), number, is_past_stop }
    marks[last.0] = Mark { char: if last.1 is :top { ']' } else { '[' }, number }
    if residue is :stop { is_past_stop = true }
  }

  marks
}

fn any_row(one: Position, other: Position) -> Row {
  Row { start: min(one, other), end: max(one, other) + 1 }
}

test "any row of any coding region has what a slow model draws" (
  region: AnyRegion,
  one: Position,
  other: Position,
) {
  shown = samples.gene_with(thirty_letters, [region.to_label()])
  row = any_row(one, other)
  lines = row.label_lines(shown, standard_code)
  marks = copy marks_of(region, shown.letters)[row.start..row.end]
  if marks.all(mark => mark.char == ' ') {
    expect lines.size <= 1
    return
  }

  expect lines.size == 2
  protein = lines[0]
  expect protein[1..].map(run => run.text) == marks.map(mark => "{mark.char}")
  expect protein[0].text.trim().to_int() == marks.filter_map(mark => mark.number).first()
  for at, mark in marks {
    style = protein[1 + at].style
    expect (style.background == Color.red) == (mark.char == '*')
    expect (style.bold and not style.dim)
      == (mark.char == '*' or (mark.char is 'A'..='Z' and not mark.is_past_stop))
  }
}

test "a label's bar is under its own letters, in any row" (
  region: AnyRegion,
  one: Position,
  other: Position,
) {
  exon = Label { ..samples.region("exon", "any", "1"), pieces: region.to_label().pieces }
  order = samples.reading_order(exon)
  row = any_row(one, other)
  var bar = ""
  for at in row.start..row.end {
    bar += match order.last_where(((position, _)) => position == at) {
      some((_, strand)) => if strand is :top { ">" } else { "<" }
      none => if order.any(((left, _)) => left < at) and order.any(((right, _)) => right > at) {
        "-"
      } else {
        " "
      }
    }
  }

  expect drawn(samples.gene_with(thirty_letters, [exon]), row.start, row.end)[2..]
    == if bar.is_blank() { [] } else { ["        any exon {bar}".trim_end()] }
}

test "just the selected letters are highlighted" (one: Position, other: Position) {
  (start, end) = (min(one, other), max(one, other))
  top = Row { start: 10, end: 20 }.strand_lines(dna.parse(thirty_letters), (start, end))[0]
  expect top[1..].map(run => run.style.reverse) == List.filled_by(10, i => start <= 10 + i < end)
}

expect [0, 25, 80, 120].map(columns => letters_per_row(columns)) == [1, 8, 60, 100]
