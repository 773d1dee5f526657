import ./samples

fn drawn(shown: Gene, start: Size, end: Size) -> List<Text> {
  row = Row { start, end }
  lines = row.strand_lines(shown.letters, (0, 0)) + row.label_lines(shown, genetic_code.standard())
  lines.map(line => Text(line.map(run => run.text).join("").trim_end()))
}

test "a row has both strands, the protein and the label" {
  expect drawn(samples.opsin(), 0, 30) == [
    "               1 CCATGGCTTGTAAAGGGAAATAACC",
    "                 GGTACCGAACATTTCCCTTTATTGG",
    "               1   [M][A][      W][K][*]",
    "       opsin CDS   >>>>>>>------>>>>>>>>",
  ]
}

test "a region on the bottom strand reads from right to left" {
  expect drawn(samples.opsin().flipped(), 0, 30) == [
    "               1 GGTTATTTCCCTTTACAAGCCATGG",
    "                 CCAATAAAGGGAAATGTTCGGTACC",
    "               5   [*][K][W      ][A][M]",
    "       opsin CDS   <<<<<<<<------<<<<<<<",
  ]
}

test "a triplet carries on from an earlier row, and a row in a gap has no protein" {
  expect drawn(samples.opsin(), 15, 20)[2] == "               3 W][K]"
  expect drawn(samples.opsin(), 10, 15)[2..] == ["       opsin CDS -----"]
}

test "spare letters are dotted, long names are cut, and coding regions come first" {
  labels = [
    samples.region("misc_feature", "a name that is far too long", "2..3"),
    samples.region("CDS", "a", "1..5"),
  ]
  expect drawn(samples.gene_with("ATGCC", labels), 0, 10)[2..]
    == ["               1 [M]..", "           a CDS >>>>>", "a name that is …  >>"]
}

expect [0, 25, 80, 120].map(columns => letters_per_row(columns)) == [1, 8, 60, 100]
