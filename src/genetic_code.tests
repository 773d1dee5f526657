const mitochondrial_table: Str = embed "../tables/vertebrate-mitochondrial.txt"

fn protein(code: Code, letters: Str) -> Text { spell(code.translate(dna.parse(letters))) }

test "triplets are read past a stop, and spare letters aren't read" {
  expect protein(standard(), "ATG AAC GGC TAA TGG CC") == "MNG*W"
  expect protein(standard(), "AT") == ""
}

// This is the textbook's table from amino acids to triplets, which covers all 64.
test "the standard table is the standard code" {
  code = standard()
  expect protein(code, "GCN CGN AGR AAY GAY TGY CAR GAR GGN CAY ATH CTN TTR") == "ARRNDCQEGHILL"
  expect protein(code, "AAR ATG TTY CCN TCN AGY ACN TGG TAY GTN TAR TGA") == "KMFPSSTWYV**"
}

test "a triplet that could mean two things is unknown, and unlike other unknowns" {
  code = standard()
  expect protein(code, "ATN NNN TRG") == "XXX"
  expect code.read(:a, :n, :a) != code.read(:c, :n, :a)
}

test "another table reads the same letters differently" {
  expect protein(standard(), "TGA ATA AGA AGG") == "*IRR"
  expect protein(parse(mitochondrial_table), "TGA ATA AGA AGG") == "WM**"
}

test "a table may be in small letters, or in RNA's" {
  expect parse(standard_table.replace("TTT F", "uuu f")) == standard()
}

test "a table has to give each triplet one meaning" {
  expect parse(standard_table.replace("ATG M", "")) fails BadTable.missing("ATG")
  expect parse(standard_table + "AUG I") fails BadTable.repeated("ATG")
  expect parse("ATN M") fails BadTable.not_a_triplet("ATN")
  expect parse(each("ATG", "ATG Met", "ATG 1")) fails BadTable.no_amino_acid("ATG")
}
