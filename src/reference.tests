import ./samples

const file = samples.file_with([])

test "a reference is the same letters in FASTA, in GenBank's format or bare" {
  text = each(">a gene\nCCCATGGCCTGA\r\naaagggtaaccc\n", "cccauggccugaaaaggguaaccc", "\n" + file)
  expect dna.spell(parse(text).letters.value) == "CCCATGGCCTGAAAAGGGTAACCC"
}

test "a feature that the editor couldn't keep is no reason to refuse a reference" {
  text = each(
    file.replace("4..21", "4^5"),
    file.replace("4..21", "join(4..21,J00194.1:1..9)"),
    samples.file_with(["/codon_start=4"]),
  )
  expect parse(text) == parse(file)
}

test "a GenBank file with two records, or with letters missing, is refused" {
  text = each(file + file, file.replace("taaccc", "taa"), file.replace("//", ""))
  expect parse(text) fails genbank.BadFile { .. }
}
