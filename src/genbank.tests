import ./genetic_code

const example: Str = embed "../examples/opsin.gb"

fn problem_with(from: Str, to: Str) -> Text {
  _ = parse(example.replace(from, to)) catch e { return "{e}" }
  "nothing"
}

test "the example's coding region reads as the protein that it records" {
  found = parse(example).revision.gene
  expect found.labels.map(region => region.details.name()) == ["5'UTR", "LWS", "tuning site", "R1"]

  coding = found.labels[1]
  recorded = (coding.details.get("translation") else "").replace(" ", "")
  expect genetic_code.spell(coding.protein(found.letters, genetic_code.standard())) == "{recorded}*"
}

expect parse(example.replace("\n", "\r\n")) == parse(example)
expect parse(example.replace("demo_opsin", "bpnt1")).header.name == "bpnt1"

test "a slash inside quotes doesn't begin a qualifier" {
  found = parse(example.replace("tuning site", "red\n{" ".repeat(21)}/green"))
  expect found.revision.gene.labels[2].details.name() == "red /green"
}

test "a damaged file is refused, with its line" {
  expect problem_with("LOCUS", ">")
    == "line 1: a GenBank file begins with LOCUS, a name and a length in bp"
  expect problem_with("340 bp", "341 bp") == "line 22: there are 340 letters, but LOCUS says 341"
  expect problem_with("//\n", "") == "line 21: the file ends before its sequence and // do"
  expect problem_with("//\n", "//\nLOCUS") == "line 23: the file goes on after its first record"
  expect problem_with(" 61 ", " 61 -") == "line 17: '-' isn't a DNA letter"
  expect problem_with("95..97", "95..341") == "line 11: 95..341 runs past the last letter"
  expect problem_with("95..97", "95^96")
    == "line 11: the location 95^96 isn't made of this sequence's letters"
  expect problem_with("start=1", "start=4") == "line 6: codon_start has to be 1, 2 or 3"
  expect problem_with(`site"`, "site") == "line 13: a quote above this isn't closed"
}
