import ./genetic_code
import ./samples

const example: Str = embed "../examples/opsin.gb"

fn problem_with(from: Str, to: Str) -> Text {
  _ = parse(example.replace(from, to)) catch e { return "{e}" }
  "nothing"
}

test "the example's coding region reads as the protein that it records" {
  found = parse(example).revision.gene
  expect found.labels.map(region => region.details.name()) == ["5'UTR", "LWS", "tuning site", "R1"]

  coding = found.labels[1]
  recorded = (coding.details.get("translation") else "").replace(" ", "")
  expect genetic_code.spell(coding.protein(found.letters, genetic_code.standard())) == "{recorded}*"
}

expect parse(example.replace("\n", "\r\n")) == parse(example)
expect parse(example.replace("demo_opsin", "bpnt1")).header.name == "bpnt1"

test "a slash inside quotes doesn't begin a qualifier" {
  found = parse(example.replace("tuning site", "red\n{" ".repeat(21)}/green"))
  expect found.revision.gene.labels[2].details.name() == "red /green"
}

test "a damaged file is refused, with its line" {
  expect problem_with("LOCUS", ">")
    == "line 1: a GenBank file begins with LOCUS, a name and a length in bp"
  expect problem_with("340 bp", "341 bp") == "line 22: there are 340 letters, but LOCUS says 341"
  expect problem_with("//\n", "") == "line 21: the file ends before its sequence and // do"
  expect problem_with("//\n", "//\nLOCUS") == "line 23: the file goes on after its first record"
  expect problem_with(" 61 ", " 61 -") == "line 17: '-' isn't a DNA letter"
  expect problem_with("95..97", "95..341") == "line 11: 95..341 runs past the last letter"
  expect problem_with("95..97", "95^96")
    == "line 11: the location 95^96 isn't made of this sequence's letters"
  expect problem_with("start=1", "start=4") == "line 6: codon_start has to be 1, 2 or 3"
  expect problem_with(`site"`, "site") == "line 13: a quote above this isn't closed"
}

fn reads_back(record: Record) -> Bool { parse(format(record.header, record.revision)) == record }

test "a file that wasn't edited is written as it was read" {
  record = parse(example)
  expect format(record.header, record.revision) == example
}

test "a long location is wrapped, and reads back" {
  place = List.filled_by(40, i => "{i * 5 + 1}..{i * 5 + 3}").join(",")
  long = Revision {
    gene: samples.gene_with("A".repeat(200), [samples.region("CDS", "long", place)]),
  }

  expect format(Header { name: "long" }, long).lines().all(line => line.size <= 79)
  expect reads_back(Record { header: Header { name: "long" }, revision: long })
}

type Step = flip | splice(at: u16, removed: u8, letters: List<Base>)

test "the letters, labels and edits read back after any edits" (steps: List<Step>) {
  var record = parse(example)
  code = genetic_code.standard()
  for step in steps {
    length = record.revision.gene.letters.size
    record.revision = match step {
      :flip => record.revision.flipped()
      :splice(at, removed, letters) => {
        start = at % (length + 1)
        record.revision.edited(
          samples.replacing(start, min(start + removed, length), dna.spell(letters)),
          code,
        )
      }
    }
  }

  expect reads_back(record)
}

test "a damaged file is refused, or else what was read survives a save" (at: u16, byte: u8?) {
  var bytes = copy example.bytes
  if byte is some(other) {
    bytes[at % bytes.size] = other
  } else {
    _ = bytes.remove(at % bytes.size)
  }

  record = parse(bytes.utf8_lossy()) catch BadFile(_) { return }
  expect reads_back(record)
}
