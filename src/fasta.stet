// Reads a FASTA file, or bare letters, as the start of a new record.
import ./dna
import ./genbank { Header, Record }
import ./gene { Gene }
import ./revision { Revision }

pub data SeveralSequences {}

pub SeveralSequences is Shown {
  fn text(self) -> Text { "it holds more than one sequence" }
}

pub fn parse(text: Str, name: Str) -> Record {
  var header = Header { name }, letters = List<dna.Base>()
  for line in text.replace("\r", "\n").lines() {
    if line.strip_prefix(">") is some(description) {
      if not (header.opening.is_empty() and letters.is_empty()) { fail SeveralSequences {} }
      header.opening.push(:text("DEFINITION  {description.trim()}"))
    } else {
      letters.append(dna.parse(line))
    }
  }

  Record { header, revision: Revision { gene: Gene.new(letters) } }
}

test "the description and the letters are kept" {
  record = parse(">LWS exon 1\nATG\r\ngcn\n", "lws")
  expect record.header.opening == [:text("DEFINITION  LWS exon 1")]
  expect dna.spell(record.revision.gene.letters) == "ATGGCN"
}

test "a file reads the same however its lines end" {
  text = ">LWS exon 1\nATG\ngcn\n"
  expect parse(text.replace("\n", each("\r", "\r\n")), "lws") == parse(text, "lws")
}

expect parse(">a\nATG\n>b\nATG", "lws") fails SeveralSequences {}
