import ./genetic_code
import ./samples { database, example, standard_code }

const base_count = "BASE COUNT       39 a     51 c     55 g     44 t      1 others\n"

const with_places = samples.file_with([
  "/transl_except=(pos:10..12,aa:Sec)",
  "/anticodon=(pos:complement(join(5,\n20..21)),aa:Leu,seq:taa)",
])

fn problem_with(from: Str, to: Str) -> Text {
  _ = parse(example.replace(from, to)) catch e { return "{e}" }
  "nothing"
}

test "the example's coding region reads as the protein that it records" {
  found = parse(example).revision.gene
  expect found.labels.map(region => region.details.name()) == ["5'UTR", "LWS", "tuning site", "R1"]

  coding = found.labels[1]
  recorded = (coding.details.get("translation") else "").replace(" ", "")
  expect genetic_code.spell(coding.protein(found.letters, standard_code)) == "{recorded}*"
}

expect parse(example.replace("\n", "\r\n")) == parse(example)
expect parse(example.replace("demo_opsin", "bpnt1")).header.name == "bpnt1"

test "a slash inside quotes doesn't begin a qualifier" {
  found = parse(example.replace("tuning site", "red\n{" ".repeat(21)}/green"))
  expect found.revision.gene.labels[2].details.name() == "red /green"
}

test "a damaged file is refused, with its line" {
  expect problem_with("LOCUS", ">")
    == "line 1: a GenBank file begins with LOCUS, a name and a length in bp"
  expect problem_with("340 bp", "341 bp") == "line 22: there are 340 letters, but LOCUS says 341"
  expect problem_with("//\n", "") == "line 21: the file ends before its sequence and // do"
  expect problem_with("//\n", "//\nLOCUS") == "line 23: the file goes on after its first record"
  expect problem_with(" 61 ", " 61 -") == "line 17: '-' isn't a DNA letter"
  expect problem_with("95..97", "95..341") == "line 11: 95..341 runs past the last letter"
  expect problem_with("95..97", "95^96")
    == "line 11: the location 95^96 isn't made of this sequence's letters"
  expect problem_with("start=1", "start=4") == "line 6: codon_start has to be 1, 2 or 3"
  expect problem_with(`site"`, "site") == "line 13: a quote above this isn't closed"
  expect problem_with(`R1"`, "R1") == "line 15: a quote above this isn't closed"
  expect problem_with("5'UTR ", "      ") == "line 5: this belongs to no feature"
  expect problem_with("=1\n", "\n{" ".repeat(21)}1\n") == "line 9: this belongs to no qualifier"
  expect problem_with("     primer", "{base_count}     primer")
    == "line 14: this belongs under FEATURES"
  expect problem_with("     primer", "{base_count}  primer")
    == "line 14: this belongs to no feature"
}

fn reads_back(record: Record) -> Bool { parse(format(record.header, record.revision)) == record }

fn resaved(text: Str) -> Text {
  record = parse(text)
  format(record.header, record.revision)
}

test "a file that wasn't edited is written as it was read" {
  text = each(example, database, database.replace("\n\n", "\n{" ".repeat(12)}\n"))
  expect resaved(text) == text
}

test "a save drops BASE COUNT, and nothing else" {
  next = each("FEATURES  ", "CONTIG  ", "ORIGIN  ")
  expect resaved(database.replace(next, base_count + next)) == database
}

test "a database's features are understood" {
  found = parse(database).revision.gene
  expect found.labels.map(region => region.details.title())
    == ["source", "LWS gene", "LWS CDS", "variation", "misc_binding"]

  coding = found.labels[2]
  expect genetic_code.spell(coding.protein(found.letters, standard_code))
    == (coding.details.get("translation") else "").replace(" ", "")
  expect coding.details.qualifiers.map(qualifier => qualifier.key)
    == ["gene", "note", "note", "codon_start", "transl_table", "translation"]
}

test "an edit changes only the lines of the file that it has to" {
  record = parse(database)
  edited = record.revision.edited(samples.patching(180, 190, "ATC"), standard_code)
  expected = database
    .replace(" 190 bp", " 183 bp")
    .replace(
      "\nFEATURES",
      "\nCOMMENT     Edit (shifts reading): ATCGACTTTT to ATC at 181; LWS differs from amino acid 48\nFEATURES",
    )
    .replace(" 1..190", " 1..183")
    .replace(">190", ">183")
    .replace("{" ".repeat(21)}/translation=\"DSNDGSRPGVPERLVPEMCHLRAISKPSKSPLLLSRPCEILSGV\n", "")
    .replace("{" ".repeat(21)}GQHRL\"\n", "")
    .replace("181 atcgactttt", "181 atc")
  expect format(record.header, edited) == expected
}

test "a long location is wrapped, and reads back" {
  place = List.filled_by(40, i => "{i * 5 + 1}..{i * 5 + 3}").join(",")
  long = Revision {
    gene: samples.gene_with("A".repeat(200), [samples.region("CDS", "long", place)]),
  }

  expect format(Header { name: "long" }, long).lines().all(line => line.size <= 79)
  expect reads_back(Record { header: Header { name: "long" }, revision: long })
}

type Step =
  | flip
  | splice(at: u16, removed: u8, letters: List<Base>)
  | add_label(samples.AnyRegion)
  | move_label(index: u8, samples.AnyRegion)
  | remove_label(index: u8)

test "the letters, labels and edits read back after any edits" (steps: List<Step>) {
  var record = parse(each(example, database))
  for step in steps {
    length = record.revision.gene.letters.size
    labels = copy record.revision.gene.labels
    record.revision = match step {
      :add_label(region) if length >= 30 =>
        record.revision.with_label(region.to_label(), standard_code)
      :move_label(index, region) if length >= 30 and labels.size > 0 => {
        moved = Label { ..labels[index % labels.size], pieces: region.to_label().pieces }
        record.revision.relabeled(index % labels.size, moved, standard_code)
      }
      :remove_label(index) if labels.size > 0 =>
        record.revision.without_label(index % labels.size, standard_code)
      :add_label(_) | :move_label(_, _) | :remove_label(_) => continue
      :flip => record.revision.flipped()
      :splice(at, removed, letters) => {
        start = at % (length + 1)
        record.revision.edited(
          samples.patching(start, min(start + removed, length), dna.spell(letters)),
          standard_code,
        )
      }
    }
  }

  // Neither file had any entries, so they all go just above the features.
  record.header.opening.grow_by(record.revision.entries.size, :entry)
  expect reads_back(record)
}

test "a damaged file is refused, or else what was read survives a save" (at: u16, byte: u8?) {
  var bytes = copy each(example, database, with_places).bytes
  if byte is some(other) {
    bytes[at % bytes.size] = other
  } else {
    _ = bytes.remove(at % bytes.size)
  }

  record = parse(bytes.utf8_lossy()) catch BadFile(_) { return }
  expect reads_back(record)
}

test "a file with a line out of place is refused, or else a save loses none of its lines" {
  lines = database.replace("CONTIG", base_count + "CONTIG").lines()
  for from in 0..lines.size {
    for to in 0..lines.size {
      var moved = copy lines
      moved.insert(to, moved.remove(from))
      record = parse(moved.join("\n")) catch BadFile(_) { continue }
      saved = format(record.header, record.revision)
      expect reads_back(record) and not saved.contains("BASE COUNT")
      for line in moved {
        is_letters = line.words().first()?.to_int() is not none
        expect saved.contains(line.trim()) or is_letters or line.starts_with("BASE COUNT")
      }
    }
  }
}

test "a qualifier that's indented with tabs doesn't hide the features below it" {
  expect problem_with("{" ".repeat(21)}/gene", "\t\t     /gene")
    == "line 7: a line among the features has to begin with spaces"
}

// What's kept as text is neither shown nor moved by an edit.
test "wherever a line is moved, removed or indented anew, no feature is kept as mere text" {
  lines = database.lines()
  of_features = lines.filter(line => line.trim().starts_with("/") or line.bytes.skip(0, " ") == 5)
  from = each(0..lines.size)
  var others = copy lines
  line = others.remove(from)

  var damaged: List<Text> = [others.join("\n")]
  for to in 0..lines.size {
    damaged.push((others[..to] + [line] + others[to..]).join("\n"))
  }

  for indent in ["", "\t", " ", "\u{a0}"] {
    damaged.push(database.replace("\n{line}\n", "\n{indent}{line.trim()}\n"))
  }

  for text in damaged {
    header = parse(text).header catch BadFile(_) { continue }
    above = header.opening.filter_map(kept => if kept is :text(written) { written } else { none })
    for kept in above + header.closing {
      expect not of_features.any(own => kept.ends_with(own.trim()))
    }
  }
}

// Opens a file, inserts a letter at this position, and saves it.
fn with_inserted(text: Str, letter: Str, position: Size) -> Text {
  record = parse(text)
  change = samples.patching(position - 1, position - 1, letter)
  format(record.header, record.revision.edited(change, standard_code))
}

test "a line that carries on an edit's COMMENT stays under it" {
  first = "COMMENT     Edit (harmless): inserted A at 5\n"
  annotated = with_inserted(with_inserted(example, "A", 5), "C", 8)
    .replace(first, "{first}            Confirmed by a second read.\n")
  expect annotated.contains("Confirmed") and resaved(annotated) == annotated
  expect with_inserted(annotated, "G", 2).lines()[3..=7] == [
    "COMMENT     Edit (harmless): inserted A at 5",
    "            Confirmed by a second read.",
    "COMMENT     Edit (harmless): inserted C at 8",
    "COMMENT     Edit (harmless): inserted G at 2",
    "FEATURES             Location/Qualifiers",
  ]
}

table Line  | text: Str                                  | carries_on: Bool {
  harmless  | "COMMENT     Edit (harmless): one "        | false
  shift     | "COMMENT     Edit (shifts reading): another" | false
  comment   | "COMMENT     Edit (by hand): not an entry" | false
  reference | "REFERENCE   1"                            | false
  indented  | "            Confirmed by a second read. " | true
  tabbed    | "\tAnd by a third."                        | true
  blank     | ""                                         | true
}

fn file_above(lines: [Str], length: Size) -> Text {
  bare = format(Header { name: "a" }, Revision { gene: samples.gene_with("A".repeat(length), []) })
  bare.replace("FEATURES", lines.map(line => "{line}\n").join("") + "FEATURES")
}

test "a save keeps any lines above the features, and lists new edits after the old" (
  lines: List<Line>,
) {
  var expected = lines.map(line => line.text), at = lines.size
  text = file_above(expected, 1)
  expect resaved(text) == text

  if lines.find_last_where(line => line is :harmless | :shift) is some(last) {
    at = last + 1
    while at < lines.size and lines[at].carries_on { at += 1 }
  }

  expected.insert(at, "COMMENT     Edit (harmless): inserted A at 1")
  expect with_inserted(text, "A", 1) == file_above(expected, 2)
}
