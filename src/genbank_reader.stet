part of genbank

pub data BadFile { line: Int, problem: Text }

pub BadFile is Shown {
  fn text(self) -> Text { "line {@line}: {@problem}" }
}

// A feature as it's written, before its location has been understood.
type Feature { line: Int, kind: Text, place: Text, qualifiers: List<Qualifier> = [] }

type Section = locus | opening | features | closing | letters | ended

// How GenBank's other entries begin. Only one of these can end the features.
const keywords = [
  "DEFINITION", "ACCESSION", "VERSION", "DBLINK", "KEYWORDS", "SEGMENT", "SOURCE", "REFERENCE",
  "COMMENT", "PRIMARY", "BASE COUNT", "CONTIG", "WGS", "TSA", "TLS", "ORIGIN", "//",
]

type Reader {
  section: Section = :locus,
  line: Int = 1,
  header: Header = Header { name: "" },
  declared_length: Int = 0,
  entries: List<Frozen<Entry>> = [],
  features: List<Feature> = [],
  is_in_quotes: Bool = false,
  letters: List<Base> = [],
}

pub fn parse(text: Str) -> Record { read_all(text).into_record() }

// This accepts a file whose features couldn't be made into labels.
pub fn parse_letters(text: Str) -> List<Base> { read_all(text).letters }

fn read_all(text: Str) -> Reader {
  var reader = Reader {}
  for index, line in text.lines() {
    reader.line = index + 1
    reader.read_line(line)
  }

  reader.check_end()
  reader
}

fn Reader.error(self, problem: Str) -> BadFile { BadFile { line: @line, problem } }

fn Reader.read_line(edit self, line: Str) {
  // A blank line in a COMMENT separates its paragraphs.
  if line.is_blank() and @section is not :opening { return }

  if @section is :features and not line.starts_with(" ") {
    if @is_in_quotes { fail @error("a quote above this isn't closed") }
    if not keywords.any(keyword => line.starts_with(keyword)) {
      fail @error("a line among the features has to begin with spaces")
    }

    @section = :closing
  }

  match @section {
    :locus => @read_locus(line)
    :opening | :closing if line.strip_prefix("ORIGIN") is some(origin) => {
      @header.origin = origin
      @section = :letters
    }
    // BASE COUNT is obsolete, and any edit would make it wrong.
    :opening | :closing if line.starts_with("BASE COUNT") => {}
    :opening if line.starts_with("FEATURES") => @section = :features
    // If this were kept as text, it wouldn't be shown, and an edit wouldn't move it.
    :opening | :closing if is_laid_out_as_feature(line) =>
      fail @error("this belongs under FEATURES")
    :opening => @read_opening(line)
    :features => @read_feature(line)
    :closing => @read_closing(line)
    :letters if line.trim() == "//" => @section = :ended
    :letters => @letters.append(dna.parse(line) catch e { fail @error("{e}") })
    :ended => fail @error("the file goes on after its first record")
  }
}

// Outside the features, a line is indented by at most 3 spaces, or else by 12 as it carries on.
fn is_laid_out_as_feature(line: Str) -> Bool {
  indent = line.bytes.skip(0, " ")
  if indent == detail_column { return line.trim_start().starts_with("/") }
  indent == kind_column
    and line.words().list() is [_, place]
    and place.bytes.any(byte => byte.is_digit())
}

fn Reader.read_locus(edit self, line: Str) {
  ["LOCUS", name, length, "bp", ..] = line.words().list()
    else fail @error("a GenBank file begins with LOCUS, a name and a length in bp")

  @declared_length = length.to_int() else fail @error("{length} isn't a length")
  var molecule = line
  for word in ["LOCUS", name, length, "bp"] { molecule = molecule.trim_start().trim_prefix(word) }
  @header = Header { name, molecule }
  @section = :opening
}

fn Reader.read_closing(edit self, line: Str) {
  // Once the BASE COUNT above it was dropped, this would read back as part of the features.
  if @header.closing.is_empty() and line.starts_with(" ") {
    fail @error("this belongs to no feature")
  }

  @header.closing.push(line)
}

fn Reader.read_feature(edit self, line: Str) {
  content = line.trim()
  if line.size - line.trim_start().size < detail_column and not content.starts_with("/") {
    if @is_in_quotes { fail @error("a quote above this isn't closed") }
    (kind, place) = content.cut(' ')
    return @features.push(Feature { line: @line, kind, place: (place else "").trim() })
  }

  if @features.is_empty() { fail @error("this belongs to no feature") }
  edit feature = @features[@features.size - 1]
  if not @is_in_quotes and content.strip_prefix("/") is some(rest) {
    (key, value) = rest.cut('=')
    feature.qualifiers.push(Qualifier { key, value })
  } else if feature.qualifiers.is_empty() {
    feature.place += content
  } else {
    edit value = feature.qualifiers[feature.qualifiers.size - 1].value
      else fail BadFile { line: @line, problem: "this belongs to no qualifier" }

    value += "\n{content}"
  }

  if content.count(`"`) % 2 == 1 { @is_in_quotes = not @is_in_quotes }
}

fn Reader.check_end(self) {
  if @section is not :ended { fail @error("the file ends before its sequence and // do") }
  if @letters.size != @declared_length {
    fail @error("there are {@letters.size} letters, but LOCUS says {@declared_length}")
  }
}

fn Reader.into_record(take self) -> Record {
  var labeled = Gene.new(take @letters)
  for index, feature in @features {
    labeled.insert_label(
      index,
      feature.to_label(labeled.letters.size),
    ) catch gene.OutsideSequence(_) {
      fail BadFile { line: feature.line, problem: "{feature.place} runs past the last letter" }
    }
  }

  Record { header: @header, revision: Revision { gene: labeled, entries: @entries } }
}

fn Feature.to_label(self, length: Size) -> Label {
  found = location.parse(@place) else fail BadFile {
    line: @line,
    problem: "the location {@place} isn't made of this sequence's letters",
  }

  qualifiers = @qualifiers.map(qualifier => with_place(qualifier, length))
  details = Details { kind: @kind, qualifiers, is_joined: found.is_joined }
  if (details.get("codon_start") else "1") is not "1" | "2" | "3" {
    fail BadFile { line: @line, problem: "codon_start has to be 1, 2 or 3" }
  }

  Label { pieces: found.pieces, details: Frozen.of(details) }
}
