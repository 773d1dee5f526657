// The genes, files and edits that the tests of several modules share.
import random { Rng }
import ./change { Change }
import ./dna { Base }
import ./genbank
import ./gene { Gene }
import ./genetic_code
import ./label { Details, Label, Qualifier }
import ./location
import ./patch { Patch }
import ./piece { Piece, Strand }
import ./revision { Revision }

pub const standard_code = genetic_code.standard()
pub const example: Str = embed "../examples/opsin.gb"
pub const database: Str = embed "../test/database.gb"

// The list of edits, with each entry's effect before its words.
pub fn listed(shown: Revision) -> List<Text> {
  shown.entries.map(line => "{line.effect.words}: {line.summary}")
}

pub fn coding_region(shown: Gene) -> Label {
  shown.labels.first_where(next => next.is_coding()) else panic("nothing codes")
}

pub fn protein(shown: Gene) -> Text {
  genetic_code.spell(coding_region(shown).protein(shown.letters, standard_code))
}

// The coding region's place and its /codon_start.
pub fn reading(shown: Gene) -> Text {
  coding = coding_region(shown)
  "{coding.place()} from {coding.details.get("codon_start") else "none"}"
}

pub fn region(kind: Str, name: Str, place: Str) -> Label {
  found = location.parse(place) else panic("the test's location is invalid")
  details = Details { kind, qualifiers: [Qualifier { key: "label", value: "\"{name}\"" }] }
  Label { pieces: found.pieces, details: Frozen.of(details) }
}

pub fn gene_with(letters: Str, labels: [Label]) -> Gene {
  var made = Gene.new(dna.parse(letters))
  for index, next in labels { made.insert_label(index, next) }
  made
}

// Codes for MAWK*, with an intron after the first letter of the W.
pub fn opsin() -> Gene {
  gene_with("CC ATG GCT T gtaaag GG AAA TAA CC", [region("CDS", "opsin", "3..9,16..23")])
}

// Runs over several rows, and has an open coding region on each strand.
pub fn long_gene() -> Gene {
  gene_with("ATGTAACTTAGCTGATTACCGGTCATAGCC".repeat(5), [
    noted(region("CDS", "one", "<3..41,75..140"), "codon_start", "2"),
    region("primer_bind", "probe", "38..52"),
    noted(region("CDS", "two", "complement(20..64,90..>111)"), "codon_start", "3"),
  ])
}

// Counts from 1, and includes both ends.
pub fn example_letters(first: Size, last: Size) -> Text {
  dna.spell(genbank.parse(example).revision.gene.letters[first - 1..last])
}

pub fn replacing(start: Size, end: Size, letters: Str) -> Change {
  Change { start, end, letters: dna.parse(letters) }
}

pub fn patching(start: Size, end: Size, letters: Str) -> Patch {
  Patch([replacing(start, end, letters)])
}

// Returns the label with one more qualifier, whose value is as a file would write it.
pub fn noted(plain: Label, key: Str, value: Str) -> Label {
  var details = copy plain.details.value
  details.qualifiers.push(Qualifier { key, value })
  Label { pieces: plain.pieces, details: Frozen.of(details) }
}

// Any coding region within 30 letters. Its pieces may overlap, and be in any order on any strand.
pub data AnyRegion { first: AnyPiece, rest: [AnyPiece?; 3], codon_start: CodonStart }
pub data AnyPiece { start: Position, size: PieceSize, strand: Strand }
pub type Position = Int where 0 <= it < 30
pub type PieceSize = Int where 1 <= it <= 15
pub type CodonStart = Int where 1 <= it <= 3

pub fn AnyRegion.to_label(self) -> Label {
  pieces = ([@first] + @rest.filter_map(part => part)).map(part => Piece {
    start: part.start,
    end: min(part.start + part.size, 30),
    strand: part.strand,
  })

  noted(Label { ..region("CDS", "any", "1"), pieces }, "codon_start", "{@codon_start}")
}

// A slow model of reading: each letter's position and strand, in the order that they're read.
pub fn reading_order(read: Label) -> List<(Size, Strand)> {
  read.pieces.flat_map(part => {
    forward = List.filled_by(part.end - part.start, i => (Size(part.start + i), part.strand))
    if part.strand is :top { forward } else { forward.reversed() }
  })
}

// A file whose coding region, at 4..21, has these qualifiers. Its third triplet is TGA.
pub fn file_with(qualifiers: [Text]) -> Text {
  feature =
    (["     CDS             4..21"] + qualifiers).join("\n").replace("\n", "\n{" ".repeat(21)}")
  "LOCUS       test 24 bp\nFEATURES\n{feature}\nORIGIN\ncccatggcctgaaaagggtaaccc\n//\n"
}

pub fn drawn_letters(edit rng: Rng, size: Size, alphabet: Str) -> List<Base> {
  bases = dna.parse(alphabet)
  var letters = List<Base>()
  for _ in 0..size { letters.push(bases[rng.below(bases.size)]) }
  letters
}

// Makes this many slips, each of which puts up to three letters in the place of up to three.
pub fn misread(edit rng: Rng, letters: [Base], slips: Size) -> List<Base> {
  var result = copy letters
  for _ in 0..slips {
    start = rng.below(result.size + 1)
    end = min(start + rng.below(4), result.size)
    size = rng.below(4)
    result = result[..start] + drawn_letters(edit rng, size, "ACGT") + result[end..]
  }

  result
}

// Changes here and there in a sequence of this length, which only remove letters about half the
// time.
pub fn drawn_patch(edit rng: Rng, length: Size) -> Patch {
  var changes = List<Change>(), start = rng.below(length + 1) * rng.below(2)
  while start <= length {
    end = min(start + rng.below(7), length)
    size = if start < end and rng.below(2) == 0 { 0 } else { 1 + rng.below(4) }
    changes.push(Change { start, end, letters: drawn_letters(edit rng, size, "ACGT") })
    start = end + 1 + rng.below(12)
  }

  Patch(changes)
}

// A reference of up to 200 letters, which may be mostly repeats, and a poor read of part of either
// strand.
pub fn reference_and_read(edit rng: Rng) -> (List<Base>, List<Base>) {
  alphabet = ["AC", "AT", "ACGT", "ACGTNR"][rng.below(4)]
  unit_size = 1 + rng.below([4, 20, 200][rng.below(3)])
  unit = drawn_letters(edit rng, unit_size, alphabet)
  repeats = List.filled_by(20 + rng.below(170), i => unit[i % unit.size])
  (defects, slips) = (rng.below(3), rng.below(10))
  reference = misread(edit rng, repeats, defects)
  (one, other) = (rng.below(reference.size + 1), rng.below(reference.size + 1))
  read = misread(edit rng, reference[min(one, other)..max(one, other)], slips)
  (reference, if rng.below(2) == 0 { read } else { dna.opposite(read) })
}

// Every sequence of these letters, from the empty one up.
pub fn all_sequences(alphabet: Str, longest: Size) -> List<List<Base>> {
  if longest == 0 { return [[]] }

  bases = dna.parse(alphabet)
  longer = all_sequences(alphabet, longest - 1).flat_map(rest => bases.map(base => rest + [base]))
  [List<Base>()] + longer
}
