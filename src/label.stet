// A labeled region, which may come in several pieces and may code for a protein.
import ./change { Change }
import ./dna { Base }
import ./genetic_code { Code, Residue }
import ./location
import ./patch { Patch, growth_before }
import ./piece { Piece }

part label_places, open_beginning

pub const coding_kind = "CDS"
pub const plain_kind = "misc_feature"

// One of GenBank's `/key=value` notes. The value is kept as the file wrote it, with its quotes and
// line breaks, so that saving alters nothing but a place that has moved.
pub data Qualifier {
  key: Text,
  value: Text?,
  // Where the letters that the value points to are now. It's empty if the value points to none.
  place: List<Piece> = [],
} where place.is_empty() or can_have_place(key)

// All that's known of a label apart from where it is. `is_joined` is false for GenBank's `order`,
// which doesn't say that the pieces make one molecule.
pub data Details { kind: Text, qualifiers: List<Qualifier> = [], is_joined: Bool = true }

// The pieces are in reading order, which needn't be their order in the sequence.
pub data Label { pieces: List<Piece>, details: Frozen<Details> }

pub fn quoted(text: Str) -> Text { `"` + text.replace(`"`, `""`) + `"` }

// Returns the value as one line, without its quotes.
fn Qualifier.unquoted(self) -> Text? {
  (try @value).trim_prefix(`"`).trim_suffix(`"`).replace(`""`, `"`).replace("\n", " ")
}

// Returns the first value for this key.
pub fn Details.get(self, key: Str) -> Text? {
  (try @qualifiers.first_where(qualifier => qualifier.key == key)).unquoted()
}

pub fn Details.get_all(self, key: Str) -> List<Text> {
  @qualifiers
    .filter(qualifier => qualifier.key == key)
    .filter_map(qualifier => qualifier.unquoted())
}

pub fn Details.name(self) -> Text {
  for key in ["label", "gene", "product"] {
    if @get(key) is some(name) { return name }
  }

  @kind
}

// A gene, its exons and its coding region often share a name, so this adds the kind.
pub fn Details.title(self) -> Text {
  if @name() == @kind or @kind == plain_kind { @name() } else { "{@name()} {@kind}" }
}

pub fn Details.without(self, key: Str) -> Details {
  claim result.kind == @kind and result.is_joined == @is_joined
  claim every qualifier: Qualifier {
    result.qualifiers.has(qualifier) == (@qualifiers.has(qualifier) and qualifier.key != key)
  }

  claim if key != "codon_start" { result.skipped_letters() == @skipped_letters() }

  Details { ..self, qualifiers: @qualifiers.filter(qualifier => qualifier.key != key) }
}

// How many letters come before the first whole triplet, in a region that starts partway through
// one.
pub fn Details.skipped_letters(self) -> Size {
  claim result <= 2
  claim (result == 1) == (@get("codon_start") == "2")
    and (result == 2) == (@get("codon_start") == "3")

  first = @get("codon_start")
  if first == "2" { 1 } else if first == "3" { 2 } else { 0 }
}

pub fn Label.is_coding(self) -> Bool { @details.kind == coding_kind }

pub fn Label.place(self) -> Text { location.format(@pieces, @details.is_joined) }

// The leftmost and rightmost edges, whatever the order of the pieces.
pub fn Label.start(self) -> Size {
  @pieces.min_by(part => part.start)?.start else panic("a label is empty")
}

pub fn Label.end(self) -> Size {
  @pieces.max_by(part => part.end)?.end else panic("a label is empty")
}

pub spec fn size_before(pieces: [Piece], index: Int) -> Int {
  pieces[..min(max(index, 0), pieces.size)].sum(part => part.end - part.start)
}

// Pairs each piece with the number of letters that are read before it, from the first whole
// triplet.
pub fn Label.pieces_with_offsets(self) -> List<(Piece, Int)> {
  claim result.size == @pieces.size
  claim every i, part in @pieces {
    result[i].0 == part and result[i].1 == size_before(@pieces, i) - @details.skipped_letters()
  }

  var pairs = List<(Piece, Int)>(), offset = 0 - @details.skipped_letters()
  for part in @pieces {
    pairs.push((part, offset))
    offset += part.size()
  }

  pairs
}

pub fn Label.fits(self, length: Size) -> Bool {
  claim result
    == not (@pieces.is_empty()
      or (any part in @pieces { part.end > length })
      or not @details.fits(length))

  @pieces_fit(length) and @details.fits(length)
}

pub fn Label.pieces_fit(self, length: Size) -> Bool {
  claim result == (not @pieces.is_empty() and not any part in @pieces { part.end > length })

  @pieces.size > 0 and @pieces.all(part => part.end <= length)
}

// Returns the letters of all the pieces, joined in reading order.
pub fn Label.read(self, sequence: [Base]) -> List<Base> {
  require @pieces_fit(sequence.size)

  @pieces.flat_map(part => part.read(sequence))
}

// Counting a letter's place by its piece's offset, as the screen does, finds that letter among
// those that the protein is read from.
pub proof fn offsets_find_their_letters(region: Label, sequence: [Base], index: Size, at: Size) {
  require region.fits(sequence.size), index < region.pieces.size
  require region.pieces[index].start <= at < region.pieces[index].end

  spec part = region.pieces[index]
  claim region.read(sequence)[size_before(region.pieces, index) + part.letters_before(at)]
    == if part.strand is :top { sequence[at] } else { dna.complement(sequence[at]) }

  spec earlier = region.pieces[..index]
  prove earlier.flat_map(other => other.read(sequence)).size
      == size_before(region.pieces, index) by {
    reads_its_size(earlier, sequence)
  }
}

pub proof fn reads_its_size(pieces: [Piece], sequence: [Base]) {
  require every part in pieces { part.end <= sequence.size }

  claim pieces.flat_map(part => part.read(sequence)).size
    == pieces.sum(part => part.end - part.start)
}

pub fn Label.protein(self, sequence: [Base], code: Code) -> List<Residue> {
  require @pieces_fit(sequence.size)

  // Triplets are counted along the joined letters, so one that spans two pieces is read as one.
  spec joined = @pieces.flat_map(part => part.read(sequence))
  spec skipped = @details.skipped_letters()
  claim result.size == max(joined.size - skipped, 0) / 3
  claim every i in 0..result.size {
    result[i] == code.read(
      joined[skipped + 3 * i],
      joined[skipped + 3 * i + 1],
      joined[skipped + 3 * i + 2],
    )
  }

  letters = @read(sequence)
  code.translate(letters[min(@details.skipped_letters(), letters.size)..])
}

pub fn Label.flipped(self, length: Size) -> Label {
  require @fits(length)

  Label {
    pieces: @pieces.map(part => part.flipped(length)),
    details: places_flipped(@details, length),
  }
}

// The result has no pieces if the edit removes all of the label's letters.
pub fn Label.after(self, patch: Patch) -> Label {
  // The claims about an edit all call this, so it's what ties them to those of piece.remaining.
  claim result.pieces == piece.remaining(@pieces, patch)

  // No removal makes a partial label look whole.
  claim if patch.changes.all(change => change.letters.is_empty()) and result.pieces.size > 0 {
    (if piece.begins_open(@pieces[0]) { piece.begins_open(result.pieces[0]) })
      and if piece.ends_open(@pieces[@pieces.size - 1]) {
        piece.ends_open(result.pieces[result.pieces.size - 1])
      }
  }

  // Places in qualifiers move, and /codon_start makes up for what an open beginning loses.
  spec moved = places_after(@details, patch)
  spec lost = @loss_at_beginning(patch).letters
  claim result.details.without("codon_start") == moved.without("codon_start")
  claim if lost % 3 == 0 { result.details == moved }
  claim (result.details.skipped_letters() + lost).floor_mod(3) == @details.skipped_letters()

  Label {
    pieces: piece.remaining(@pieces, patch),
    details: making_up_for(@loss_at_beginning(patch), places_after(@details, patch)),
  }
}

// Whether a change disturbs the two letters at either end of a gap between pieces, by which a cell
// recognizes an intron, or parts them from their piece.
pub fn Label.has_splice_site_at(self, change: Change) -> Bool {
  for index in 1..@pieces.size {
    (earlier, later) = (@pieces[index - 1], @pieces[index])
    gap = max(earlier.start, later.start) - min(earlier.end, later.end)
    if gap < 0 { continue }

    size = min(gap, 2)
    if disturbs_flank(change, earlier, size, is_on_right: earlier.strand is :top)
        or disturbs_flank(change, later, size, is_on_right: later.strand is :bottom) {
      return true
    }
  }

  false
}

// A flank is the `size` letters on one side of a piece.
fn disturbs_flank(change: Change, part: Piece, size: Int, is_on_right: Bool) -> Bool {
  edge = if is_on_right { part.end } else { part.start }
  (start, end) = if is_on_right { (edge, edge + size) } else { (edge - size, edge) }
  if change.start == change.end { return change.start == edge or start < change.start < end }
  max(start, change.start) < min(end, change.end)
}
