// A sequence and its labels, which move together.
import ./change { Change }
import ./dna { Base }
import ./genetic_code { Code }
import ./label { Label, Qualifier }
import ./patch { Patch, corrected, growth_before, leave_alone, move_together }
import ./piece { Piece }

pub type Gene { pub readonly letters: List<Base>, pub readonly labels: List<Label> }
  // No label is empty, or reaches past the last letter.
  claim every region in @labels { region.fits(@letters.size) }

pub fn Gene.new(take letters: List<Base>) -> Gene { Gene { letters, labels: [] } }

pub data OutsideSequence {}

pub fn Gene.insert_label(edit self, index: Size, take region: Label) {
  require index <= @labels.size

  if not region.fits(@letters.size) { fail OutsideSequence {} }
  @labels.insert(index, region)
}

pub fn Gene.remove_label(edit self, index: Size) {
  require index < @labels.size

  _ = @labels.remove(index)
}

pub fn Gene.drop_translation(edit self, index: Size) {
  require index < @labels.size

  spec was = (old @labels)[index]
  claim @letters == old @letters
  claim @labels == (old @labels).with_item_at(index, Label {
    ..was,
    details: Frozen.of(was.details.without("translation")),
  })

  details = @labels[index].details.without("translation")
  @labels[index].details = Frozen.of(details)
}

// An edit between two pieces is elsewhere, and so is one that ends at a piece's edge, or that has
// changes on either side of a piece.
pub spec fn is_elsewhere(patch: Patch, pieces: [Piece]) -> Bool {
  every part in pieces { piece.is_missed_by(part, patch.changes) }
}

pub fn Gene.edited(self, patch: Patch) -> Gene {
  require patch.end() <= @letters.size

  claim result.letters == corrected(@letters, @letters.size, patch.changes)
  claim result.labels
    == @labels.map(region => region.after(patch)).filter(region => region.pieces.size > 0)

  letters = patch.applied_to(@letters)
  prove every region in @labels {
    if region.after(patch) returns moved { moved.pieces.is_empty() or moved.fits(letters.size) }
  } by {
    label.still_fits(region, patch, @letters.size, letters.size)
  }

  Gene {
    letters,
    labels: @labels.map(region => region.after(patch)).filter(region => region.pieces.size > 0),
  }
}

// An edit elsewhere keeps a label, with its details, and leaves each piece on the same letters.
pub proof fn labels_stay_on_their_letters(before: Gene, patch: Patch, after: Gene, index: Size) {
  require patch.end() <= before.letters.size, after == before.edited(patch)
  require index < before.labels.size, is_elsewhere(patch, before.labels[index].pieces)

  spec region = before.labels[index]
  spec moved = region.after(patch)
  claim moved.details == label.places_after(region.details, patch)
    and moved.pieces.size == region.pieces.size
  claim after.labels.has(moved)
  claim every i, part in region.pieces {
    moved.pieces[i].start == part.start + growth_before(patch.changes, part.start)
      and moved.pieces[i].read(after.letters) == part.read(before.letters)
  }

  pieces_stay(region.pieces, patch, before.letters, after.letters)
}

// The same goes for a place in a qualifier, even when the edit is to the rest of its label.
pub proof fn places_stay_on_their_letters(
  before: Gene,
  patch: Patch,
  after: Gene,
  index: Size,
  qualifier: Qualifier,
) {
  require patch.end() <= before.letters.size, after == before.edited(patch)
  require index < before.labels.size, before.labels[index].details.qualifiers.has(qualifier)
  require not qualifier.place.is_empty(), is_elsewhere(patch, qualifier.place)

  claim qualifier.after(patch) is some(moved)
    and before.labels[index].after(patch).details.qualifiers.has(moved)
    and moved.place.size == qualifier.place.size
    and every i, part in qualifier.place {
      moved.place[i].start == part.start + growth_before(patch.changes, part.start)
        and moved.place[i].read(after.letters) == part.read(before.letters)
    }

  pieces_stay(qualifier.place, patch, before.letters, after.letters)
  if qualifier.after(patch) returns some(moved) and before.labels[index].after(patch) returns now {
    spec details = label.places_after(before.labels[index].details, patch)
    prove details.qualifiers.has(moved)
    prove now.details.qualifiers.has(moved)
  }
}

proof fn pieces_stay(pieces: [Piece], patch: Patch, before: [Base], after: [Base]) {
  require patch.end() <= before.size, after == patch.applied_to(before)
  require is_elsewhere(patch, pieces), every part in pieces { part.end <= before.size }

  claim if piece.remaining(pieces, patch) returns moved {
    moved.size == pieces.size and every i, part in pieces {
      moved[i].start == part.start + growth_before(patch.changes, part.start)
        and moved[i].end <= after.size
        and moved[i].read(after) == part.read(before)
    }
  }

  if piece.remaining(pieces, patch) returns moved {
    prove moved.size == pieces.size
    prove every i, part in pieces {
      piece.is_slid(part, moved[i], growth_before(patch.changes, part.start))
        and moved[i].strand == part.strand
    }

    prove every i, part in pieces {
      moved[i].end <= after.size and moved[i].read(after) == part.read(before)
    } by {
      piece_stays(part, moved[i], patch, before, after)
    }
  }
}

proof fn piece_stays(part: Piece, moved: Piece, patch: Patch, before: [Base], after: [Base]) {
  require patch.end() <= before.size, after == patch.applied_to(before)
  require part.end <= before.size, piece.is_missed_by(part, patch.changes)
  require piece.is_slid(part, moved, growth_before(patch.changes, part.start))
  require moved.strand == part.strand

  claim moved.end <= after.size and moved.read(after) == part.read(before)

  prove every at in part.start..part.end {
    leave_alone(patch.changes, at)
      and growth_before(patch.changes, at) == growth_before(patch.changes, part.start)
  }
}

// Makes the opposite strand the top one.
pub fn Gene.flipped(self) -> Gene {
  claim result.letters == dna.opposite(@letters)
  claim result.labels.size == @labels.size
  claim every i, region in @labels {
    result.labels[i].details == label.places_flipped(region.details, @letters.size)
      and result.labels[i].pieces == region.pieces.map(part => part.flipped(@letters.size))
  }

  Gene {
    letters: dna.opposite(@letters),
    labels: @labels.map(region => region.flipped(@letters.size)),
  }
}

pub proof fn flipping_twice_restores_everything(original: Gene) {
  claim original.flipped().flipped() == original
}

pub proof fn flipping_changes_no_protein(original: Gene, index: Size, code: Code) {
  require index < original.labels.size

  spec turned = original.flipped()
  claim turned.labels[index].read(turned.letters) == original.labels[index].read(original.letters)
  claim turned.labels[index].protein(turned.letters, code)
    == original.labels[index].protein(original.letters, code)

  flat_map_same(
    turned.labels[index].pieces,
    part => part.read(turned.letters),
    original.labels[index].pieces,
    part => part.read(original.letters),
  )
}
