// Places inside a label's qualifiers, which follow edits and flips as the label's own pieces do.
part of label

pub fn can_have_place(key: Str) -> Bool { key is "transl_except" | "anticodon" }

pub fn Details.fits(self, length: Size) -> Bool {
  claim result == not any qualifier in @qualifiers {
    any part in qualifier.place { part.end > length }
  }

  @qualifiers.all(qualifier => qualifier.place.all(part => part.end <= length))
}

// Returns the label's own pieces, and then those in its qualifiers.
pub fn Label.all_pieces(self) -> List<Piece> {
  @pieces + @details.qualifiers.flat_map(qualifier => qualifier.place)
}

// Returns none if the edit removes all the letters that the qualifier points to.
pub fn Qualifier.after(self, patch: Patch) -> Qualifier? {
  claim (result is none) == (@place.size > 0 and every part in @place { part.after(patch) is none })
  claim if result is some(moved) {
    moved.key == @key and moved.value == @value and moved.place == piece.remaining(@place, patch)
  }

  if @place.is_empty() { return self }

  place = piece.remaining(@place, patch)
  if place.is_empty() { none } else { Qualifier { ..self, place } }
}

fn Qualifier.flipped(self, length: Size) -> Qualifier {
  require every part in @place { part.end <= length }

  Qualifier { ..self, place: @place.map(part => part.flipped(length)) }
}

// Details with no places can be shared between revisions, which undo keeps many of.
fn Details.has_places(self) -> Bool { @qualifiers.any(qualifier => not qualifier.place.is_empty()) }

pub fn places_after(details: Frozen<Details>, patch: Patch) -> Frozen<Details> {
  claim result.kind == details.kind and result.is_joined == details.is_joined
  claim result.skipped_letters() == details.skipped_letters()
  claim result.qualifiers == details.qualifiers.filter_map(qualifier => qualifier.after(patch))

  if not details.has_places() { return details }

  qualifiers = details.qualifiers.filter_map(qualifier => qualifier.after(patch))
  Frozen.of(Details { ..details.value, qualifiers })
}

pub fn places_flipped(details: Frozen<Details>, length: Size) -> Frozen<Details> {
  require details.fits(length)

  claim result.kind == details.kind and result.is_joined == details.is_joined
  claim result.fits(length) and result.skipped_letters() == details.skipped_letters()
  claim result.qualifiers.size == details.qualifiers.size
  claim every i, was in details.qualifiers {
    result.qualifiers[i].key == was.key
      and result.qualifiers[i].value == was.value
      and result.qualifiers[i].place == was.place.map(part => part.flipped(length))
  }

  if not details.has_places() { return details }

  qualifiers = details.qualifiers.map(qualifier => qualifier.flipped(length))
  Frozen.of(Details { ..details.value, qualifiers })
}

pub proof fn still_fits(region: Label, patch: Patch, before: Size, after: Size) {
  require region.fits(before), patch.end() <= before
  require after == before + growth_before(patch.changes, before)

  claim if region.after(patch) returns moved { moved.pieces.is_empty() or moved.fits(after) }

  if region.after(patch) returns moved {
    // Without this step, the next one takes a long search.
    prove every qualifier in region.details.qualifiers {
      if qualifier.after(patch) returns some(now) {
        every part in now.place { part.end <= after }
      }
    }

    prove places_after(region.details, patch).fits(after)
    prove moved.details.fits(after)
  }
}
