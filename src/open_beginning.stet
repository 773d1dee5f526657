// The one rule by which an edit sets /codon_start. A coding region that's open at its beginning can
// lose its first letters to a trim, or have them replaced by a taken difference. /codon_start makes
// up for that loss, so the letters after it keep their places in their triplets.
// open_beginning_trimming.stet and open_beginning_taking.stet prove that they do.
part of label

// What an edit takes from an open beginning.
pub data Loss {
  // How many fewer letters come before the first old one that's left. It's negative for more.
  letters: Int = 0,
  // How many pieces come before that letter's.
  pieces: Size = 0,
}

// There's no loss for any other label or edit, or if all of the region is removed.
pub fn Label.loss_at_beginning(self, patch: Patch) -> Loss {
  claim result == Loss {} or (@is_coding() and piece.begins_open(@pieces[0]))

  // Unless a taken difference replaces some piece's first letter, only a trim counts.
  spec only_trims = not patch.is_taken or every change in patch.changes {
    change.letters.is_empty() or every part in @pieces { part.first_letters_in(change) == 0 }
  }

  claim if only_trims {
    result.letters >= 0 and (result.letters > 0) == is_trimmed_by(self, patch)
  }

  claim if only_trims and result != Loss {} { ends_at_first_letter_left(result, @pieces, patch) }

  // A taken difference that replaces the first piece's first letters counts too.
  claim if patch.is_taken
      and @is_coding()
      and patch.changes is [only]
      and only.letters.size > 0
      and @pieces.first() is some(part)
      and piece.begins_open(part)
      and 0 < part.first_letters_in(only) < part.size() {
    result.letters == 0 - part.growth_at_beginning(only) and result.pieces == 0
  } by {
    find_at(@pieces, part => not part.is_removed_by(patch), 0)
    prove @pieces == [@pieces[0]] + @pieces[1..]
    prove @pieces[0].after(patch) is not none
    prove piece.remaining(@pieces, patch).size > 0
    prove piece.begins_open(piece.remaining(@pieces, patch)[0])
    prove result.pieces == 0
  }

  if not @is_coding() { return Loss {} }

  // First come the pieces that are removed whole.
  first = @pieces.find_where(part => not part.is_removed_by(patch)) else return Loss {}
  if not @pieces[0].has_open_beginning() { return Loss {} }
  whole = Loss { letters: @pieces[..first].sum(part => part.size()), pieces: first }

  // Then comes any change to the first letters of the rest, if the region goes on past it.
  rest = @pieces[first..]
  change =
    patch.changes.first_where(change => rest[0].first_letters_in(change) > 0) else return whole
  last = rest.find_where(part => part.first_letters_in(change) < part.size()) else return whole
  if not (change.letters.is_empty() or (patch.is_taken and @stays_open(patch))) { return whole }

  growth = rest[..=last].sum(part => part.growth_at_beginning(change))
  prove if change.letters.is_empty() {
    last == 0 and growth == 0 - rest[0].first_letters_in(change)
  }

  Loss { letters: whole.letters - growth, pieces: first + last }
}

fn Label.stays_open(self, patch: Patch) -> Bool {
  piece.remaining(@pieces, patch).first() is some(part) and part.has_open_beginning()
}

// Whether an edit removes the first letter of a coding region that's open there, but not all.
spec fn is_trimmed_by(region: Label, patch: Patch) -> Bool {
  first = region.pieces.first() else return false
  region.is_coding()
    and piece.begins_open(first)
    and piece.removes(patch, position_of(0, first))
    and any part in region.pieces { not part.is_removed_by(patch) }
}

// Whether the loss is of all that's removed before the first letter that isn't.
spec fn ends_at_first_letter_left(loss: Loss, pieces: [Piece], patch: Patch) -> Bool {
  part = pieces.get(loss.pieces) else return false
  own = loss.letters - size_before(pieces, loss.pieces)
  (every i in 0..loss.pieces { pieces[i].is_removed_by(patch) })
    and 0 <= own < part.size()
    and not piece.removes(patch, position_of(own, part))
    and every i in 0..own { piece.removes(patch, position_of(i, part)) }
}

// Where the letter is that a piece reads after this many others.
spec fn position_of(index: Int, part: Piece) -> Int {
  if part.strand is :top { part.start + index } else { part.end - 1 - index }
}

// Returns the details with a /codon_start that makes up for the loss.
fn making_up_for(loss: Loss, take details: Frozen<Details>) -> Frozen<Details> {
  if loss.letters == 0 { return details }
  Frozen.of(details.skipping((details.skipped_letters() - loss.letters).floor_mod(3)))
}

// Sets /codon_start, which stays as it's written, or absent, if it's right already.
fn Details.skipping(self, letters: Size) -> Details {
  require letters <= 2

  claim result.skipped_letters() == letters
  claim result.without("codon_start") == @without("codon_start")

  if letters == @skipped_letters() { return self }

  start = Qualifier { key: "codon_start", value: "{letters + 1}" }
  var qualifiers = copy @qualifiers
  if qualifiers.find_where(qualifier => qualifier.key == start.key) is some(index) {
    qualifiers[index] = start
  } else {
    qualifiers.push(start)
  }

  Details { ..self, qualifiers }
}
