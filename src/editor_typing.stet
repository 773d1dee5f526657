// Letters, Backspace and Delete.
part of editor

// Keys that are pressed without moving the cursor make one edit, so that typing a whole triplet
// isn't listed as three shifts. Each key makes that edit afresh, from the state before the first.
type Typing {
  before: Snapshot,
  change: Change,
  // Overwriting isn't mixed with other keys, so each letter of it takes exactly one letter's place.
  overwrites: Bool,
  // Whether it began with a letter typed over a selection. If so, it inserts in either mode.
  is_over_selection: Bool = false,
}

pub fn Editor.type_letter(edit self, letter: Base) {
  spec was = old @revision.gene.letters
  spec start = (old self).selection().0
  spec end = (old self).selection().1
  spec covered = if (old @is_overwriting) and not (old self).types_over_selection() {
    min(end + 1, was.size)
  } else {
    end
  }

  claim @revision.gene.letters == was[..start] + [letter] + was[covered..]

  // So no letter of a run that's typed over a selection takes the place of one outside it.
  claim if start < end or (old self).types_over_selection() {
    covered == end and @types_over_selection()
  }

  is_over_selection = @types_over_selection()
  overwrites = @is_overwriting and not is_over_selection and @cursor < @length()
  var typing = @resume_typing(overwrites)
  typing.is_over_selection = is_over_selection
  if overwrites { typing.change.end += 1 }
  typing.change.letters.push(letter)
  @apply(typing)
}

pub fn Editor.delete_backward(edit self) {
  spec was = old @revision.gene.letters
  spec start = (old self).selection().0
  spec end = (old self).selection().1
  spec first = if start == end { max(start - 1, 0) } else { start }
  claim @revision.gene.letters
    == if old @typing is some(last) and last.overwrites and last.change.letters.size > 0 {
      was.with_item_at(first, last.before.revision.gene.letters[first])
    } else {
      was[..first] + was[end..]
    }

  // An overwritten letter is put back. If it were removed, mending a slip would lose a letter.
  if @typing is some(last) and last.overwrites and not last.change.letters.is_empty() {
    var shorter = copy last
    _ = shorter.change.letters.pop()
    shorter.change.end -= 1
    return @apply(shorter)
  }

  var typing = @resume_typing(overwrites: false)
  if not @has_selection() {
    if @cursor == 0 { return }
    if typing.change.letters.pop() is none { typing.change.start -= 1 }
  }

  @apply(typing)
}

pub fn Editor.delete_forward(edit self) {
  spec was = old @revision.gene.letters
  spec start = (old self).selection().0
  spec end = (old self).selection().1
  spec covered = if start == end { min(end + 1, was.size) } else { end }
  claim @revision.gene.letters == was[..start] + was[covered..]

  if @has_lengthened_a_piece_at_its_end() { @end_typing() }
  var typing = @resume_typing(overwrites: false)
  if not @has_selection() {
    if @cursor == @length() { return }
    typing.change.end += 1
  }

  @apply(typing)
}

// Makes the next key begin a new edit.
pub fn Editor.end_typing(edit self) {
  typing = @typing.take() else return
  if typing.before.version != @version { @remember(typing.before) }
}

fn Editor.types_over_selection(self) -> Bool {
  @has_selection() or (@typing is some(typing) and typing.is_over_selection)
}

// The spare letters of a replacement go with the last letter that it covers. So if this edit went
// on to cover the next one, they would leave their piece.
fn Editor.has_lengthened_a_piece_at_its_end(self) -> Bool {
  @typing is some(typing)
    and @cursor > typing.change.end
    and @revision.gene.labels.any(region => region.all_pieces().any(part => part.end == @cursor))
}

fn Editor.resume_typing(edit self, overwrites: Bool) -> Typing {
  if @typing?.overwrites != overwrites { @end_typing() }
  (start, end) = @selection()
  @typing else Typing { before: @snapshot(), change: Change { start, end }, overwrites }
}

fn Editor.apply(edit self, take typing: Typing) {
  proved require is_among(typing.before, @versions)
  proved require if typing.overwrites {
    typing.change.end == typing.change.start + typing.change.letters.size
  }

  change = typing.change
  @typing = none
  @restore(typing.before)
  if change.alters(@revision.gene.letters) {
    @advance(@revision.edited(Patch([change]), @code.value))
  }

  @cursor = change.start + change.letters.size
  @typing = typing
}
