// Letters, Backspace and Delete.
part of editor

// Keys that are pressed without moving the cursor make one edit, so that typing a whole triplet
// isn't listed as three shifts. Each key makes that edit afresh, from the state before the first.
type Typing { before: Snapshot, change: Change, manner: Manner }

// An edit keeps the manner of its first key. A key in another manner begins a new edit.
type Manner =
  | inserting
  // Each letter takes exactly one letter's place, and Backspace puts that one back.
  | overwriting
  // It began with a letter typed over a selection, and goes on inserting in either mode.
  | over_selection

spec fn types_over_selection(editor: Editor) -> Bool {
  (editor.anchor is some(anchor) and anchor != editor.cursor)
    or (editor.typing is some(typing) and typing.manner is :over_selection)
}

pub fn Editor.type_letter(edit self, letter: Base) {
  spec was = old @revision.gene.letters
  spec start = (old self).selection().0
  spec end = (old self).selection().1
  spec covered = if (old @is_overwriting) and not types_over_selection(old self) {
    min(end + 1, was.size)
  } else {
    end
  }

  claim @revision.gene.letters == was[..start] + [letter] + was[covered..]

  // So no letter of a run that's typed over a selection takes the place of one outside it.
  claim if start < end or types_over_selection(old self) {
    covered == end and types_over_selection(self)
  }

  var typing = @resume_typing(@manner_of_letter())
  if typing.manner is :overwriting { typing.change.end += 1 }
  typing.change.letters.push(letter)
  @apply(typing)
}

pub fn Editor.delete_backward(edit self) {
  spec was = old @revision.gene.letters
  spec start = (old self).selection().0
  spec end = (old self).selection().1
  spec first = if start == end { max(start - 1, 0) } else { start }
  claim @revision.gene.letters
    == if old @typing is some(last)
        and last.manner is :overwriting
        and last.change.letters.size > 0 {
          was.with_item_at(first, last.before.revision.gene.letters[first])
        } else {
          was[..first] + was[end..]
        }

  // An overwritten letter is put back. If it were removed, mending a slip would lose a letter.
  if @typing is some(last) and last.manner is :overwriting and not last.change.letters.is_empty() {
    var shorter = copy last
    _ = shorter.change.letters.pop()
    shorter.change.end -= 1
    return @apply(shorter)
  }

  var typing = @resume_typing(@manner_of_removal())
  if not @has_selection() {
    if @cursor == 0 { return }
    if typing.change.letters.pop() is none { typing.change.start -= 1 }
  }

  @apply(typing)
}

pub fn Editor.delete_forward(edit self) {
  spec was = old @revision.gene.letters
  spec start = (old self).selection().0
  spec end = (old self).selection().1
  spec covered = if start == end { min(end + 1, was.size) } else { end }
  claim @revision.gene.letters == was[..start] + was[covered..]

  if @has_lengthened_a_piece_at_its_end() { @end_typing() }
  var typing = @resume_typing(@manner_of_removal())
  if not @has_selection() {
    if @cursor == @length() { return }
    typing.change.end += 1
  }

  @apply(typing)
}

// Makes the next key begin a new edit.
pub fn Editor.end_typing(edit self) {
  claim @typing is none and trail(self) == trail(old self)

  typing = @typing.take() else return
  if typing.before.version != @version { @remember(typing.before) }
}

fn Editor.manner_of_letter(self) -> Manner {
  if @has_selection() or @typing?.manner is some(:over_selection) { return :over_selection }
  if @is_overwriting and @cursor < @length() { :overwriting } else { :inserting }
}

fn Editor.manner_of_removal(self) -> Manner {
  if @typing?.manner is some(:over_selection) { :over_selection } else { :inserting }
}

// The spare letters of a replacement go with the last letter that it covers. So if this edit went
// on to cover the next one, they would leave their piece.
fn Editor.has_lengthened_a_piece_at_its_end(self) -> Bool {
  @typing is some(typing)
    and @cursor > typing.change.end
    and @revision.gene.labels.any(region => region.all_pieces().any(part => part.end == @cursor))
}

fn Editor.resume_typing(edit self, manner: Manner) -> Typing {
  if @typing?.manner != manner { @end_typing() }
  (start, end) = @selection()
  @typing else Typing { before: @snapshot(), change: Change { start, end }, manner }
}

fn Editor.apply(edit self, take typing: Typing) {
  proved require is_among(typing.before, @versions)
  proved require if typing.manner is :overwriting {
    typing.change.end == typing.change.start + typing.change.letters.size
  }

  change = typing.change
  @typing = none
  @restore(typing.before)
  if change.alters(@revision.gene.letters) {
    @advance(@revision.edited(Patch([change]), @code.value))
  }

  @cursor = change.start + change.letters.size
  @typing = typing
}
