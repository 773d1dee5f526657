// Typing, the cursor and undo. Nothing here knows about the screen or the disk.
import ./change { Change }
import ./dna { Base }
import ./entry { Entry }
import ./genetic_code { Code }
import ./label { Label }
import ./patch { Patch, are_apart }
import ./revision { Revision }

part editor_typing

// A state that undo can return to.
type Snapshot { revision: Frozen<Revision>, version: Int, cursor: Size }

pub type Editor {
  pub readonly code: Frozen<Code>,
  pub readonly revision: Frozen<Revision>,
  pub readonly version: Int = 0,
  // The cursor is just before the letter at this position.
  pub readonly cursor: Size = 0,
  pub readonly is_overwriting: Bool = false,
  // The end of the selection that the cursor isn't at.
  anchor: Size? = none,
  typing: Typing? = none,
  past: List<Snapshot> = [],
  future: List<Snapshot> = [],
  last_version: Int = 0,
  // Every revision that the session has had, at the position of its version.
  versions: ProofOnly<List<Frozen<Revision>>>,
}
  // A version never comes to stand for another revision, even after an undo. That's what lets the
  // version tell whether the work is saved.
  claim every method { (old @versions).is_prefix_of(@versions) }
  claim @versions.size == @last_version + 1
  claim 0 <= @version <= @last_version and @versions[@version] == @revision
  claim every earlier in @past { is_among(earlier, @versions) }
  claim every later in @future { is_among(later, @versions) }
  claim if @typing is some(typing) { is_among(typing.before, @versions) }
  // The edit that's being typed has been made, and the cursor is just after it.
  claim if @typing is some(typing) {
    is_spliced(typing.before.revision.gene.letters, typing.change, @revision.gene.letters)
      and @cursor == typing.change.start + typing.change.letters.size
      and @anchor is none
      and (if typing.manner is :overwriting { typing.change.end == @cursor })
  }
  // It was made by Revision.edited, so that function's claims hold of what the user sees.
  claim if @typing is some(typing) and @version != typing.before.version {
    typing.change.end <= typing.before.revision.gene.letters.size
      and @revision.value == typing.before.revision.edited(Patch([typing.change]), @code.value)
  }
  // A call makes at most one listed edit, and keeps what came before it for undo. Only a key that
  // carries on with the last edit may make that one afresh, or take it back.
  claim every pub method except [undo, redo] {
    is_at_most_one_edit_on(trail(old self), trail(self))
      or (@typing is some(typing)
        and (old @typing)?.before == typing.before
        and is_at_most_one_edit_on(undoable(old self), trail(self)))
  }

spec fn is_among(snapshot: Snapshot, versions: [Frozen<Revision>]) -> Bool {
  0 <= snapshot.version < versions.size and versions[snapshot.version] == snapshot.revision
}

spec fn is_spliced(before: [Base], change: Change, after: [Base]) -> Bool {
  change.end <= before.size
    and after == before[..change.start] + change.letters + before[change.end..]
}

// The revisions that undo goes back through, from the oldest.
spec fn undoable(editor: Editor) -> [Frozen<Revision>] {
  finished = editor.past.map(snapshot => snapshot.revision)
  if editor.typing is some(typing) and typing.before.version != editor.version {
    finished + [typing.before.revision]
  } else {
    finished
  }
}

spec fn trail(editor: Editor) -> [Frozen<Revision>] { undoable(editor) + [editor.revision] }

spec fn is_at_most_one_edit_on(was: [Frozen<Revision>], now: [Frozen<Revision>]) -> Bool {
  now == was
    or (was.size > 0
      and now.size == was.size + 1
      and was.is_prefix_of(now)
      and revision.lists_one_more(was[was.size - 1].value, now[was.size].value))
}

pub fn Editor.new(take revision: Revision, take code: Code) -> Editor {
  first = Frozen.of(revision)
  Editor { code: Frozen.of(code), revision: first, versions: proof_only([first]) }
}

pub fn Editor.length(self) -> Size { @revision.gene.letters.size }

// Returns the start and the end of the selection, which are equal if nothing is selected.
pub fn Editor.selection(self) -> (Size, Size) {
  anchor = @anchor else @cursor
  (min(anchor, @cursor), max(anchor, @cursor))
}

// The cursor stops at either end of the sequence.
pub fn Editor.move_to(edit self, position: Int, selects: Bool = false) {
  @end_typing()
  @anchor = if selects { @anchor else @cursor } else { none }
  @cursor = position.clamp(0, @length())
}

pub fn Editor.toggle_overwriting(edit self) {
  @end_typing()
  @is_overwriting = not @is_overwriting
}

// A paste is an edit of its own.
pub fn Editor.paste(edit self, letters: [Base]) {
  spec was = old @revision.gene.letters
  spec selected = (old self).selection()
  spec covered = if (old @is_overwriting) and selected.0 == selected.1 {
    min(selected.1 + letters.size, was.size)
  } else {
    selected.1
  }

  claim if letters.size > 0 {
    @revision.gene.letters == was[..selected.0] + letters + was[covered..]
      and @cursor == selected.0 + letters.size
  }

  @end_typing()
  if letters.is_empty() { return }

  (start, end) = @selection()
  change = if start < end {
    Change { start, end, letters }.narrowed(@revision.gene.letters)
  } else if @is_overwriting {
    Change { start, end: min(start + letters.size, @length()), letters }
  } else {
    Change { start, end, letters }
  }

  if change.alters(@revision.gene.letters) {
    @commit(@revision.edited(Patch([change]), @code.value))
  }

  @move_to(start + letters.size)
}

// Takes differences from the reference as an edit of its own, whatever the mode and the selection.
// Undo returns to the first one's start.
pub fn Editor.take_differences(edit self, differences: [Change]) {
  require differences.last() is some(last) and last.end <= @length()
  proved require are_apart(differences)

  claim @revision.value == (old @revision).edited(Patch.taken(differences), @code.value)
  claim @revision.entries.last() == (old self).entry_for_taking(differences)

  // However many there are, they're one step for undo.
  claim undoable(self) == trail(old self)

  patch = Patch.taken(differences)
  @move_to(patch.start())
  @commit(@revision.edited(patch, @code.value))
  @cursor = patch.moved(patch.end())
}

// Returns the entry that taking these differences would add to the list.
pub fn Editor.entry_for_taking(self, differences: [Change]) -> Frozen<Entry> {
  require differences.last() is some(last) and last.end <= @length()
  proved require are_apart(differences)

  @revision.edited(Patch.taken(differences), @code.value).entries[@revision.entries.size]
}

// The cursor stays on its letter, and a selection stays on its letters.
pub fn Editor.flip(edit self) {
  claim @revision.value == (old @revision).flipped()

  @commit(@revision.flipped())
  if @has_selection() {
    @anchor = @anchor.map(anchor => Size(@length() - anchor))
    @cursor = @length() - @cursor
  } else {
    @move_to(@length() - 1 - @cursor)
  }
}

pub fn Editor.add_label(edit self, region: Label) {
  claim succeeds == region.fits((old self).length())
  claim if succeeds {
    @revision.value == (old @revision).with_label(region, @code.value)
  }

  @commit(@revision.with_label(region, @code.value))
}

pub fn Editor.replace_label(edit self, index: Size, region: Label) {
  claim succeeds == region.fits((old self).length())
  claim if succeeds and region != (old @revision).gene.labels[index] {
    @revision.value == (old @revision).relabeled(index, region, @code.value)
  }

  if region != @revision.gene.labels[index] {
    @commit(@revision.relabeled(index, region, @code.value))
  }
}

pub fn Editor.remove_label(edit self, index: Size) {
  claim @revision.value == (old @revision).without_label(index, @code.value)

  @commit(@revision.without_label(index, @code.value))
}

// Returns false if there's nothing to undo.
pub fn Editor.undo(edit self) -> Bool {
  claim result == (undoable(old self).size > 0)
  claim trail(self) == if result { undoable(old self) } else { trail(old self) }
  claim if result { @future.last()?.revision == old @revision }

  @end_typing()
  earlier = @past.pop() else return false
  @future.push(@snapshot())
  @restore(earlier)
  true
}

// Returns false if there's nothing to redo.
pub fn Editor.redo(edit self) -> Bool {
  claim if old @typing is none { result == ((old @future).size > 0) }
  claim (if result { undoable(self) } else { trail(self) }) == trail(old self)
  claim if result { (old @future).last()?.revision == @revision }

  @end_typing()
  later = @future.pop() else return false
  @past.push(@snapshot())
  @restore(later)
  true
}

fn Editor.has_selection(self) -> Bool { @anchor is some(anchor) and anchor != @cursor }

fn Editor.commit(edit self, take next: Revision) {
  claim @typing is none and @revision.value == old next and undoable(self) == trail(old self)

  @end_typing()
  @remember(@snapshot())
  @advance(next)
}

fn Editor.advance(edit self, take next: Revision) {
  proved require @typing is none

  @revision = Frozen.of(next)
  @last_version += 1
  @version = @last_version
  @versions = proof_only(@versions + [@revision])
}

fn Editor.remember(edit self, take earlier: Snapshot) {
  proved require is_among(earlier, @versions)

  @past.push(earlier)
  @future.clear()
}

fn Editor.snapshot(self) -> Snapshot {
  Snapshot { revision: @revision, version: @version, cursor: @cursor }
}

fn Editor.restore(edit self, snapshot: Snapshot) {
  proved require is_among(snapshot, @versions), @typing is none

  @revision = snapshot.revision
  @version = snapshot.version
  @cursor = snapshot.cursor
  @anchor = none
}
