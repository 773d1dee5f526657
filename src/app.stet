// The state of the interface, and the commands that need more than the editor.
import io
import ./comparison { Comparison }
import ./dna
import ./editor { Editor }
import ./genbank { Header, Record }
import ./gene
import ./genetic_code { Code }
import ./label_form { LabelForm }
import ./patch { are_apart, corrected }
import ./reference { Reference }
import ./storage
import ./viewport { Viewport }

pub type Dialog =
  | confirm_quit
  | confirm_overwrite
  | help
  | go_to(typed: Text)
  | edits(selected: Size)
  | differences(selected: Size)
  | labels(selected: Size)
  | label_form(LabelForm)

const no_reference = "There's no reference. To compare with one, start with --reference."
pub const too_different = "The sequence is too different to compare."

pub data App {
  file: storage.File,
  // This is shared, since the App is copied for each frame.
  header: Frozen<Header>,
  editor: Editor,
  viewport: Viewport,
  reference: Reference? = none,
  saved_version: Int? = 0,
  dialog: Dialog? = none,
  // This is shown until the next key.
  notice: Text = "",
}

pub fn App.new(take file: storage.File, record: Record, take code: Code) -> App {
  App {
    file,
    header: Frozen.of(record.header),
    editor: Editor.new(record.revision, code),
    viewport: Viewport.new(),
  }
}

pub fn App.type_char(edit self, char: Char) {
  letters = dna.parse("{char}") catch e { return @notice.add("{e}.") }
  for letter in letters { @editor.type_letter(letter) }
}

pub fn App.paste(edit self, text: Str) {
  letters = dna.parse(text) catch e { return @notice.add("Nothing was pasted: {e}.") }
  @editor.paste(letters)
}

// Compares the letters as they are now. Returns none if there's no reference.
pub fn App.compare(edit self) -> Frozen<Comparison>? {
  claim identical(self, App { ..old self, reference: @reference })

  edit known = @reference else return none
  known.compare(@editor.revision.gene.letters)
}

// If there's no line-up for a key to act on, this says why, and returns none.
fn App.lined_up(edit self) -> Frozen<Comparison>? {
  claim if result is some(found) { are_apart(found.differences) }

  found = @compare() else {
    @notice = no_reference
    return none
  }

  if not found.is_too_different { return found }
  @notice = too_different
  none
}

pub fn App.go_to_next_difference(edit self) {
  found = @lined_up() else return
  next =
    found.next_difference(@editor.cursor) else return @notice.add("There's no next difference.")
  @editor.move_to(next.start)
}

pub fn App.go_to_previous_difference(edit self) {
  found = @lined_up() else return
  previous = found.previous_difference(@editor.cursor)
    else return @notice.add("There's no previous difference.")

  @editor.move_to(previous.start)
}

// Takes the differences that are marked in the selection, or with none, the one at the cursor.
pub fn App.take_differences(edit self) {
  found = @lined_up() else return
  (start, end) = @editor.selection()
  if start < end { return @take_selection(found.value) }

  change = found.difference_at(@editor.cursor)
    else return @notice.add("There's no difference marked at the cursor.")

  @editor.take_differences([change])
}

fn App.take_selection(edit self, found: Comparison) {
  proved require are_apart(found.differences)

  spec was = old @editor.revision.gene.letters
  spec selected = (old @editor).selection()
  spec marked = found.differences.filter(change => {
    comparison.is_marked_in(change, found.marks, selected.0, selected.1)
  })

  claim @editor.revision.gene.letters == corrected(was, was.size, marked)
  claim if marked.is_empty() { identical(@editor, old @editor) }

  (start, end) = @editor.selection()
  changes = found.differences_in(start, end)
  if changes.is_empty() {
    return @notice.add("There's no difference in the selection.")
  }

  @editor.take_differences(changes)
}

// The list opens even if it's empty, since an undo there may bring differences back.
pub fn App.list_differences(edit self) {
  if @reference is none { @notice = no_reference } else { @dialog = :differences(0) }
}

pub fn App.is_saved(self) -> Bool { @saved_version == @editor.version }

pub fn App.contents(self) -> Text { genbank.format(@header.value, @editor.revision.value) }

pub fn App.save(edit self, overwrites: Bool = false) {
  // After a save, the work counts as saved exactly when that save wrote it.
  claim @is_saved()
    == ((any storage.File.save(_, text) returned _ { text == @contents() })
      or (any storage.File.overwrite(_, text) returned _ { text == @contents() }))

  @dialog = none
  @editor.end_typing()
  {
    if overwrites { @file.overwrite(@contents()) } else { @file.save(@contents()) }
  } catch e {
    // Someone else has replaced the file, or the disk may have failed after this save did. Either
    // way, it can't be relied on to hold the last version that was saved.
    @saved_version = none
    match e {
      storage.ChangedByOthers(_) => @dialog = :confirm_overwrite
      io.Error(reason) => @notice = "Not saved: {reason}"
    }

    return
  }

  @saved_version = @editor.version
  @notice = "Saved."
}

pub fn App.go_to(edit self, typed: Str) {
  position = typed.trim().to_int()
  if position is some(number) and 1 <= number <= @editor.length() + 1 {
    @editor.move_to(number - 1)
    @dialog = none
  } else {
    @notice = "Give a position from 1 to {@editor.length() + 1}."
  }
}

// A form that's refused stays open, to be corrected.
pub fn App.submit(edit self, form: LabelForm) {
  region = form.to_label() catch problem { return @notice.add(problem.message) }
  {
    if form.index is some(index) {
      @editor.replace_label(index, region)
    } else {
      @editor.add_label(region)
    }
  } catch gene.OutsideSequence(_) {
    return @notice.add("The sequence has only {@editor.length().with_noun("letter", "letters")}.")
  }

  @dialog = none
}
