import ./actions { Action, Step, editing, follow, opsin_at, perform }
import ./samples { listed, region }
import ./piece

test "a triplet that's typed a letter at a time is one edit" {
  var editor = opsin_at(5)
  editor.type_letter(:g)
  expect editor.revision.entries[0].effect is :shifts_reading
  for _ in 0..2 { editor.type_letter(:g) }
  expect listed(editor.revision) == ["changes protein: inserted GGG at 6; opsin gains G at 2"]
  expect editor.undo() and editor.revision.value == Revision { gene: samples.opsin() }
}

test "a piece keeps its last letter when that's deleted and typed anew" {
  var editor = opsin_at(9)
  editor.delete_backward()
  editor.type_letter(:c)
  expect listed(editor.revision) == ["changes protein: T to C at 9; opsin W3R"]
  expect editor.revision.gene.labels == samples.opsin().labels
}

test "a slip that's taken back at once leaves no trace" {
  var editor = opsin_at(5)
  editor.type_letter(:a)
  editor.delete_backward()
  expect listed(editor.revision).is_empty() and editor.version == 0 and not editor.undo()
}

test "a move, a paste and a switch of mode each end an edit" {
  var editor = opsin_at(0)
  editor.type_letter(:g)
  expect perform(
    edit editor,
    each(Action.key(:move(1, false)), Action.key(:toggle), Action.paste([])),
  )
  editor.type_letter(:g)
  expect editor.revision.entries.size == 2
}

test "deleting an intron's first letter leaves what was just typed in its exon" {
  var editor = opsin_at(9)
  editor.delete_backward()
  for letter in dna.parse("TGGG") { editor.type_letter(letter) }
  editor.delete_forward()
  expect editor.revision.gene.labels == [samples.region("CDS", "opsin", "3..12,18..25")]
  expect editor.revision.entries.map(line => line.effect) == [:changes_protein, :harmless]
}

test "mending a slip while overwriting loses no letter" {
  var editor = opsin_at(8)
  editor.toggle_overwriting()
  editor.type_letter(:a)
  editor.delete_backward()
  editor.type_letter(:c)
  expect listed(editor.revision) == ["changes protein: T to C at 9; opsin W3R"]
}

test "an overwritten letter keeps its label, even straight after a removal" {
  var editor = opsin_at(1)
  editor.toggle_overwriting()
  editor.delete_forward()
  editor.type_letter(:c)
  expect listed(editor.revision)
    == ["harmless: removed C at 2", "changes protein: A to C at 2; opsin M1L"]
}

test "removing a selection doesn't stop the next letter from overwriting" {
  var editor = opsin_at(0)
  for step in [
    Step.toggle,
    Step.move(2, true),
    each(Step.delete, Step.backspace),
    Step.letter(:c),
  ] {
    follow(edit editor, step)
  }

  expect listed(editor.revision)
    == ["harmless: removed CC at 1", "changes protein: A to C at 1; opsin M1L"]
}

test "letters that overwrite past the end have no old letter for Backspace to put back" {
  var editor = opsin_at(24)
  editor.toggle_overwriting()
  if each(true, false) {
    editor.paste([:g, :t])
  } else {
    editor.type_letter(:g)
    editor.type_letter(:t)
  }

  editor.delete_backward()
  expect editor.revision.gene.letters == samples.opsin().letters[..24] + [:g]
}

// Each letter begins with a label of its own, which `tags` follows until that letter is edited.
test "the letters are a plain text editor's, and those not edited keep their labels" (
  steps: List<Step>,
) {
  var letters = copy samples.opsin().letters
  own = List.filled_by(letters.size, at => samples.region("exon", "{at}", "{at + 1}"))
  var tags: List<Label?> = own.map(region => some(region))
  var editor = editing(samples.gene_with(dna.spell(letters), own))
  var cursor = 0, anchor = 0, overwrites = false, overwritten = List<Base>()
  var is_over_selection = false
  for step in steps {
    finished = editor.past.size
    follow(edit editor, step)
    if step is :move(_, _) | :toggle or editor.past.size > finished { is_over_selection = false }
    if step is :letter(_) and anchor != cursor { is_over_selection = true }

    is_overwrite =
      step is :letter(_) and overwrites and not is_over_selection and cursor < letters.size
    if is_overwrite {
      overwritten.push(letters[cursor])
    } else if step is not :backspace {
      overwritten.clear()
    }

    if step is :move(position, selects) {
      cursor = min(max(position, 0), letters.size)
      if not selects { anchor = cursor }
    } else if step is :toggle {
      overwrites = not overwrites
    } else if step is :backspace and overwritten.pop() is some(base) {
      cursor -= 1
      anchor = cursor
      letters[cursor] = base
    } else {
      var start = min(cursor, anchor), end = max(cursor, anchor)
      if start == end and step is :backspace {
        start = max(start - 1, 0)
      } else if start == end and (step is :delete or is_overwrite) {
        end = min(end + 1, letters.size)
      }

      letters.remove_range(start, end)
      tags.remove_range(start, end)
      cursor = start
      if step is :letter(base) {
        letters.insert(cursor, base)
        tags.insert(cursor, none)
        cursor += 1
      }

      anchor = cursor
    }

    expect editor.revision.gene.letters == letters and editor.cursor == cursor
    for at, tag in tags {
      if tag is some(region) {
        expect editor.revision.gene.labels.has(Label {
          ..region,
          pieces: [piece.Piece { start: at, end: at + 1 }],
        })
      }
    }
  }
}

fn Editor.labeled_letters(self) -> List<Bool> {
  pieces = @revision.gene.labels.flat_map(region => region.pieces)
  List.filled_by(@length(), at => pieces.any(part => part.start <= at < part.end))
}

// Tries every run of `depth` keys. Each is judged by what the screen showed just before it.
fn check_label_stays(before: Editor, depth: Int) {
  if depth == 0 { return }

  select = Step.move(min(before.cursor + 2, 30), true)
  for step in [Step.letter(:g), Step.backspace, Step.delete, Step.toggle, select] {
    var after = copy before
    follow(edit after, step)
    (was, now) = (before.labeled_letters(), after.labeled_letters())
    following = now.size - after.cursor
    expect now.last_items(following) == was.last_items(following)

    // What was typed may take the place of a labeled letter that's then deleted.
    may_join = step is :delete and was.get(before.cursor) == true
    for at in 0..min(before.selection().0, after.cursor) {
      expect now[at] == was[at] or (may_join and now[at])
    }

    check_label_stays(after, depth - 1)
  }
}

test "no key takes a label off a letter that it leaves, or puts one on from elsewhere" {
  first = each(1..=7)
  site = samples.region("exon", "site", "{first}..{each(first..=7)}")
  var editor = editing(samples.gene_with("ACGTGCA", [site]))
  editor.move_to(3)
  check_label_stays(editor, 5)
}

// Gives two editors every run of `depth` keys, as far as their one edit goes.
fn check_edits_alike(inserting: Editor, overwriting: Editor, depth: Int) {
  expect overwriting.revision == inserting.revision and overwriting.cursor == inserting.cursor

  has_ended = not inserting.past.is_empty()
  if has_ended or depth == 0 {
    var next = copy overwriting
    if not has_ended { next.end_typing() }
    next.type_letter(:n)
    expect next.length() == max(overwriting.length(), next.cursor)
    return
  }

  for step in [Step.letter(:g), Step.backspace, Step.delete] {
    var one = copy inserting, other = copy overwriting
    follow(edit one, step)
    follow(edit other, step)
    check_edits_alike(one, other, depth - 1)
  }
}

test "an edit that's typed over any selection goes the same way in either mode, until it ends" {
  labeled = samples.gene_with("ACGTGCA", [samples.region("CDS", "site", "2..4")])
  (anchor, cursor) = (each(0..=7), each(0..=7))
  if anchor == cursor { return }

  var inserting = editing(labeled)
  inserting.move_to(anchor)
  inserting.move_to(cursor, selects: true)
  var overwriting = copy inserting
  overwriting.toggle_overwriting()
  inserting.type_letter(:g)
  overwriting.type_letter(:g)
  check_edits_alike(inserting, overwriting, 5)
}
