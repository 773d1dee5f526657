import ./actions { Action, opsin_at, perform }
import ./samples { listed }

test "moving the cursor begins a new edit, and a new edit ends redo" {
  var editor = opsin_at(0)
  editor.delete_forward()
  editor.move_to(10)
  editor.delete_forward()
  expect listed(editor.revision) == ["harmless: removed C at 1", "harmless: removed A at 11"]
  expect editor.undo()
  editor.type_letter(:a)
  expect not editor.redo()
}

test "a flip keeps the cursor and the selection on their letters" {
  var editor = opsin_at(2)
  editor.flip()
  expect editor.cursor == 22
  editor.move_to(20, selects: true)
  editor.flip()
  expect editor.selection() == (3, 5)
}

const common_actions: List<Action> = [
  :key(:letter(:g)),
  :key(:backspace),
  :key(:move(8, true)),
  :paste([:a, :c]),
  :flip,
  :add_label(true, 0),
  :move_label(0, 5),
  :remove_label(0),
  :undo,
  :redo,
]

fn short_sessions() -> List<List<Action>> {
  var sessions: List<List<Action>> = [[]]
  for _ in 0..4 {
    sessions = sessions.flat_map(begun => common_actions.map(next => begun + [next]))
  }

  sessions
}

// Quitting asks unless the version is the one that was saved, and a save may come at any moment.
fn check_versions(actions: [Action]) {
  var editor = opsin_at(5), seen = Map.of_pairs([(editor.version, editor.revision)])
  for action in actions {
    _ = perform(edit editor, action)
    expect seen.get_or_insert(editor.version, editor.revision) == editor.revision
  }
}

test "a version always stands for the same revision" (actions: List<Action>) {
  check_versions(actions)
}

test "a version stands for one revision in every short session" {
  for actions in short_sessions() { check_versions(actions) }
}

// `listed[n]` is the revision that had n edits, and `undone` is what redo should bring back.
fn check_undo(actions: [Action]) {
  var editor = opsin_at(5), listed: List<Frozen<Revision>> = [editor.revision]
  var undone = List<Frozen<Revision>>(), undone_from = editor.revision
  for action in actions {
    before = editor.revision
    if action is :undo | :redo and before != undone_from { undone.clear() }

    has_acted = perform(edit editor, action)
    if action is :undo {
      expect has_acted == (before.entries.size > 0)
      expect editor.revision == listed[max(before.entries.size - 1, 0)]
      if has_acted { undone.push(before) }
    } else if action is :redo {
      expect has_acted == not undone.is_empty()
      expect editor.revision == (undone.pop() else before)
    } else if editor.revision != before {
      // Only a key can carry on with the last edit, or take it back.
      growth = editor.revision.entries.size - before.entries.size
      expect growth == 1 or (action is :key(_) and -1 <= growth <= 0)
    }

    if action is :undo | :redo { undone_from = editor.revision }
    listed.truncate(editor.revision.entries.size)
    listed.push(editor.revision)
  }

  for earlier in reverse listed[..listed.size - 1] {
    expect editor.undo() and editor.revision == earlier
  }

  expect not editor.undo() and editor.revision.value == Revision { gene: samples.opsin() }
  for later in listed[1..] { expect editor.redo() and editor.revision == later }
}

test "each undo and redo gives exactly the revision next to this one" (actions: List<Action>) {
  check_undo(actions)
}

test "undo and redo are exact in every short session" {
  for actions in short_sessions() { check_undo(actions) }
}
