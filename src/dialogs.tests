import ./keystrokes { ctrl_e, ctrl_g, escape, home }
import ./samples { opsin }
import ./screens { opened }

test "the full list reaches back to the first edit, and keys in it don't edit" {
  var screen = opened(opsin())
  expect not screen.press("a\r" + "c\r".repeat(40) + ctrl_e).contains("inserted A at 1")
  expect screen.press(home + "g").contains("inserted A at 1")
  expect screen.press(escape).contains("of 66") and screen.app.dialog is none
}

test "a position outside the sequence is refused" {
  var screen = opened(opsin())
  expect screen.press(ctrl_g + each("0", "27", "x", "") + "\r").contains("from 1 to 26")
  expect screen.app.editor.cursor == 0
}

test "? shows the keys" {
  var screen = opened(opsin())
  shown = screen.press("?")
  expect shown.contains("Flip to the opposite strand") and shown.contains("Save and quit")
  expect shown.contains("[ ]               Scroll the labels of a row that has too many")
  for (key, action) in keys.help { expect shown.contains("{key.pad_end(18)}{action}") }
  expect shown.contains("back") and not shown.contains("…")
}
