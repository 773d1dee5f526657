import random
import ./dna
import ./gene { Gene }
import ./keystrokes {
  backspace, ctrl_end, ctrl_r, ctrl_y, ctrl_z, delete, down, end, left, page_down, page_up, right,
  shift_right, up,
}
import ./label
import ./reference
import ./samples { long_gene, opsin, standard_code }
import ./screens { Screen, comparing, opened }

test "the rows scroll to follow the cursor" {
  var screen = opened(Gene.new(dna.parse("ACGT".repeat(1500))))
  expect not screen.press(page_down).contains(" 1 ACGT")
  expect screen.press(ctrl_end + "n").contains("6001 N")
}

test "every label of a crowded row can be scrolled to" {
  crowd = List.filled_by(40, i => samples.region("exon", "n{i}", "1..3"))
  var screen = opened(samples.gene_with("ATG", crowd))
  expect screen.press("").contains("more lines") and not screen.press("").contains("n39 exon")
  expect screen.press("]".repeat(40)).contains("n39 exon")
  expect not screen.press("[").contains("n39 exon")
}

test "every label of a crowded row can be scrolled to under a ref line" {
  crowd = List.filled_by(each(15, 16, 40), i => samples.region("exon", "n{i}", "1..3"))
  var screen = comparing(samples.gene_with("ATG", crowd), "ATG")
  shown = screen.press("]".repeat(40))
  expect shown.contains("ref ...") and shown.contains("n{crowd.size - 1} exon")
  expect shown.contains("more lines") == (crowd.size > 15)
}

test "at any size, the terminal's cursor is on the editor's letter" (
  columns: u8,
  height: u8,
  downs: u8,
) {
  var screen = opened(opsin(), (Int(columns % 100), Int(height % 40)))
  lines = screen.press(right + down.repeat(downs % 5)).lines()
  if columns % 100 >= 20
      and height % 40 >= 8
      and opsin().letters.get(screen.app.editor.cursor) is some(base) {
    (x, y) = screen.frame().cursor else panic("there's no cursor")
    expect lines[y].char_list()[x] == base.letter
  }
}

const editing_keys: List<Text> = [
  "a",
  "g",
  "\t",
  backspace,
  delete,
  left,
  right,
  up,
  down,
  shift_right,
  ctrl_end,
  page_up,
  page_down,
  ctrl_r,
  ctrl_z,
  ctrl_y,
]

// The text of the rows from this one on, each with a blank line after it.
fn rows_from(first: Size, width: Size, shown: Gene) -> List<Text> {
  var lines = List<Text>()
  for start in first..=shown.letters.size by width {
    row = Row { start, end: start + width }
    for line in row.strand_lines(shown.letters, (0, 0)) + row.label_lines(shown, standard_code) {
      lines.push(line.map(run => run.text).join("").trim_end())
    }

    lines.push("")
  }

  lines
}

test "after each key, the screen has the gene's rows in order, and all of the cursor's" (
  choices: List<u8>,
  is_wide: Bool,
) {
  (columns, width) = if is_wide { (80, 60) } else { (40, 20) }
  height = 14
  var screen = opened(long_gene(), (columns, height + 6))
  for choice in choices.first_items(30) {
    lines = screen.press(editing_keys[choice % editing_keys.size]).lines()
    body = lines[1..=height].map(line => Text(line.trim_end()))
    top = (body[0].words().first()?.to_int() else panic("a row has no number")) - 1
    expected = rows_from(top, width, screen.gene()) + List.filled(height, "")
    expect top % width == 0 and body == expected[..height]

    cursor = screen.app.editor.cursor
    own_row = cursor - cursor % width
    (x, y) = screen.frame().cursor else panic("there's no cursor")
    expect x == rows.margin + cursor % width and lines[y].words().first() == "{own_row + 1}"
    own_size = rows_from(own_row, width, screen.gene()).find("") else panic("a row has no end")
    expect y - 1 + own_size <= height
  }
}

// The first positions of the rows on the screen, if the sequence is all of A.
fn Screen.rows_shown(edit self, typed: Str) -> List<Int> {
  @press(typed).lines().filter_map(line => {
    match line.words().list() {
      [number, letters] if letters.starts_with("A") => number.to_int()
      // After a full last row, there's one with no letters, for the cursor.
      [number] if number.to_int() == @app.editor.length() + 1 => number.to_int()
      else => none
    }
  })
}

// Presses a key until the cursor gets there, and counts the rows that have been on the screen.
fn Screen.rows_paged(edit self, key: Str, cursor: Size) -> Size {
  var seen = Set.of(@rows_shown(""))
  while @app.editor.cursor != cursor { seen.extend(@rows_shown(key)) }
  seen.size
}

test "Page Down shows every row on the way into a coding region" {
  var screen =
    opened(samples.gene_with("A".repeat(1360), [samples.region("CDS", "a", "481..1080")]))
  expect screen.rows_paged(page_down, 1360) == 23
}

test "Page Up shows every row on the way into a gene" {
  labels = ["CDS", "gene"].map(kind => samples.region(kind, "a", "481..1080"))
  var screen = opened(samples.gene_with("A".repeat(1700), labels))
  _ = screen.press(ctrl_end)
  expect screen.rows_paged(page_up, 0) == 29
}

// The first and the last row on the screen, leaving out one whose labels are cut off at the bottom.
fn Screen.whole_rows(edit self, typed: Str, height: Int) -> (Int, Int) {
  shown = @rows_shown(typed)
  width = @app.viewport.letters_per_row
  lines = shown.sum(first => {
    labels = Row { start: first - 1, end: first - 1 + width }.label_lines(@gene(), standard_code)
    3 + Int(@app.reference is not none) + labels.size
  })

  is_cut = shown.size > 1 and lines - 1 > height
  ((shown[0] - 1) / width, (shown[shown.size - 1] - 1) / width - Int(is_cut))
}

test "no page skips a row, with any labels, from anywhere, at any size" (seed: u64) {
  var rng = random.new(seed)
  (columns, height) = (18 + rng.below(30), 1 + rng.below(30))
  length = 1 + rng.below(30 * rows.letters_per_row(columns))
  var labels = List<label.Label>()
  for _ in 0..rng.below(20) {
    first = 1 + rng.below(length)
    last = min(first + rng.below(length / 3 + 1), length)
    labels.push(samples.region(["CDS", "gene"][rng.below(2)], "a", "{first}..{last}"))
  }

  var screen = opened(samples.gene_with("A".repeat(length), labels), (columns, height + 6))
  if rng.below(4) == 0 { screen.app.reference = reference.parse("A") }
  for _ in 0..12 {
    if rng.below(3) == 0 { screen.app.editor.move_to(rng.below(length + 1)) }
    from = screen.app.editor.cursor
    before = screen.whole_rows("", height)
    is_down = rng.below(2) == 0
    after = screen.whole_rows(if is_down { page_down } else { page_up }, height)
    expect after.0 <= before.1 + 1 and before.0 <= after.1 + 1

    to = screen.app.editor.cursor
    expect if is_down { to > from or to == length } else { to < from or to == 0 }
  }
}

test "a page is one row on a screen that has no room for any" {
  var screen = opened(Gene.new(dna.parse("A".repeat(500))), (80, each(0..=6)))
  _ = screen.press(page_down.repeat(4) + page_up)
  expect screen.app.editor.cursor == 180
}
