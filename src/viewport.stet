// The part of the screen that shows the rows, and scrolls to follow the cursor.
import extra/tui { Frame, Run, Style }
import ./comparison { Comparison }
import ./editor { Editor }
import ./rows { Line, Row }

pub type Viewport {
  pub readonly letters_per_row: Size = 60,
  height: Size = 0,
  top_row: Size = 0,
  // How many label lines are scrolled away, in a row that has too many for the screen.
  skipped_lines: Size = 0,
  // If there's a reference, each row has a line for this.
  compared: Frozen<Comparison>? = none,
}

const strand_line_count = 2

pub fn Viewport.new() -> Viewport { Viewport {} }

// Takes on the comparison and the screen's size, and scrolls no further than it takes to show the
// cursor's whole row.
pub fn Viewport.follow(
  edit self,
  editor: Editor,
  compared: Frozen<Comparison>?,
  columns: Size,
  height: Size,
) {
  @compared = compared
  @letters_per_row = rows.letters_per_row(columns)
  @height = height

  var top = @cursor_row(editor), used = @lines(editor, top).size
  while top > @top_row {
    used += @lines(editor, top - 1).size + 1
    if used > height { break }
    top -= 1
  }

  @top_row = top
}

// Returns the number of letters in the rows that are wholly on the screen.
pub fn Viewport.page_size(self, editor: Editor) -> Size {
  var count = 1, used = @lines(editor, @top_row).size
  loop {
    used += @lines(editor, @top_row + count).size + 1
    if used > @height { return count * @letters_per_row }
    count += 1
  }
}

pub fn Viewport.scroll_labels(edit self, editor: Editor, lines: Int) {
  count = @row(@cursor_row(editor)).label_lines(editor.revision.gene, editor.code.value).size
  @skipped_lines = (@skipped_lines + lines).clamp(0, max(count - @crowded_room(), 0))
}

pub fn Viewport.draw(self, editor: Editor, edit frame: Frame, shows_cursor: Bool) {
  var index = @top_row, y = 0
  while y < frame.rows and index * @letters_per_row <= editor.length() {
    if shows_cursor and index == @cursor_row(editor) {
      frame.cursor = (rows.margin + editor.cursor % @letters_per_row, y)
    }

    lines = @lines(editor, index)
    for offset, line in lines { frame.put_row(0, y + offset, line) }
    y += lines.size + 1
    index += 1
  }
}

fn Viewport.cursor_row(self, editor: Editor) -> Size { editor.cursor / @letters_per_row }

fn Viewport.row(self, index: Size) -> Row {
  Row { start: index * @letters_per_row, end: (index + 1) * @letters_per_row }
}

// The label lines that fit between a row's first lines and the one that says there are more.
fn Viewport.crowded_room(self) -> Size {
  max(@height - strand_line_count - Int(@compared is not none) - 1, 0)
}

fn Viewport.lines(self, editor: Editor, index: Size) -> List<Line> {
  var strands = @row(index).strand_lines(editor.revision.gene.letters, editor.selection())
  if @compared is some(found) { strands.push(@row(index).reference_line(found.marks)) }

  labels = @row(index).label_lines(editor.revision.gene, editor.code.value)
  room = @crowded_room()
  if labels.size <= room + 1 { return strands + labels }

  first = min(@skipped_lines, labels.size - room)
  more = "{" ".repeat(rows.margin)}{labels.size - room} more lines, which [ and ] scroll to"
  hint: Line = [Run { text: more, style: Style { italic: true } }]
  strands + labels[first..first + room] + [hint]
}
