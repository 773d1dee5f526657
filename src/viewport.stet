// The part of the screen that shows the rows, and scrolls to follow the cursor.
import extra/tui { Frame, Run, Style }
import ./comparison { Comparison }
import ./editor { Editor }
import ./rows { Line, Row }

pub type Viewport {
  pub readonly letters_per_row: Size = 60,
  height: Size = 0,
  top_row: Size = 0,
  // How many label lines are scrolled away, in a row that has too many for the screen.
  skipped_lines: Size = 0,
  // If there's a reference, each row has a line for this.
  compared: Frozen<Comparison>? = none,
}

const strand_line_count = 2

pub fn Viewport.new() -> Viewport { Viewport {} }

// Takes on the comparison and the screen's size, and scrolls no further than it takes to show the
// cursor's whole row.
pub fn Viewport.follow(
  edit self,
  editor: Editor,
  compared: Frozen<Comparison>?,
  columns: Size,
  height: Size,
) {
  @compared = compared
  @letters_per_row = rows.letters_per_row(columns)
  @height = height
  @top_row = @top_row_for(editor, @cursor_row(editor), highest: @top_row)
}

// Returns where Page Down puts the cursor. It goes down by as many rows as are wholly on the
// screen, but not past the screenful that follows them, which may hold fewer.
pub fn Viewport.page_down(self, editor: Editor) -> Int {
  shown = @rows_from(editor, @top_row)
  next = @top_row + shown
  last = next + @rows_from(editor, next) - 1
  editor.cursor + min(shown, last - @cursor_row(editor)) * @letters_per_row
}

// The same for Page Up. Nothing can be skipped above the first row, so it may go on past that.
pub fn Viewport.page_up(self, editor: Editor) -> Int {
  shown = @rows_from(editor, @top_row)
  first = @top_row_for(editor, max(@top_row - 1, 0), highest: 0)
  count = if first == 0 { shown } else { min(shown, @cursor_row(editor) - first) }
  editor.cursor - count * @letters_per_row
}

pub fn Viewport.scroll_labels(edit self, editor: Editor, lines: Int) {
  count = @row(@cursor_row(editor)).label_lines(editor.revision.gene, editor.code.value).size
  @skipped_lines = (@skipped_lines + lines).clamp(0, max(count - @crowded_room(), 0))
}

pub fn Viewport.draw(self, editor: Editor, edit frame: Frame, shows_cursor: Bool) {
  var index = @top_row, y = 0
  while y < frame.rows and index * @letters_per_row <= editor.length() {
    if shows_cursor and index == @cursor_row(editor) {
      frame.cursor = (rows.margin + editor.cursor % @letters_per_row, y)
    }

    lines = @lines(editor, index)
    for offset, line in lines { frame.put_row(0, y + offset, line) }
    y += lines.size + 1
    index += 1
  }
}

fn Viewport.cursor_row(self, editor: Editor) -> Size { editor.cursor / @letters_per_row }

// Counts the rows that are wholly on a screen that begins with this one, which always counts.
fn Viewport.rows_from(self, editor: Editor, first: Size) -> Size {
  var count = 1, used = @lines(editor, first).size
  loop {
    used += @lines(editor, first + count).size + 1
    if used > @height { return count }
    count += 1
  }
}

// Goes up from the row `last` for as long as all of that stays on the screen, or to `highest`.
fn Viewport.top_row_for(self, editor: Editor, last: Size, highest: Size) -> Size {
  var top = last, used = @lines(editor, last).size
  while top > highest {
    used += @lines(editor, top - 1).size + 1
    if used > @height { break }
    top -= 1
  }

  top
}

fn Viewport.row(self, index: Size) -> Row {
  Row { start: index * @letters_per_row, end: (index + 1) * @letters_per_row }
}

// The label lines that fit between a row's first lines and the one that says there are more.
fn Viewport.crowded_room(self) -> Size {
  max(@height - strand_line_count - Int(@compared is not none) - 1, 0)
}

fn Viewport.lines(self, editor: Editor, index: Size) -> List<Line> {
  var strands = @row(index).strand_lines(editor.revision.gene.letters, editor.selection())
  if @compared is some(found) { strands.push(@row(index).reference_line(found.marks)) }

  labels = @row(index).label_lines(editor.revision.gene, editor.code.value)
  room = @crowded_room()
  if labels.size <= room + 1 { return strands + labels }

  first = min(@skipped_lines, labels.size - room)
  more = "{" ".repeat(rows.margin)}{labels.size - room} more lines, which [ and ] scroll to"
  hint: Line = [Run { text: more, style: Style { italic: true } }]
  strands + labels[first..first + room] + [hint]
}
