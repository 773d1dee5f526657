// Lays out one numbered row: its letters, the opposite strand, and a line for each label and
// protein.
import extra/tui { Color, Run, Style }
import ./comparison
import ./dna { Base }
import ./gene { Gene }
import ./genetic_code { Code, Residue }
import ./label { Label }
import ./piece { Piece }

// The columns left of the letters, for numbers and names.
pub const margin = 17

// A row has room for the positions from `start` up to `end`.
pub data Row { start: Size, end: Size } where start <= end

pub type Line = List<Run>

const muted = Style { dim: true }
const differing = Style { color: :red, bold: true }
const label_colors = [Color.cyan, Color.magenta, Color.yellow, Color.green]

// Rows hold a multiple of ten letters if they can, so that their numbers are easy to count from.
pub fn letters_per_row(columns: Size) -> Size {
  claim result >= 1

  room = max(columns - margin, 1)
  if room < 10 { room } else { room - room % 10 }
}

pub fn Row.strand_lines(self, letters: [Base], selection: (Size, Size)) -> List<Line> {
  claim result.size == 2 and result[0].size == result[1].size
  claim result[0].size == 1 + max(min(@end, letters.size) - @start, 0)
  claim every at in @start..min(@end, letters.size) {
    result[0][1 + at - @start].text == "{letters[at].letter}"
      and result[1][1 + at - @start].text == "{dna.complement(letters[at]).letter}"
  }

  var top = begin_line("{@start + 1}", Style { bold: true }), bottom = begin_line("", muted)
  for at in @start..min(@end, letters.size) {
    style = Style {
      color: color_of(letters[at]),
      bold: true,
      reverse: selection.0 <= at < selection.1,
    }

    top.push(cell(letters[at].letter, style))
    bottom.push(cell(dna.complement(letters[at]).letter, muted))
  }

  [top, bottom]
}

// `marks` has one for each letter of the sequence, or none at all.
pub fn Row.reference_line(self, marks: [Char]) -> Line {
  claim result.size == 1 + max(min(@end, marks.size) - @start, 0)
  claim every at in @start..min(@end, marks.size) { result[1 + at - @start].text == "{marks[at]}" }

  var line = begin_line("ref", muted)
  for at in @start..min(@end, marks.size) {
    line.push(cell(marks[at], if marks[at] == comparison.match_mark { muted } else { differing }))
  }

  line
}

// Coding regions come first, so that a protein is as near as it can be to its letters.
pub fn Row.label_lines(self, shown: Gene, code: Code) -> List<Line> {
  var coding = List<Line>(), others = List<Line>()
  for index, region in shown.labels {
    if region.end() <= @start or @end <= region.start() { continue }

    bar = @bar_line(region, Style { color: label_colors[index % label_colors.size] })
    if region.is_coding() {
      if region.pieces.any(part => part.start < @end and @start < part.end) {
        coding.push(@protein_line(region, region.protein(shown.letters, code)))
      }

      coding.push(bar)
    } else {
      others.push(bar)
    }
  }

  coding + others
}

// Arrows mark the pieces and their direction, and dashes mark the gaps between them.
fn Row.bar_line(self, region: Label, style: Style) -> Line {
  var cells = @blank_cells()
  for at in max(region.start(), @start)..min(region.end(), @end) {
    cells[at - @start] = cell('-', Style { ..style, dim: true })
  }

  for part in region.pieces {
    for at in max(part.start, @start)..min(part.end, @end) {
      cells[at - @start] = cell(if part.strand is :top { '>' } else { '<' }, style)
    }
  }

  begin_line(region.details.title(), style) + cells
}

// What goes under the letter at this position, given a region's first `count` pieces. Where pieces
// overlap, the later one is shown.
spec fn mark_under(at: Int, region: Label, count: Int, protein: [Residue]) -> Char {
  if not 0 < count <= region.pieces.size { return ' ' }
  part = region.pieces[count - 1]
  if not part.start <= at < part.end { return mark_under(at, region, count - 1, protein) }

  along = if part.strand is :top { at - part.start } else { part.end - 1 - at }
  read = label.size_before(region.pieces, count - 1) + along - region.details.skipped_letters()
  if not 0 <= read < 3 * protein.size { return '.' }
  if read % 3 == 1 { return protein[read / 3].letter() }
  if part.strand is :top {
    if read % 3 == 0 { '[' } else { ']' }
  } else {
    if read % 3 == 0 { ']' } else { '[' }
  }
}

// Draws each triplet as [M], a mark under each of its letters, even when a gap comes between them.
// The margin has the number of the leftmost amino acid.
fn Row.protein_line(self, region: Label, protein: [Residue]) -> Line {
  claim result.size == 1 + @end - @start
  claim every at in @start..@end {
    result[1 + at - @start].text == "{mark_under(at, region, region.pieces.size, protein)}"
  }

  first_stop = protein.find(:stop) else protein.size
  var cells = @blank_cells(), numbers = List.filled(cells.size, 0)
  for done, (part, offset) in region.pieces_with_offsets() {
    invariant cells.size == @end - @start
    invariant every other in @start..@end {
      cells[other - @start].text == "{mark_under(other, region, done, protein)}"
    }

    for at in max(part.start, @start)..min(part.end, @end) {
      invariant cells.size == @end - @start
      invariant every other in @start..@end {
        cells[other - @start].text
          == "{mark_under(other, region, if other < at { done + 1 } else { done }, protein)}"
      }

      read = offset + part.letters_before(at)
      if not 0 <= read < 3 * protein.size {
        cells[at - @start] = cell('.', muted)
        numbers[at - @start] = 0
        continue
      }

      index = read / 3
      cells[at - @start] = triplet_cell(protein[index], read % 3, part, index > first_stop)
      numbers[at - @start] = index + 1
    }
  }

  title = if numbers.first_where(number => number > 0) is some(leftmost) {
    "{leftmost}"
  } else {
    ""
  }

  begin_line(title, muted) + cells
}

fn triplet_cell(residue: Residue, place: Int, part: Piece, is_past_stop: Bool) -> Run {
  if place != 1 {
    return cell(if (place == 0) == (part.strand is :top) { '[' } else { ']' }, muted)
  }

  if residue is :stop {
    return cell(residue.letter(), Style { color: :white, background: :red, bold: true })
  }

  cell(residue.letter(), if is_past_stop { muted } else { Style { bold: true } })
}

table color_of(base: Base) -> Color {
  :a   => :green
  :c   => :cyan
  :g   => :yellow
  :t   => :red
  else => :usual
}

fn Row.blank_cells(self) -> Line { List.filled(@end - @start, cell(' ', Style {})) }

fn cell(mark: Char, style: Style) -> Run { Run { text: "{mark}", style } }

fn begin_line(title: Str, style: Style) -> Line {
  name = tui.truncate(title, margin - 1)
  [Run { text: "{" ".repeat(margin - 1 - tui.display_width(name))}{name} ", style }]
}
