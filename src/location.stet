// GenBank's notation for where a label is, such as `complement(join(<1..40,90..200))`. It counts
// from 1, and includes both ends.
import scan { Scanner }
import ./piece { Piece }

// The pieces are in reading order. `is_joined` is false if they were listed by `order`.
pub data Location { pieces: List<Piece>, is_joined: Bool = true }

// Real files nest two or three deep. This only keeps a damaged one from using up the stack.
const max_depth = 100

const digits = ascii_set("0123456789")

// Also accepts pieces with only commas between them, as a person would type them.
pub fn parse(text: Str) -> Location? {
  compact = text.words().list().join("")
  var input = scan.new(compact)
  pieces = try parse_list(edit input, 0)
  if not input.is_at_end() { return none }
  Location { pieces, is_joined: not compact.contains("order(") }
}

fn parse_list(edit input: Scanner, depth: Int) -> List<Piece>? {
  if depth > max_depth { return none }

  var pieces = try parse_item(edit input, depth)
  while input.eat(",") { pieces.append(try parse_item(edit input, depth)) }
  pieces
}

fn parse_item(edit input: Scanner, depth: Int) -> List<Piece>? {
  is_complement = input.eat("complement(")
  if not (is_complement or input.eat("join(") or input.eat("order(")) {
    return [try parse_range(edit input)]
  }

  pieces = try parse_list(edit input, depth + 1)
  if not input.eat(")") { return none }
  if not is_complement { return pieces }
  pieces.reversed().map(part => Piece { ..part, strand: part.strand.other() })
}

fn parse_range(edit input: Scanner) -> Piece? {
  is_open_left = input.eat("<")
  first = try parse_position(edit input)
  if not input.eat("..") { return Piece { start: first - 1, end: first, is_open_left } }

  is_open_right = input.eat(">")
  last = try parse_position(edit input)
  if last < first { return none }
  Piece { start: first - 1, end: last, is_open_left, is_open_right }
}

fn parse_position(edit input: Scanner) -> Size? {
  position = try input.eat_while(digits).to_int()
  if position >= 1 { Size.of(position) } else { none }
}

pub fn format(pieces: [Piece], is_joined: Bool) -> Text {
  if pieces.all(part => part.strand is :bottom) {
    return "complement({format_list(pieces.reversed().map(format_range), is_joined)})"
  }

  format_list(pieces.map(format_piece), is_joined)
}

fn format_list(items: [Text], is_joined: Bool) -> Text {
  if not is_joined { return "order({items.join(",")})" }
  if items is [only] { only } else { "join({items.join(",")})" }
}

fn format_piece(part: Piece) -> Text {
  if part.strand is :top { format_range(part) } else { "complement({format_range(part)})" }
}

fn format_range(part: Piece) -> Text {
  if part.size() == 1 and not part.is_open_left and not part.is_open_right { return "{part.end}" }

  left = if part.is_open_left { "<" } else { "" }
  right = if part.is_open_right { ">" } else { "" }
  "{left}{part.start + 1}..{right}{part.end}"
}
