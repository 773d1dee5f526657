// The letters of DNA, and how the two strands pair.

// The four bases, and IUPAC's letters for a position that could be one of several. `could_be` has a
// bit for each of A, C, G and T, from the lowest up.
pub table Base | letter: Char | could_be: u8 {
  a            | 'A'          | 0b0001
  c            | 'C'          | 0b0010
  g            | 'G'          | 0b0100
  t            | 'T'          | 0b1000
  r            | 'R'          | 0b0101
  y            | 'Y'          | 0b1010
  s            | 'S'          | 0b0110
  w            | 'W'          | 0b1001
  k            | 'K'          | 0b1100
  m            | 'M'          | 0b0011
  b            | 'B'          | 0b1110
  d            | 'D'          | 0b1101
  h            | 'H'          | 0b1011
  v            | 'V'          | 0b0111
  n            | 'N'          | 0b1111
}

pub table complement(base: Base) -> Base {
  :a => :t
  :t => :a
  :c => :g
  :g => :c
  :r => :y
  :y => :r
  :k => :m
  :m => :k
  :b => :v
  :v => :b
  :d => :h
  :h => :d
  :s => :s
  :w => :w
  :n => :n
}

claim every base: Base { complement(complement(base)) == base }
claim complement(:a) == :t and complement(:c) == :g

// Returns the opposite strand, in its own reading direction.
pub fn opposite(letters: [Base]) -> List<Base> {
  claim result.size == letters.size
  claim every i in 0..letters.size { result[i] == complement(letters[letters.size - 1 - i]) }

  List.filled_by(letters.size, i => complement(letters[letters.size - 1 - i]))
}

// Accepts either case, and reads RNA's U as T.
pub fn base_of(char: Char) -> Base? {
  letter = char.upper_ascii()
  if letter == 'U' { return :t }
  Base.all.first_where(base => base.letter == letter)
}

pub data NotDna { char: Char }

pub NotDna is Shown {
  fn text(self) -> Text { "'{@char}' isn't a DNA letter" }
}

// Skips white space and digits, so that numbered rows can be pasted.
pub fn parse(text: Str) -> List<Base> {
  var letters = List<Base>()
  for char in text.chars {
    if char.is_space() or char.is_digit() { continue }
    letters.push(base_of(char) else fail NotDna { char })
  }

  letters
}

pub fn spell(letters: [Base]) -> Text {
  var text = ""
  for base in letters { text.push_char(base.letter) }
  text
}
