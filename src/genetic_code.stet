// The table that turns triplets of DNA into a protein.
import ./dna { Base }

// What one triplet stands for. A triplet whose uncertain letters leave that open keeps its letters,
// so that two different unknowns are never taken for the same amino acid.
pub type Residue = amino_acid(Char) | stop | unknown(Base, Base, Base)

pub fn Residue.letter(self) -> Char {
  match self {
    :amino_acid(letter) => letter
    :stop => '*'
    :unknown(_, _, _) => 'X'
  }
}

pub fn spell(protein: [Residue]) -> Text {
  var text = ""
  for residue in protein { text.push_char(residue.letter()) }
  text
}

const letter_count = Base.all.size

// There's an entry for every triplet, including those with uncertain letters.
pub type Code { residues: List<Residue> } where residues.size == letter_count.pow(3)

pub fn Code.read(self, first: Base, second: Base, third: Base) -> Residue {
  @residues[(Int(first) * letter_count + Int(second)) * letter_count + Int(third)]
}

// Reads every whole triplet, and carries on past a stop.
pub fn Code.translate(self, letters: [Base]) -> List<Residue> {
  claim result.size == letters.size / 3
  claim every i in 0..result.size {
    result[i] == @read(letters[3 * i], letters[3 * i + 1], letters[3 * i + 2])
  }

  List.filled_by(
    letters.size / 3,
    i => @read(letters[3 * i], letters[3 * i + 1], letters[3 * i + 2]),
  )
}

pub type BadTable = not_a_triplet(Text) | no_amino_acid(Text) | repeated(Text) | missing(Text)

pub BadTable is Shown {
  fn text(self) -> Text {
    match self {
      :not_a_triplet(word) => "{word} isn't a triplet of A, C, G and T"
      :no_amino_acid(triplet) => "{triplet} has to be followed by one letter, or by *"
      :repeated(triplet) => "{triplet} is listed twice"
      :missing(triplet) => "{triplet} is missing"
    }
  }
}

const certain_bases = [Base.a, Base.c, Base.g, Base.t]
const standard_table: Str = embed "../tables/standard.txt"

pub fn standard() -> Code {
  parse(standard_table) catch _ { panic("the built-in table is invalid") }
}

// Reads pairs of words such as "ATG M", which have to cover each of the 64 triplets once.
pub fn parse(text: Str) -> Code {
  listed = parse_pairs(text)
  var residues = List<Residue>()
  for first in Base.all {
    for second in Base.all {
      for third in Base.all { residues.push(resolve(listed, first, second, third)) }
    }
  }

  Code { residues }
}

fn parse_pairs(text: Str) -> Map<Text, Residue> {
  var listed = Map<Text, Residue>()
  for line in text.lines() {
    words = line.cut('#').0.words().list()
    for pair in words.chunks(2) {
      triplet = parse_triplet(pair[0]) else fail BadTable.not_a_triplet(pair[0])
      residue = parse_residue(pair.get(1) else "") else fail BadTable.no_amino_acid(triplet)
      if listed.has(triplet) { fail BadTable.repeated(triplet) }
      listed[triplet] = residue
    }
  }

  listed
}

fn parse_triplet(word: Str) -> Text? {
  bases = word.char_list().filter_map(dna.base_of).filter(base => certain_bases.has(base))
  if word.size == 3 and bases.size == 3 { dna.spell(bases) } else { none }
}

fn parse_residue(word: Str) -> Residue? {
  if word == "*" { return :stop }
  if word.size == 1 and word[0].is_letter() {
    :amino_acid(Char(word[0]).upper_ascii())
  } else {
    none
  }
}

// A triplet with uncertain letters has a meaning only if all that it could be agree on one.
fn resolve(listed: Map<Text, Residue>, first: Base, second: Base, third: Base) -> Residue {
  var meanings = List<Residue>()
  for one in choices(first) {
    for two in choices(second) {
      for three in choices(third) {
        triplet = dna.spell([one, two, three])
        meanings.push_unique(listed.get(triplet) else fail BadTable.missing(triplet))
      }
    }
  }

  if meanings is [only] { only } else { :unknown(first, second, third) }
}

fn choices(letter: Base) -> List<Base> {
  certain_bases.filter(base => (base.could_be & letter.could_be) != 0)
}
