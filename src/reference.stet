// The known sequence that the one being edited is compared with.
import ./comparison { Comparison }
import ./dna { Base }
import ./fasta
import ./genbank
import ./patch { are_apart }

const max_letters = 20_000

// The screen is drawn several times for each key, so this keeps its last comparison.
pub type Reference {
  letters: Frozen<List<Base>>,
  compared: Frozen<List<Base>>,
  last: Frozen<Comparison>,
}
  claim 0 < @letters.size <= max_letters
  claim @last.value == comparison.of(@compared.value, @letters.value)
  claim are_apart(@last.differences)

pub data WrongSize { size: Size }

pub WrongSize is Shown {
  fn text(self) -> Text {
    if @size == 0 { return "it has no letters" }
    "it has {@size.with_commas()} letters, and a reference may have {max_letters.with_commas()}"
  }
}

// Reads a GenBank or a FASTA file, and keeps only its letters.
pub fn parse(text: Str) -> Reference {
  letters = if text.trim_start().starts_with("LOCUS") {
    genbank.parse_letters(text)
  } else {
    copy fasta.parse(text, "reference").revision.gene.letters
  }

  if not 0 < letters.size <= max_letters { fail WrongSize { size: letters.size } }
  Reference {
    last: Frozen.of(comparison.of([], letters)),
    compared: Frozen.of([]),
    letters: Frozen.of(letters),
  }
}

pub fn Reference.compare(edit self, letters: [Base]) -> Frozen<Comparison> {
  claim result.value == comparison.of(letters, @letters.value) and @letters == old @letters
  claim are_apart(result.differences)

  if @compared.value != letters {
    @last = Frozen.of(comparison.of(letters, @letters.value))
    @compared = Frozen.of(copy letters)
  }

  @last
}
