// Turns the command line, and the files that it names, into an App.
import cli
import io
import system
import ./app { App }
import ./fasta
import ./genbank { Header, Record }
import ./gene { Gene }
import ./genetic_code { Code }
import ./reference { Reference }
import ./revision { Revision }
import ./storage

// Edits the DNA sequence in the GenBank file FILE, and shows its labels and proteins.
pub data Options {
  file: cli.File,
  table: cli.File?,      // read triplets through this table, in place of the standard code
  from: cli.File?,       // start a new FILE from the sequence in this FASTA file
  reference: cli.File?,  // compare the sequence with the one in this FASTA or GenBank file
}

pub Options is cli.Cli { file as "FILE", reference as "--reference REF" }

pub data Failure { message: LogLine }

pub fn open(options: Options) -> App {
  contents = read_if_present(options.file)
  record = if contents is some(text) {
    if options.from is not none {
      fail refusal(options.file, "it exists, and --from only starts a new file")
    }

    genbank.parse(text) catch e { fail refusal(options.file, "{e}") }
  } else {
    new_record(options)
  }

  // Read through the wrong code, an edit that makes a stop could be listed as harmless.
  if options.table is none and other_table(record.revision.gene) is some(number) {
    fail refusal(options.file, "it names genetic code {number}, so supply that code with --table")
  }

  var app =
    App.new(storage.File.new(options.file.path(), contents), record, load_code(options.table))
  if options.reference is some(file) { app.reference = load_reference(file) }
  if contents is none { app.notice = "This is a new file." }
  if options.from is not none { app.saved_version = none }
  app
}

fn new_record(options: Options) -> Record {
  name = name_for(options.file)
  source = options.from
    else return Record { header: Header { name }, revision: Revision { gene: Gene.new([]) } }

  text = read(source)
  fasta.parse(text, name) catch e { fail refusal(source, "{e}") }
}

// A new sequence is named after its file. GenBank needs a name to be one word.
fn name_for(file: cli.File) -> Text {
  stem = (file.text().split('/').last() else "").cut_last('.').0.words().list().join("_")
  if stem.is_empty() { "untitled" } else { stem }
}

fn load_code(supplied: cli.File?) -> Code {
  file = supplied else return genetic_code.standard()
  text = read(file)
  genetic_code.parse(text) catch e { fail refusal(file, "{e}") }
}

fn load_reference(file: cli.File) -> Reference {
  text = read(file)
  reference.parse(text) catch e { fail refusal(file, "{e}") }
}

// NCBI's tables 1 and 11 give every triplet its standard meaning.
fn other_table(opened: Gene) -> Text? {
  numbers = opened.labels.flat_map(region => region.details.get_all("transl_table"))
  numbers.first_where(number => number is not "1" | "11")
}

fn read(file: cli.File) -> Text {
  read_if_present(file) else fail refusal(file, "no such file")
}

fn read_if_present(file: cli.File) -> Text? {
  io.read_text(file.path()) catch e {
    if e.reason is :missing { return none }
    fail Failure { message: "{e}" }
  }
}

fn refusal(file: cli.File, problem: Str) -> Failure {
  Failure { message: "{file}: {system.unquoted_line(problem)}" }
}
