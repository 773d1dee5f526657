// Reads and writes a GenBank flat file, which is what sequence databases and other editors use. The
// list of edits goes in its COMMENT lines, so that one save holds everything.
import ./dna { Base }
import ./effect { Effect }
import ./entry { Entry }
import ./gene { Gene }
import ./label { Details, Label, Qualifier }
import ./location { Location }
import ./revision { Revision }

part genbank_opening, genbank_places, genbank_reader, genbank_writer

// The parts of a record that the editor carries along without changing them.
pub data Header {
  name: Text,
  // What follows the length in the LOCUS line.
  molecule: Text = "    DNA     linear   UNK",
  // The lines above the features, and those below them.
  opening: List<OpeningLine> = [],
  closing: List<Text> = [],
  // What follows the word ORIGIN, which may say where on a chromosome the letters begin.
  origin: Text = "",
}

pub data Record { header: Header, revision: Revision }

// Where a feature's kind usually starts. Anywhere left of its details will do.
const kind_column = 5

// Where a feature's location and qualifiers start.
const detail_column = 21
