// The state of the interface, and the commands that need more than the editor.
import ./dna
import ./editor { Editor }
import ./genbank { Header, Record }
import ./genetic_code { Code }
import ./viewport { Viewport }

pub data App {
  header: Header,
  editor: Editor,
  viewport: Viewport,
  // This is shown until the next key.
  notice: Text = "",
}

pub fn App.new(record: Record, take code: Code) -> App {
  App { header: record.header, editor: Editor.new(record.revision, code), viewport: Viewport.new() }
}

pub fn App.type_char(edit self, char: Char) {
  letters = dna.parse("{char}") catch e { return @notice.add("{e}.") }
  @editor.type_letters(letters)
}

pub fn App.paste(edit self, text: Str) {
  letters = dna.parse(text) catch e { return @notice.add("Nothing was pasted: {e}.") }
  @editor.paste(letters)
}
