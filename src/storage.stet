// The file that's being edited.
import io

// `known` is what the file held when it was last read or saved, or none if it didn't exist.
pub type File { path: Path, known: Frozen<Text>? }

pub fn File.new(path: Path, take contents: Text?) -> File {
  File { path, known: if contents is some(text) { Frozen.of(text) } else { none } }
}

pub data ChangedByOthers {}

// Replaces the file in one step, unless something else has written to it since it was read.
pub fn File.save(edit self, take text: Text) {
  io.update(@path, found => {
    if found is some(bytes) and not (@known is some(known) and known.value.bytes == bytes) {
      fail ChangedByOthers {}
    }

    copy text.bytes
  })

  @known = Frozen.of(text)
}

pub fn File.overwrite(edit self, take text: Text) {
  io.save(@path, text)
  @known = Frozen.of(text)
}
