// The file that's being edited.
import io

// `known` is what the file held when it was last read or saved, or none if it didn't exist.
pub type File { path: Path, known: Frozen<Text>? }

pub fn File.new(path: Path, take contents: Text?) -> File {
  File { path, known: if contents is some(text) { Frozen.of(text) } else { none } }
}

pub data ChangedByOthers {}

// Replaces the file in one step, unless something else has written to it since it was read.
pub fn File.save(edit self, take text: Text) {
  io.update(@path, found => {
    if found is some(bytes) and not (@known is some(known) and known.value.bytes == bytes) {
      fail ChangedByOthers {}
    }

    copy text.bytes
  })

  @known = Frozen.of(text)
}

pub fn File.overwrite(edit self, take text: Text) {
  // Unlike io.save, this waits for another editor's save, which might otherwise undo this one.
  io.update(@path, _ => copy text.bytes)
  @known = Frozen.of(text)
}

// Keeps work that couldn't be saved as usual, under a name that's still free. Returns its path.
pub fn rescue(text: Str) -> Path {
  io.make_folders("unsaved-genes")
  var number = 1
  loop {
    path: Path = "unsaved-genes/{number}.gb"
    io.save_new(path, text) catch io.Error { reason: :exists, .. } {
      number += 1
      continue
    }

    return path
  }
}
