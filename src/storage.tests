import system { FakeDisk }
import tasks

const texts: List<Text> = ["first", "second"]

fn tries_to_save(index: Int) -> Bool {
  var file = File.new("gene.gb", "old")
  file.save(texts[index]) catch ChangedByOthers(_) { return false }
  true
}

test "of two saves at once, exactly one succeeds"
    with Fs, Disk, FileInfo, FileControl = FakeDisk.new() {
  io.save("gene.gb", "old")
  simulate(only: [], () => {
    saved = tasks.map_index(2, index => tries_to_save(index))
    expect saved[0] != saved[1]
    expect io.read_text("gene.gb") == texts[if saved[0] { 0 } else { 1 }]
  })
}

// The other editor hasn't agreed to lose anything, so it has to come first or be refused.
test "a save never undoes an overwrite that races with it"
    with Fs, Disk, FileInfo, FileControl = FakeDisk.new() {
  io.save("gene.gb", "old")
  simulate(only: [], () => {
    _ = tasks.map_index(2, index => {
      if index == 0 { return tries_to_save(0) }
      var file = File.new("gene.gb", "older")
      file.overwrite(texts[1])
      true
    })

    expect io.read_text("gene.gb") == texts[1]
  })
}

test "a new file's first save is refused if someone else has made that file meanwhile"
    with Fs, Disk, FileInfo, FileControl = FakeDisk.new() {
  var file = File.new("gene.gb", none)
  theirs = each("theirs", "")
  io.save("gene.gb", theirs)
  expect file.save("mine") fails ChangedByOthers {}
  expect io.read_text("gene.gb") == theirs
}

test "a change by someone else is noticed even if the file's size is the same"
    with Fs, Disk, FileInfo, FileControl = FakeDisk.new() {
  var file = File.new("gene.gb", "acgt")
  io.save("gene.gb", "acgg")
  expect file.save("mine") fails ChangedByOthers {}
  expect io.read_text("gene.gb") == "acgg"
}
