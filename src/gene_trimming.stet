// What trimming the start of a coding region that's open there leaves of its protein.
part of gene

// Whether an edit removes the first `whole` pieces and the first `letters` of the next, and no
// other letter of any piece.
spec fn is_trim(change: Edit, pieces: [Piece], whole: Size, letters: Size) -> Bool {
  change.letters.is_empty()
    and whole < pieces.size
    and letters < pieces[whole].size()
    and every i, part in pieces {
      if i < whole {
        change.start <= part.start and part.end <= change.end
      } else if i > whole or letters == 0 {
        part.end <= change.start or change.end <= part.start
      } else if part.strand is :top {
        change.start <= part.start and change.end == part.start + letters
      } else {
        change.start == part.end - letters and part.end <= change.end
      }
    }
}

pub proof fn trimming_keeps_the_rest_of_the_protein(
  before: Gene,
  change: Edit,
  after: Gene,
  index: Size,
  whole: Size,
  letters: Size,
  code: Code,
) {
  require change.end <= before.letters.size, after == before.edited(change)
  require index < before.labels.size, is_trim(change, before.labels[index].pieces, whole, letters)
  require before.labels[index].is_coding(), piece.begins_open(before.labels[index].pieces[0])

  spec region = before.labels[index]
  spec moved = region.after(change)
  claim after.labels.has(moved) and piece.begins_open(moved.pieces[0])

  // An amino acid goes only if its triplet has lost a letter.
  spec lost = label.size_before(region.pieces, whole) + letters
  spec broken = (lost - region.details.skipped_letters() + 2) / 3
  spec was = region.protein(before.letters, code)
  claim moved.protein(after.letters, code) == was[min(broken, was.size)..]
}
