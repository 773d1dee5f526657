# Notes

## Rules that must always hold
1. My labels, and the places after `pos:` in `/transl_except` and `/anticodon`, stay on the same letters when I edit elsewhere.
2. Flipping to the opposite strand twice gives me back the sequence, every label and every such place exactly, and flipping once changes no protein.
3. A triplet that spans two pieces of a coding region is read as one.
4. An edit is listed as harmless only if the table reads every protein as it did, and as shifting the reading only if it puts a coding region's triplets out of step.
5. An edit changes only the letters that I edited. Typing or pasting over a selection changes none outside it, in either mode, and Ctrl-T on one changes just those of the differences that are marked in it.
6. One undo takes an edit back exactly, however many differences it took, and one redo makes it again.
7. What I save is what I get when I open the file again, with the lines above the features in their order. A save that fails leaves the old file whole.
8. My unsaved work, or what someone else saved meanwhile, is never thrown away by the editor without my say.
9. When an edit only removes letters, a label that's left stays open at whichever ends it was. Trimming the start of a coding region that's open there leaves the rest of its protein as it was.
10. Up to 500 changes, the differences from the reference are true and complete: taking them one at a time, in any order, until none is left, leaves exactly a stretch of one of its strands. A flip shows the same differences from the other strand, unless both strands fit equally well.
11. Comparing alone changes no letter, label, listed edit or file.
12. Paging from one end of the sequence to the other shows every letter.

## Other rules

### Typing and undo
- U is read as T, and case isn't kept. Digits and white space are skipped. A paste with any other character is refused whole.
- Saving, pasting, and switching to or from overwriting each end an edit. So does overwriting past the last letter, and a Delete just past a piece that the edit has lengthened, whether of a label or of a place in a qualifier.
- Keys or a paste that put back what was there are no edit. A paste that only leaves out some selected letters in a row is a removal, so it can trim an open coding region.
- While I'm overwriting, Backspace straight after a typed letter puts the old one back, and a letter that I type after removing a selection overwrites.
- Flips, and adding, changing or removing a label, are listed as edits too. Undo takes an edit off the list, and reaches back to when the file was opened. A new edit ends redo.
- Undo, redo and save work in the lists of labels, edits and differences, and in no other dialog. Ctrl-Z never suspends the editor. A key that only says why it can't act doesn't end an edit.

### Labels
- Inserted letters join a label only between two letters of one piece. Letters that replace some of a piece's letters belong to that piece. Where a replacement crosses an edge, the new letters take the old ones' places from the left.
- A piece whose letters are all removed goes, and so does a label with no pieces. The edit's entry names the label.
- A label's beginning and end are those of its first and last pieces, in reading order. A place in a qualifier stays open as a label does, and no edit opens a piece anywhere else.
- Adding, changing or removing a label changes no letter and no other label. The form keeps every qualifier but `/label`.

### Proteins
- A coding region is a CDS feature, and is read from its `/codon_start`, with its first triplet read like any other. Amino acids after its first stop are dimmed. Where its pieces overlap, the shared letters are read twice, and the screen shows the later reading.
- A triplet with uncertain letters has an amino acid if all that it could be agree. An edit to one that stays unknown changes the protein, and so does losing a whole coding region.
- Triplets are out of step if a letter that's left has another place in its triplet, or a piece's new letters end at another place in one than its old ones did. So removing a coding region's last letters shifts nothing. Replacing them does if the two counts differ by other than whole triplets, since the new letters aren't lined up with the old.
- An edit that touches several coding regions is listed with its worst effect. Each edit is judged against the sequence just before it, and its positions are from then.
- An edit or a change of label that changes a protein drops that region's `/translation`.

### An open beginning
- A trim takes the letters that a coding region reads before the first one that's left. If its pieces overlap or are out of order, the removal may take later letters too, and those can shift it.
- Among differences that are taken together, those that only remove letters trim as one removal would, whatever the others do. One that replaces the first letters that they leave sets `/codon_start` too. No replacement sets it unless some of the region's letters come after it.
- A region that has no `/codon_start` gets one only for 2 or 3, after its other qualifiers.

### The reference
- A reference is read as GenBank if it begins with LOCUS, and otherwise as FASTA or bare letters. Its features' locations and genetic codes aren't looked at, so they can't get it refused.
- Of line-ups with equally few changes and gaps, one on the reference's own strand wins, and then the one that ends nearest its first letter. A gap slides past different letters too, if that adds no change.
- An empty sequence covers no stretch. One that's too different has blank `ref` lines.
- A `+` belongs to the difference whose letters are missing, even under a letter that matches. From partway through a difference, `<` goes to its own first mark. Neither `<` nor `>` wraps round.
- Differences that are taken together each move the labels as they would alone, from the last to the first, and a splice site that lies between them isn't remarked on. The proteins are compared once, before and after all of them.
- Taking drops the selection and leaves the cursor just after the last difference's new letters. Undo puts it on the first one's first mark.

### Files
- A file is refused if it has several records, a length that disagrees with its LOCUS line, a feature that isn't under FEATURES or isn't indented with spaces, or a location that's between two letters (`4^5`) or in another record. `--from` refuses a FILE that exists.
- A save drops BASE COUNT, and lays out the LOCUS line's name and length in GenBank's columns. Qualifiers that no edit has changed, the lines above and below the features, and any text after ORIGIN are kept as written, apart from the white space that README.md's limits name.
- The lines that carry on a listed edit are the indented and blank ones straight after it. A file's first entry goes just above FEATURES.
- The place after `pos:` runs to the qualifier's next `name:` field, or else to its last parenthesis. One that can't be read, or runs past the last letter when the file is opened, is kept as written. So is one that's back where it was then. One that has moved is spelled as a label's place is, on one line.
- A disk that fails at the very end of a save may leave the new file, whole, in place of the old, and the next save then asks before overwriting it. After a save that fails, or finds that something else has changed the file, quitting asks until a save succeeds.
- Unsaved work that's kept after a signal always goes to a new file, even if the terminal has frozen.
