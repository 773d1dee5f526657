# Notes

## Open questions
None.

## Rules that must always hold
1. My labels stay on the same letters when I insert or remove text elsewhere.
2. Flipping to the opposite strand twice gives me back the sequence and every label exactly, and flipping once changes no protein.
3. A triplet that spans two pieces of a coding region is read as one.
4. An edit is listed as harmless only if every protein is what it was, and as shifting the reading only if it puts a coding region's triplets out of step.
5. An edit changes only the letters that I edited, and undo takes it back exactly.
6. What I save is what I get when I open the file again, and a save that fails leaves the old file whole.
7. My unsaved work, or what someone else saved meanwhile, is never thrown away without my say.
8. Trimming the start of a coding region that's open there leaves the rest of its protein as it was.
9. A position in `/transl_except` or `/anticodon` stays on the same letters when I edit elsewhere, and two flips put it back.
10. When an edit only removes letters, a label that was open at its beginning or its end, and is still there, stays open there.
11. Up to 500 changes, the differences from the reference are true and complete: taking them one at a time, in any order, until none is left, leaves exactly a stretch of one of its strands.
12. A flip shows the same differences from the other strand, unless both strands fit equally well.
13. Comparing alone changes no letter, label, listed edit or file.
14. Ctrl-T on a selection changes the letters of the differences that are marked in it, and no other letters.
15. One undo takes all of that back, and one redo makes it again.
16. Typing or pasting over a selection changes no letter outside it, whether I'm inserting or overwriting.
17. Paging from one end of the sequence to the other shows every letter.
18. A save never reorders the lines above the features.

## Other rules
- Inserted letters join a label only between two letters of one piece. Letters that replace some of a piece's letters belong to that piece. Where a replacement crosses an edge, the new letters take the old ones' places from the left.
- A piece whose letters are all removed goes, and so does a label with no pieces. The edit's entry names the label. Losing a whole coding region changes the protein.
- Removing a coding region's last letters shifts nothing. Replacing them does if the two counts differ by other than whole triplets, since the new letters aren't lined up with the old.
- A coding region's first letters are those that it reads before the first one that a removal leaves. If its pieces overlap or are out of order, a trim may take later letters too, and those can shift it.
- A label's beginning and end are those of its first and last pieces, in reading order. A place in a qualifier stays open as a label does. A change that puts in any letters moves no open mark to another piece.
- A trim or a taken difference gives a region that has no `/codon_start` one only for 2 or 3, after its other qualifiers.
- An edit that touches several coding regions is listed with its worst effect. Each edit is judged against the sequence just before it, and its positions are from then.
- Flips, and adding, changing or removing a label, are listed too. Undo takes an edit off the list, and reaches back to when the file was opened.
- Saving, pasting, and switching to or from overwriting also end an edit. So does a Delete just past a piece that the edit has lengthened, whether of a label or of a place in a qualifier. Keys that put back what was there are no edit.
- Undo, redo and save work in the lists of labels, edits and differences, and in no other dialog. Ctrl-Z never suspends the editor.
- Backspace straight after overwriting puts the old letter back.
- Removing a selection isn't typing over it, so if I'm overwriting, the next letter overwrites.
- A paste of the very letters that are selected is no edit. One that only leaves out some in a row is a removal, so it can trim an open coding region.
- U is read as T, and case isn't kept. Digits and white space are skipped. A paste with any other character is refused whole.
- A triplet with uncertain letters has an amino acid if all that it could be agree. An edit to one that stays unknown changes the protein.
- A coding region is a CDS feature, and its `/codon_start` is honored. Its first triplet is read like any other. Amino acids after its first stop are dimmed.
- Where a coding region's pieces overlap, the shared letters are read twice, and the screen shows the later reading.
- An edit or a change of label that changes a protein drops that region's `/translation`, and a save drops BASE COUNT. All other qualifiers, and lines above and below the features, including any text after ORIGIN, are kept as written, apart from the `/codon_start` that a trim or a taken difference sets, and the places below.
- The lines that carry on a listed edit are the indented and blank ones straight after it. A file's first entry goes just above FEATURES. A save lays out the LOCUS line's name and length in GenBank's columns.
- The place after `pos:` runs to the qualifier's next `name:` field, or else to its last parenthesis. One that can't be read, or runs past the last letter when the file is opened, is kept as written. So is one that's back where it was then. One that has moved is spelled as a label's place is, on one line.
- A file is refused if it has several records, a length that disagrees with its LOCUS line, a feature that isn't under FEATURES or isn't indented with spaces, or a location that's between two letters (`4^5`) or in another record.
- A disk that fails at the very end of a save may leave the new file, whole, in place of the old, and the next save then asks before overwriting it. After a save that fails, or finds that something else has changed the file, quitting asks until a save succeeds.
- `--from` refuses a FILE that exists.
- A reference is read as GenBank if it begins with LOCUS, and otherwise as FASTA or bare letters. Its features' locations and genetic codes aren't looked at, so they can't get it refused.
- Of line-ups with equally few changes and gaps, one on the reference's own strand wins, and then the one that ends nearest its first letter. A gap slides past different letters too, if that adds no change.
- An empty sequence covers no stretch. One that's too different has blank `ref` lines.
- A `+` belongs to the difference whose letters are missing, even under a letter that matches. From partway through a difference, `<` goes to its own first mark. Neither `<` nor `>` wraps round.
- Differences that are taken together are only worded as one replacement. Each moves the labels as it would alone, from the last to the first, so my letters between them keep their labels, and a splice site that lies between them isn't remarked on. The proteins are compared once, before and after all of them.
- Differences that are taken together and cancel out are a shift if the protein changes and my letters between them get other places in their triplets, though the reading is back in step after the last.
- Among differences that are taken together, those that only remove letters trim an open coding region as one removal would, whatever the others do. One that replaces the first letters that they leave sets `/codon_start` too.
- A taken difference that replaces all of a coding region's letters leaves `/codon_start` alone, since none come after it.
- Taking drops the selection and leaves the cursor just after the last difference's new letters. Undo puts it on the first one's first mark. A key that only says why it can't act doesn't end an edit.
- After a hangup or a signal, unsaved work goes to a new file in unsaved-genes/, in the working folder, even if the terminal has frozen. A kill or a power cut loses it.
