# gene-edit

A full-screen editor for correcting a DNA sequence by hand. Labels stay attached through your edits, the protein appears under the letters as you type, and each edit is listed as harmless, as changing the protein or as shifting its reading.

```
      1 AGTAAGTGTGATATGGCCGAGGAATGGGGTAAGCAAAGTTGTAAGTGCATTTTCAGCTGC
        TCATTCACACTATACCGGCTCCTTACCCCATTCGTTTCAACATTCACGTAAAAGTCGACG
      1             [M][A][E][E][W][G][K][Q][S][                S][A
LWS CDS             >>>>>>>>>>>>>>>>>>>>>>>>>>>>---------------->>>>
  5'UTR >>>>>>>>>>>>

  1  changes protein  T to C at 57; LWS F10S
```

Each `[M]` sits under its three letters, even when an intron comes between them. `*` is a stop, `X` is a triplet whose uncertain letters leave it unknown, and `.` is a letter in no whole triplet.

## Running it

    stet build -o gene-edit
    ./gene-edit examples/opsin.gb
    ./gene-edit examples/opsin.gb --table tables/vertebrate-mitochondrial.txt
    ./gene-edit new.gb
    ./gene-edit read.gb --reference known.fa

The file is in GenBank's format, and is made at the first save if it doesn't exist. To start a new file from a FASTA sequence, add `--from` and that file's name. The list of edits is saved in the file's COMMENT lines. You can add lines of your own among them, and a save keeps them where they are. New entries go after the last old one and any lines that carry it on.

Without `--table`, triplets are read through the standard code, and a file that names any `/transl_table` but 1 or 11 is refused. A table lists all 64 triplets, each followed by its amino acid, as [tables/standard.txt](tables/standard.txt) does. The one table serves every coding region, and is taken on trust: nothing checks that it's the code that the file names.

| Keys | What they do |
|-|-|
| A, C, G, T and IUPAC's uncertain letters | Type. You can paste too |
| Backspace, Delete | Remove a letter, or the selection |
| Tab or Insert | Switch between inserting and overwriting |
| Arrows, Home, End, Page Up, Page Down | Move, or with Shift, select |
| `[`, `]` | Scroll the labels of a row that has too many for the screen |
| Ctrl-G | Go to a position |
| Ctrl-R | Flip to the opposite strand |
| Ctrl-N | Make a label, at a place such as `10..40,70..90` or `complement(10..90)` |
| Ctrl-L | List the labels, to visit, change or remove one |
| Ctrl-E | List all the edits |
| `>`, `<` | Go to the next or the previous difference from the reference |
| Ctrl-T | Take the difference that's marked at the cursor, or all that are marked in the selection |
| Ctrl-D | List the differences, to visit or take one |
| Ctrl-Z, Ctrl-Y | Undo, redo |
| Ctrl-S, Ctrl-Q | Save, quit |
| ? | Show the keys |

Page Down and Page Up never skip a row, so you can page through a sequence to proofread it. Pages may overlap.

What you type and delete in one place counts as one edit, until you move the cursor or press Enter. So a whole triplet isn't listed as three shifts. An edit that you begin by typing over a selection goes as it does while inserting, even if you're overwriting. Once it ends, you're overwriting again.

When you paste over a selection, the letters that the two share at their start, and then at their end, are left alone. The edit and its entry are of the rest. If that leaves new letters but no old ones, the selected letter just before them, or else just after, counts as replaced, so pasting a longer exon over an exon lengthens it. The cursor ends after the whole paste.

You can trim a read's start. If a coding region's first letter is marked `<`, or `>` on the bottom strand, removing its first letters sets `/codon_start` to make up for them, and the region stays open there. That's no shift. Press Enter before you type in the same place, or the edit becomes a replacement, which leaves `/codon_start` alone.

A label that's open at its beginning or its end stays open there when you only remove letters, even if whole pieces go.

The place after `pos:` in `/transl_except` and `/anticodon` follows edits and flips as a label there would, and the qualifier goes if you remove all of those letters. They play no part in the protein, and the label form doesn't move them.

## Correcting a read against a reference

`--reference` names a FASTA or GenBank file with one sequence, and may name the file that you're editing. Only its letters are used, as they were at opening. After every key, your whole sequence is lined up with the stretch of either strand that it fits best, and each row gets a `ref` line:

```
 demo_opsin                3 differences, 1..340  unsaved  at 46 of 340  insert
               1 AGTAAGTGTGATATGGCCGAGGAATGGGTAAGCAAAGTTGTAAGNTGCATTTTCAGCTGC
                 TCATTCACACTATACCGGCTCCTTACCCATTCGTTTCAACATTCNACGTAAAAGTCGACG
             ref .........................+..................-...........T...
```

`.` is a match, `-` is under an extra letter, and `+` is under the letter just after missing ones. Any other mark is the reference's letter, as your top strand would have it. The title has the stretch in the reference's own numbering, followed by `(-)` if your sequence is from its other strand.

A change is one letter that's different, extra or missing, and a gap is a run of extra letters or of missing ones. The line-up has the fewest changes, and of those the fewest gaps. A gap that could slide goes as near the reference's first letter as it can. A difference is a run of changes with no match between them.

Taking a difference makes your letters there the reference's. It's an edit of its own, and goes just as it would by hand, except at a noisy start. Ctrl-D lists each difference as the entry that taking it would add now. There, Enter goes to one and Ctrl-T takes it.

If a difference replaces the first letters of a coding region that's open there and stays so, taking it sets `/codon_start` so that the letters after it keep their places in their triplets. That's no shift, whether you take it alone or with others. A replacement by hand leaves `/codon_start` alone.

With a selection, Ctrl-T takes every difference that has a mark in it, even one that's only partly selected. If it has no mark, nothing changes. That's one edit, with one entry and one undo. The entry is worded as a replacement from the first difference to the last, but your letters between them are left alone, and keep their labels. An extra letter and a missing one that cancel out still count as a shift, if they put the triplets between them out of step.

## Limits

These can spoil a protein, so look at it after such an edit.

- **An edit that matters can be listed as harmless.** That word only means that the table reads the same protein, past any stop. So an edit to a splice site, to a start codon, at a `/transl_except` or at a circular sequence's origin can get it. The only warning is the remark "at a splice site".
- **Taking a difference can leave a piece's edge in the wrong place,** since the line-up knows nothing of labels. Missing or extra letters that belong at an edge, or can slide to it or past it, may be put in or taken out outside the piece. What a difference across an edge does depends on which strand is on top. You then have to move the edge with Ctrl-L.
- **A replacement can move labels onto other letters.** Typed letters aren't lined up with those that they replace, and a paste is lined up only at its start and its end. So the labels inside a replacement may end up on other letters, and a missing or extra letter there may be listed only as changing the protein. A replacement that takes away a whole piece can also drop an open mark, so that a partial gene looks whole.
- **Labels can move from one key to the next,** because keys in one place make one replacement. In examples/opsin.gb, typing CAG at 55 and pressing Delete five times pulls the typed G into the exon, and shifts the reading. Pressing Enter before you delete past the exon's edge avoids that.
- **Backspace can remove a letter while you're overwriting.** After a paste, or once typing has run past the end, it no longer puts the old one back.
- **The label form can't set `/codon_start`,** and a taken difference sets it only at an open coding region's very first letters. A later one can still shift the reading, as when a letter in a noisy start happens to match, and an extra one follows it. To put that right, move the region's beginning in by one letter or two with Ctrl-L, as from `<1` to `<2` or `<3`. That may leave out its first amino acid. To keep it, save, quit, and set `/codon_start` in the file instead.
- **The label form reads `1..1,200` as two pieces,** and `10..20 30` as `10..2030`. It also forgets a label's kind once you've made it coding.
- **A paste that the terminal doesn't mark as one is typing,** so the DNA letters in a FASTA heading go into the sequence.
- **Taking removes letters that the reference lacks,** such as introns, or those past its end. A circular reference isn't followed round its end. Only identical letters match, so N differs from A.

These concern files and unsaved work.

- Of the positions in qualifiers, only those after `pos:` follow edits. Others, such as `/rpt_unit_range`, go stale, and so does CONTIG. `source` flips like any label.
- A save drops blank lines below the features, and a qualifier's blank lines, indentation and spaces at the ends of its lines.
- A file in Latin-1 is refused. So is a location with a lone `>190`, and a GenBank reference with a byte-order mark.
- Only a hangup, SIGINT, SIGQUIT and SIGTERM keep unsaved work, and only if the working folder can be written. Its file, in unsaved-genes/, doesn't get the original's permissions. Another signal or a power cut loses it.
- There's no "save as". So if something else has changed the file, the editor can't keep both versions. If a new file's folder is missing, you learn that only when the save fails.

These concern size.

- A reference may have up to 20,000 letters. Past 500 changes, the title says "too different to compare", and you edit on with no differences shown.
- With 5,000 letters and 100 changes, a key that edits takes about 20 ms, or 50 if the reference is one long repeat. A long repeat with scattered flaws can take over 100. At 20,000 letters and 500 changes, it takes about 130 ms and 120 MB, and longer in a repeat.
- Undo has no limit, and each edit keeps a copy of the letters. That's little for an opsin, but 500 MB for 200 edits to 2.5 million letters.
- A very long last entry is cut off in the list of edits.

## What's proved

These hold for every sequence, label, edit and table, whenever the call finishes. Each group ends with what's only tested.

**Edits and labels**
- An edit changes only the letters that it covers, and none between the places that it changes. Typing, Backspace and Delete change only the selection, or the letters at the cursor. A paste over a selection, or a run of letters that's typed over one, changes no letter outside it, in either mode.
- An edit that's outside all of a label's pieces keeps the label, and leaves each piece on the same letters. A letter that an edit leaves alone is in just the pieces that it was in. An edit in one place to a piece's own letters moves its edges as NOTES.md says. No label is ever empty or past the end of the sequence.
- A place in `/transl_except` or `/anticodon` moves just as a label's pieces do, in an edit and in a flip, so an edit elsewhere leaves it on the same letters. A label that's left loses the qualifier exactly when nothing is left of the place.
- An edit changes nothing else in a label that's left, apart from its `/translation`, which goes exactly when its protein changes, its `/codon_start` when its open start is trimmed or is replaced by a taken difference, and its open marks.
- After a removal, a label that's left is still open at its beginning and its end if it was. No edit opens a piece anywhere else.
- Removing one stretch that has the first letters of a coding region that's open there, and none of its others, leaves it open. Its protein loses just the amino acids whose triplets lost a letter.
- Taking one difference that replaces some of the first letters of such a region's first piece, and no others of the region's, is no shift. The rest of that piece's letters keep their places in their triplets.
- Flipping twice restores the sequence and every label exactly. Flipping once changes neither the letters that a label reads nor its protein, and a piece that was open at its beginning or its end still is.
- Adding, changing or removing a label changes no letter and no other label. The form keeps every qualifier but `/label`, and a changed label loses its `/translation` exactly when the change adds, changes or removes a protein.

Only tested:
- Which key does what, which letters are selected, pasting with no selection, which of the selected letters a paste leaves alone, and how labels move from one key to the next within an edit.
- That an edit that's typed over a selection goes on inserting after Backspace and Delete, and that you're overwriting again once it ends.
- Which label a dialog acts on, the name that the form gives, and reading a typed place.
- Finding the place in a qualifier's text, and writing it back.
- For an edit in several places, which pieces its new letters join, and how much it trims.
- The `/codon_start` that's set for a difference that's taken with others, or that covers a whole piece, and that Ctrl-T and Ctrl-D treat their edits as taken.

**Proteins and the list of edits**
- A protein is the triplets of its region's pieces joined together, from its `/codon_start`, so a triplet that spans pieces is read as one. It's just what the table reads: splice sites, start codons and `/transl_except` play no part in it, or in what's called harmless.
- An edit to the letters is listed as harmless exactly when every coding region is still there and gives the same protein.
- It's listed as a shift exactly when a region that's still there has a different protein, and its triplets are out of step. That means that a letter that's left has another place in its triplet, or that a piece's new letters end at another place in a triplet than its old ones did. What `/codon_start` makes up for, after a trim or a taken difference, puts nothing out of step.
- Adding, changing or removing a label is listed as harmless exactly when it adds, changes or removes no protein.

Only tested:
- Reading a table, looking a triplet up in it, finding a qualifier's value, and which uncertain letters pair.
- An entry's words, and whether a change to a label counts as a shift.

**The reference**
- Unless the sequence is empty or called too different, making all of the differences' edits together turns it into exactly the stretch that's covered, on that strand. So with no differences, its letters are that stretch's, though its labels may still be in the wrong places. The differences are in order, with a letter between each and the next.
- A comparison that's remembered is the one that comparing afresh would give. Comparing changes no letter, label or listed edit, and doesn't touch the cursor, undo or what counts as saved.
- Taking a selection changes the letters of just the differences that have a mark in it, and no others. With no such mark, the editor stays exactly as it was.
- An edit that takes differences is one step for undo, however many it takes, and all that's said above of an edit holds. It adds exactly the entry that's worked out beforehand for the list of differences.

Only tested:
- That Ctrl-T does take a selection's differences as one edit, with one entry and one undo, and leaves the labels between them on their letters.
- That the keys and the screen use the comparison of your current letters, whether Ctrl-T acts on the selection or at the cursor, and which difference a key picks.
- That the line-up has the fewest changes and gaps, where its gaps go, and when it's too different. These are compared with a slow model.
- The marks, that taking the differences one at a time in any order comes to an end, and that a flip shows the same ones.
- Reading the reference's file, the title and the speed.

**Undo**
- Each action lists at most one edit, and only a key that carries on with the last edit can rewrite it. Undo goes back exactly one listed edit, with its letters and labels, and a redo straight after it brings that edit back.

Only tested: several redos in a row, that a new edit ends redo, where one edit ends and the next begins, and where taking and undo leave the cursor.

**The screen**
- A row has its own letters, with their partners beneath, and its `ref` line has each mark under its letter. Its protein line has each amino acid under the middle one of the letters that it's read from, and brackets under the other two. Where pieces overlap, it shows the later one.

Only tested: which rows and lines are shown, that they're given the current protein, and the numbers, bars, colors, scrolling and paging. A row is compared with a slow model, for coding regions of any shape.

**Unsaved work**
- The editor tells saved work by a version number, and one number never stands for two states of the work, even after an undo.
- The program quits over unsaved work only at the key X, and overwrites a file unchecked only at the key O. After a save, the work counts as saved exactly when that save wrote it. After a hangup, or a signal that asks it to stop, it writes unsaved work to a spare file, or fails. Nothing else writes a file.

Only tested: comparing the version with the saved one, noticing that someone else has changed the file, and that the spare file never replaces an earlier one.

## What's only tested

Nothing is proved about GenBank's format or the disk. The tests cover:

- That a file reads back as it was saved, after any edits and after damage, and that a record with a database's lines ([test/database.gb](test/database.gb)) is written exactly as it was read.
- That a save keeps the lines above the features in order, and where it puts new entries.
- That a file in another genetic code is refused without `--table`.
- A disk that fails at any step of a save, two editors on one file, a hangup, a signal while the terminal is frozen, and a gene of 2.5 million letters.

Indexes, arithmetic and a function's requirements are checked at run time where the compiler can't prove them safe.
