# gene-edit

gene-edit is a full-screen terminal editor for correcting a DNA sequence by hand. It opens a GenBank file, and shows the letters in numbered rows, with the opposite strand and the labeled regions beneath them. Labels stay on their letters when you edit elsewhere, and the protein appears under the letters as you type. Each edit is listed as harmless, as changing the protein or as shifting its reading.

## A first correction

Run these commands in the project's folder, in a terminal that's 80 columns wide. They work on a copy, since the tests read the original.

    stet build -o gene-edit
    cp examples/opsin.gb my-opsin.gb
    ./gene-edit my-opsin.gb

1. Press Ctrl-G, type 57 and press Enter, to go to letter 57.
2. Press Tab to overwrite, and type C.

The top of the screen now shows this:

```
 demo_opsin                                    unsaved  at 58 of 340  overwrite
               1 AGTAAGTGTGATATGGCCGAGGAATGGGGTAAGCAAAGTTGTAAGTGCATTTTCAGCTGC
                 TCATTCACACTATACCGGCTCCTTACCCCATTCGTTTCAACATTCACGTAAAAGTCGACG
               1             [M][A][E][E][W][G][K][Q][S][                S][A
         LWS CDS             >>>>>>>>>>>>>>>>>>>>>>>>>>>>---------------->>>>
           5'UTR >>>>>>>>>>>>
```

The coding region LWS comes in pieces, drawn as `>>>`, with introns between them, drawn as `---`. Each amino acid, such as `[M]`, sits under its three letters, even when an intron comes between them. `*` is a stop, `X` is a triplet whose uncertain letters leave it unknown, and `.` is a letter in no whole triplet.

The entry at the bottom of the screen says that your edit turned amino acid 10 from F into S:

```
  1  changes protein  T to C at 57; LWS F10S
```

3. Press Ctrl-S to save, and Ctrl-Q to quit.

my-opsin.gb now has the new letter, and has lost LWS's `/translation`, which is no longer true. It lists the edit in this line:

```
COMMENT     Edit (changes protein): T to C at 57; LWS F10S
```

## Files and tables

The file is in GenBank's format, and is made at the first save if it doesn't exist. To start a new file from a FASTA sequence, add `--from` and that file's name. The list of edits is saved in the file's COMMENT lines. You can add lines of your own among them, and a save keeps them where they are. New entries go after the last old one and any lines that carry it on.

Without `--table`, triplets are read through the standard code, and a file that names any `/transl_table` but 1 or 11 is refused. For another code, add an option such as `--table tables/vertebrate-mitochondrial.txt`. A table lists all 64 triplets, each followed by its amino acid. The one table serves every coding region, and is taken on trust: nothing checks that it's the code that the file names.

## Editing

| Keys | What they do |
|-|-|
| A, C, G, T and IUPAC's uncertain letters | Type. You can paste too |
| Backspace, Delete | Remove a letter, or the selection |
| Tab or Insert | Switch between inserting and overwriting |
| Enter or Esc | End this edit, and drop the selection |
| Arrows, Home, End, Page Up, Page Down | Move, or with Shift, select |
| `[`, `]` | Scroll the labels of a row that has too many for the screen |
| Ctrl-G | Go to a position |
| Ctrl-R | Flip to the opposite strand |
| Ctrl-N | Make a label, at a place such as `10..40,70..90` or `complement(10..90)` |
| Ctrl-L | List the labels, to visit, change or remove one |
| Ctrl-E | List all the edits |
| `>`, `<` | Go to the next or the previous difference from the reference |
| Ctrl-T | Take the difference that's marked at the cursor, or all that are marked in the selection |
| Ctrl-D | List the differences, to visit or take one |
| Ctrl-Z, Ctrl-Y | Undo, redo |
| Ctrl-S, Ctrl-Q | Save, quit |
| ? or F1 | Show the keys |

Page Down and Page Up never skip a row, so you can page through a sequence to proofread it. Pages may overlap.

What you type and delete in one place counts as one edit, until you move the cursor or press Enter. So a whole triplet isn't listed as three shifts. An edit that you begin by typing over a selection goes as it does while inserting, even if you're overwriting. Once it ends, you're overwriting again.

When you paste over a selection, the letters that the two share at their start, and then at their end, are left alone. The edit and its entry are of the rest. If that leaves new letters but no old ones, the selected letter just before them, or else just after, counts as replaced, so pasting a longer exon over an exon lengthens it. The cursor ends after the whole paste.

A label is *open* at an end that's marked `<` or `>`, where the real feature goes on beyond what's known. You can trim the start of a coding region that's open there. Removing its first letters sets `/codon_start` to make up for them, and the region stays open there. That's no shift. Press Enter before you type in the same place, or the edit becomes a replacement, which leaves `/codon_start` alone.

A label that's open at its beginning or its end stays open there when you only remove letters, even if whole pieces go.

The place after `pos:` in `/transl_except` and `/anticodon` follows edits and flips as a label there would, and the qualifier goes if you remove all of those letters. They play no part in the protein, and the label form doesn't move them.

## Correcting a read against a reference

`--reference` names a FASTA or GenBank file with one sequence, and may name the file that you're editing. Only its letters are used, as they were at opening. After every key, your whole sequence is lined up with the stretch of either strand that it fits best, and each row gets a `ref` line. To try it, compare the file that you saved above with the original:

    ./gene-edit my-opsin.gb --reference examples/opsin.gb

```
 demo_opsin                           1 difference, 1..340  at 1 of 340  insert
               1 AGTAAGTGTGATATGGCCGAGGAATGGGGTAAGCAAAGTTGTAAGTGCATTTTCAGCTGC
                 TCATTCACACTATACCGGCTCCTTACCCCATTCGTTTCAACATTCACGTAAAAGTCGACG
             ref ........................................................T...
```

Press `>` to go to the difference, and Ctrl-T to take the reference's letter. The title then says "0 differences", and the new entry is "C to T at 57; LWS S10F". Save and quit as before.

`.` is a match, `-` is under an extra letter, and `+` is under the letter just after missing ones. Any other mark is the reference's letter, as your top strand would have it. The title has the stretch in the reference's own numbering, followed by `(-)` if your sequence is from its other strand.

A change is one letter that's different, extra or missing, and a gap is a run of extra letters or of missing ones. The line-up has the fewest changes, and of those the fewest gaps. A gap that could slide goes as near the reference's first letter as it can. A difference is a run of changes with no match between them.

Taking a difference makes your letters there the reference's. It's an edit of its own, and goes just as it would by hand, except at a noisy start. Ctrl-D lists each difference as the entry that taking it would add now. There, Enter goes to one and Ctrl-T takes it.

If a difference replaces the first letters of a coding region that's open there and stays so, taking it sets `/codon_start` so that the letters after it keep their places in their triplets. That's no shift, whether you take it alone or with others. A replacement by hand leaves `/codon_start` alone.

With a selection, Ctrl-T takes every difference that has a mark in it, even one that's only partly selected. If it has no mark, nothing changes. That's one edit, with one entry and one undo. The entry is worded as a replacement from the first difference to the last, but your letters between them are left alone, and keep their labels. An extra letter and a missing one that cancel out still count as a shift, if they put the triplets between them out of step.

## Limits

These can spoil a protein, so look at it after such an edit.

- **An edit that matters can be listed as harmless.** That word only means that the table reads the same protein, past any stop. So an edit to a splice site, to a start codon, at a `/transl_except` or at a circular sequence's origin can get it. The only warning is the remark "at a splice site".
- **Taking a difference can leave a piece's edge in the wrong place,** since the line-up knows nothing of labels. Missing or extra letters that belong at an edge, or can slide to it or past it, may be put in or taken out outside the piece. What a difference across an edge does depends on which strand is on top. You then have to move the edge with Ctrl-L.
- **A replacement can move labels onto other letters.** Typed letters aren't lined up with those that they replace, and a paste is lined up only at its start and its end. So the labels inside a replacement may end up on other letters, and a missing or extra letter there may be listed only as changing the protein. A replacement that takes away a whole piece can also drop an open mark, so that a partial gene looks whole.
- **Labels can move from one key to the next,** because keys in one place make one replacement. In examples/opsin.gb, typing CAG at 55 and pressing Delete five times pulls the typed G into the exon, and shifts the reading. Pressing Enter before you delete past the exon's edge avoids that.
- **Backspace can remove a letter while you're overwriting.** After a paste, or once typing has run past the end, it no longer puts the old one back.
- **The label form can't set `/codon_start`,** and a taken difference sets it only at an open coding region's very first letters. A later one can still shift the reading, as when a letter in a noisy start happens to match, and an extra one follows it. To put that right, move the region's beginning in by one letter or two with Ctrl-L, as from `<1` to `<2` or `<3`. That may leave out its first amino acid. To keep it, save, quit, and set `/codon_start` in the file instead.
- **The label form reads `1..1,200` as two pieces,** and `10..20 30` as `10..2030`. It also forgets a label's kind once you've made it coding.
- **A paste that the terminal doesn't mark as one is typing,** so the DNA letters in a FASTA heading go into the sequence.
- **Taking removes letters that the reference lacks,** such as introns, or those past its end. A circular reference isn't followed round its end. Only identical letters match, so N differs from A.

These concern files and unsaved work.

- Of the positions in qualifiers, only those after `pos:` follow edits. Others, such as `/rpt_unit_range`, go stale, and so does CONTIG. `source` flips like any label.
- A save drops blank lines below the features, and a qualifier's blank lines, indentation and spaces at the ends of its lines.
- A file in Latin-1 is refused. So is a location with a lone `>190`, and a GenBank reference with a byte-order mark.
- Only a hangup, SIGINT, SIGQUIT and SIGTERM keep unsaved work, and only if the working folder can be written. Its file, in unsaved-genes/, doesn't get the original's permissions. Another signal or a power cut loses it.
- There's no "save as". So if something else has changed the file, the editor can't keep both versions. If a new file's folder is missing, you learn that only when the save fails.

These concern size.

- A reference may have up to 20,000 letters. Past 500 changes, the title says "too different to compare", and you edit on with no differences shown.
- With 5,000 letters and 100 changes, a key that edits takes about 20 ms, or 50 if the reference is one long repeat. A long repeat with scattered flaws can take over 100. At 20,000 letters and 500 changes, it takes about 130 ms and 120 MB, and longer in a repeat.
- Undo has no limit, and each edit keeps a copy of the letters. That's little for an opsin, but 500 MB for 200 edits to 2.5 million letters.
- A very long last entry is cut off in the list of edits.

## What's proved

`stet prove` shows that these hold for every sequence, label, edit and table, whenever the call finishes.

- **Letters.** Typing, Backspace and Delete change only the selection, or the letters at the cursor. A paste over a selection changes no letter outside it.
- **Labels.** An edit elsewhere leaves a label, and a place in `/transl_except` or `/anticodon`, on the same letters. After a removal, a label that's left is still open at whichever ends it was. No label is ever empty or past the end of the sequence.
- **Flips.** Flipping twice restores the sequence and every label exactly, and flipping once changes no protein.
- **Proteins.** A protein is the triplets of its region's pieces joined together, from its `/codon_start`, so a triplet that spans pieces is read as one. A row puts each amino acid under the letters that it's read from, and shows the later one where pieces overlap.
- **Effects.** An edit is listed as harmless exactly when it adds, changes or removes no protein. An edit to the letters is listed as a shift exactly when a region that's left has another protein and its triplets are out of step. A region loses its `/translation` exactly when its protein changes.
- **Open beginnings.** Removing one stretch that has an open coding region's first letters, and none of its others, loses just the amino acids whose triplets lost a letter. Taking one difference that replaces only the start of its first piece is no shift.
- **The reference.** Unless the sequence is empty or too different, all the differences together turn it into exactly the stretch that it's lined up with. Taking a selection changes the letters of just the differences that are marked in it. Comparing changes nothing in your work.
- **Undo.** Undo goes back exactly one listed edit, and a redo straight after it brings that edit back.
- **Unsaved work.** The program quits over work that counts as unsaved only when you answer X, and overwrites a file unchecked only when you answer O. After a save, the work counts as saved exactly when that save wrote it. After a signal that it handles, it writes unsaved work to a spare file, or fails. Nothing else writes a file.

## What's only tested

`stet test --scripts` covers the rest, with examples, generated inputs and slow models.

- **Keys and the screen.** Only tests show which key does what, which letters, label or difference it acts on, and where one edit ends, including that Ctrl-T takes a selection as one edit. The same goes for how labels move from one key to the next within an edit, which letters a paste leaves alone, several redos in a row, paging, and that the screen is given the current protein and comparison.
- **Proteins and entries.** Reading a table and looking a triplet up in it are only tested. So are the pairing of uncertain letters, an entry's words, whether a change to a label is a shift, and the reading that an open beginning is left with after any edit but the two above.
- **The line-up.** Tests check that it has the fewest changes and gaps, where its gaps and marks go, and when it's too different. They also check that taking differences one at a time comes to an end, that a flip shows the same ones, and the speed.
- **Files.** Nothing is proved about reading or writing GenBank, FASTA or a place, or about the disk. Tests check that a file reads back as it was saved, with its other lines in order, and that unsaved edits and someone else's changes are noticed. They also try a disk that fails at any step of a save, two editors on one file, a signal while the terminal is frozen, and a gene of 2.5 million letters.

Indexes, arithmetic and a function's requirements are checked at run time where the compiler can't prove them safe.

[NOTES.md](NOTES.md) has the finer rules, and [AGENTS.md](AGENTS.md) has a map of the code.
