# gene-edit

A full-screen editor for correcting a DNA sequence by hand. Labels stay attached through your edits, the protein appears under the letters as you type, and each edit is listed as harmless, as changing the protein or as shifting its reading.

```
      1 AGTAAGTGTGATATGGCCGAGGAATGGGGTAAGCAAAGTTGTAAGTGCATTTTCAGCTGC
        TCATTCACACTATACCGGCTCCTTACCCCATTCGTTTCAACATTCACGTAAAAGTCGACG
      1             [M][A][E][E][W][G][K][Q][S][                S][A
LWS CDS             >>>>>>>>>>>>>>>>>>>>>>>>>>>>---------------->>>>
  5'UTR >>>>>>>>>>>>

  1  changes protein  T to C at 57; LWS F10S
```

Each `[M]` sits under its three letters, even when an intron comes between them. `*` is a stop, `X` is a triplet whose uncertain letters leave it unknown, and `.` is a letter in no whole triplet.

## Running it

    stet build -o gene-edit
    ./gene-edit examples/opsin.gb
    ./gene-edit examples/opsin.gb --table tables/vertebrate-mitochondrial.txt
    ./gene-edit new.gb

The file is in GenBank's format, and is made at the first save if it doesn't exist. To start a new file from a FASTA sequence, add `--from` and that file's name. The list of edits is saved in the file's COMMENT lines.

Without `--table`, triplets are read through the standard code. A table lists all 64 triplets, each followed by its amino acid, as [tables/standard.txt](tables/standard.txt) does.

| Keys | What they do |
|-|-|
| A, C, G, T and IUPAC's uncertain letters | Type. You can paste too |
| Backspace, Delete | Remove a letter, or the selection |
| Tab or Insert | Switch between inserting and overwriting |
| Arrows, Home, End, Page Up, Page Down | Move, or with Shift, select |
| Ctrl-G | Go to a position |
| Ctrl-R | Flip to the opposite strand |
| Ctrl-N | Make a label, at a place such as `10..40,70..90` or `complement(10..90)` |
| Ctrl-L | List the labels, to visit, change or remove one |
| Ctrl-E | List all the edits |
| Ctrl-Z, Ctrl-Y | Undo, redo |
| Ctrl-S, Ctrl-Q | Save, quit |
| ? | Show the keys |

What you type and delete in one place counts as one edit, until you move the cursor or press Enter. So a whole triplet isn't listed as three shifts.

## What's proved

These hold for every sequence, label, edit and table, whenever the call finishes.

- An edit changes only the letters that it covers.
- An edit that's outside all of a label's pieces keeps the label, and leaves each piece on the same letters. No label is ever empty or past the end of the sequence.
- Flipping twice restores the sequence and every label exactly. Flipping once changes neither the letters that a label reads nor its protein.
- A protein is the triplets of its region's pieces joined together, so a triplet that spans pieces is read as one.
- An edit to the letters is judged harmless exactly when every coding region is still there and gives the same protein. It's judged a shift exactly when some region that's still there has a different protein, and gained or lost a number of letters that isn't a multiple of three.

## What's only tested

- Reading a table, looking a triplet up in it, and which letters pair.
- Where a label's edges go when an edit covers some of its own letters.
- Turning keys into edits, and undo and redo.
- Writing an edit's entry in the list, and judging a change to a label.
- All that's drawn, including which letters an amino acid is drawn under.
- Reading and saving files, including a failing disk, two editors on one file and a hangup.

Indexes and arithmetic that the compiler can't prove safe are checked at run time.
