# Reviews

## 2027-01-08, at 4bcac6a

I read the code and its claims, and drove the built program through a terminal. I tried:
- The ticket's six cases, and 400 generated reads with noisy ends, on both strands. Each was taken whole and checked against a separate count of changes and a separate translation, then undone, redone and flipped. Each also got 60 random keys, a save, a reopening and an undo of everything.
- Files that were cut short, doubled, nested in a COMMENT, replaced while open or reached through a link, and files with CR LF, a byte-order mark or control characters.
- Signals with unsaved work, terminals from 0 by 0 to 300 by 1,000, and slow, bad and 3-million-letter pastes.
- 499 differences under ten regions of 317 pieces, flawed repeats of 20,000 letters, and a genome of 4.6 million letters with 8,800 labels.

Nothing panicked, and no key took more than about half a second. Taking a selection did as the ticket says. The bugs are all in older parts.

### Bugs, worst first
Each starts from a copy of examples/opsin.gb.

1. **Typing over a selection while overwriting loses letters outside it, and is listed as two edits.**
   - Input: press Tab, select 16..18 (GCC), and type GCA.
   - Right: 340 letters, and one entry, harmless: "GCC to GCA at 16". Pasting GCA there gives that, and so does typing it while inserting. README.md says that what's typed in one place is one edit until the cursor is moved, so that a triplet isn't listed as shifts. NOTES.md names what else ends an edit, and none of that happened.
   - Seen: 338 letters. Letters 19 and 20, which weren't selected, are gone. There are two entries: "shifts reading: GCC to G at 16" and "changes protein: GA to CA at 17". Typing the same GCC back does this too. (Some editors do overwrite past a selection, so the owner may accept the lost letters. The two entries are against README.md either way.)

2. **A pasted frameshift isn't listed as a shift if the selection runs past the exon's end.**
   - Input: select 61..170, and paste those same letters without letter 73.
   - Right: "shifts reading". The coding region's triplets are out of step from amino acid 16, and selecting 61..150 for the same paste says so. SPEC.md asks for that verdict. So did README.md as I found it, since the new letters "end at another place than the old ones did".
   - Seen: "changes protein: 110 letters to 109 letters at 61; LWS 28 amino acids to 28 amino acids at 16; at a splice site of LWS". The exon is still 57..157, so it now ends with the intron's first letter. Pasting the whole sequence over itself without letter 73 is also only "changes protein", and moves no label. NOTES.md's rule for a replacement across an edge allows those places, but the user is never told of the shift. README.md now says what the claim does.

3. **A save moves a line that carries on an edit's COMMENT to another heading.**
   - Input: make two edits and save. In the file, add a line under the first edit's, with 12 spaces and "Confirmed by a second read." Open it, and save.
   - Right: the line stays where it was. NOTES.md says that the lines above the features are kept as written.
   - Seen: it's moved above both edits, and now carries on the file's own COMMENT. In a file with no other COMMENT, such a line became part of DEFINITION. A program that wraps long COMMENT lines would set this off too.

4. **A GenBank file with a byte-order mark can be edited, but can't be a reference.**
   - Input: put the bytes EF BB BF at the file's start, and run `gene-edit a.gb --reference a.gb`.
   - Right: it opens with no differences. README.md says that the reference may be the file that's being edited, and this one opens without `--reference`. So does a FASTA reference with the mark.
   - Seen: it exits with 1, and "a.gb: 'L' isn't a DNA letter".

5. **A save drops a blank line below the features.**
   - Input: before ORIGIN, add a COMMENT of two paragraphs with a blank line between them. Open it, and save.
   - Right: they're kept as written, as NOTES.md says, and as they are above the features.
   - Seen: the blank line is gone.

### Gaps for the owner to decide
These follow README.md or NOTES.md, but could hurt a user. I saw each of them.

- **Taking extra letters can leave a shift behind "0 differences" and "harmless".** In opsin.gb, as its own reference, type AT at 15 and take the difference. The gap slides into the 5'UTR, so the entry is "harmless: removed AT at 11", with no remark. The letters are the reference's again, but the coding region now starts at 11 and reads IWPRN… for MAEEW…. The owner settled this for missing letters, and README.md's limit names only those.
- **Where a difference crosses an edge, the result depends on the strand that's on top.** In opsin.gb, replace letter 157 with NN, overwrite letter 159 with N, and take the difference. The exon becomes 57..158, listed as changing the protein. Flip before taking, and it's 57..157, listed as a shift.
- **An edit that ruins a protein can be "harmless", and keep its `/translation`.** With `/transl_except=(pos:10..12,aa:Sec)`, TGA to TAA is. So is a first triplet's TTG to TTA under `/transl_table=11`, which loses the start. Neither gets a remark, as a splice site does.
- **The table isn't checked.** A `/transl_table=2` file opens with `--table tables/standard.txt`, and TGA to TAA, a new stop in its own code, is saved as harmless.
- **A replacement can make a partial gene look whole at its end.** In test/database.gb, select 100..190 and type A. The coding region is `<1..70`, where a removal leaves `<1..>70`.
- **Other positions in qualifiers go stale.** After two letters are typed ahead of a `repeat_region`, it has moved, but its `/rpt_unit_range=4..6` hasn't.
- **Taking everything removes good letters that the reference lacks.** With opsin.gb's first 250 letters as the reference, it removes the other 90 and the primer's label. With a reference that has no introns, it removes both introns, as one harmless edit with the splice site's remark.
- **SIGUSR1 and SIGALRM lose unsaved work**, though NOTES.md says that it's kept after "a signal". SIGHUP, SIGINT, SIGQUIT and SIGTERM keep it.

NOTES.md's open question is as it says: an extra and a missing letter that are taken together are a shift, and the same letters pasted are not.

### What's called proved
README.md said more than the claims do in these places, and is corrected:
- Ctrl-T on a selection is proved only to give the right letters. Making each difference as an edit of its own, or replacing the whole stretch and moving the labels inside it, would meet every claim. One entry, one undo and the labels between differences are proved of an edit, but not of the code that Ctrl-T runs.
- No claim says that the comparison that the keys and the screen use is of the current letters.
- Redo is proved only straight after an undo. Keeping just the last undone edit would meet the claims.
- The shift rule counts new letters piece by piece (bug 2), and "the same protein" means only what the table reads.
- No claim covers pasting, or that unsaved work goes to a file that's new.

## 2027-01-08, a second review, at eea6c43

The program is the one that was reviewed above, so those findings stand and aren't repeated. I read the code, and drove the built program through a terminal where that review didn't go:
- 250 generated sessions of label forms, lists, mouse clicks, resizing and typing, on 1 to 130 letters with overlapping, mixed-strand labels and references as short as one letter. Each was then undone and redone in full, flipped twice, reopened, and corrected one difference at a time. None went wrong.
- Edits that go on past a piece's left edge or the sequence's end, paging, long entries, odd names and places in the form, and other terminals' key codes.
- GenBank's rarer locations, qualifiers of several lines, Latin-1, options in any order, missing folders, hard and dangling links, permissions, and reopening rescued work.
- A session of 5,000 edits, all undone and redone (14 s and 250 MB), and 500 differences taken one by one from the list (0.1 s each).

Nothing panicked.

### Bugs, worst first
Each starts from a copy of examples/opsin.gb, on a screen of 80 by 24, unless it says otherwise.

1. **Backspace loses overwritten letters once typing has run past the end.**
   - Input: press Tab, go to 339, type AAA, and press Backspace three times.
   - Right: the 340 letters as they were, ending in CG. NOTES.md says that Backspace straight after overwriting puts the old letter back, and AA with two Backspaces does. Only the third A took no letter's place.
   - Seen: 338 letters, with the entries "CG to AA at 339" and "removed AA at 339". Before the Backspaces, the one run of typing is listed as two edits.

2. **Page Down and Page Up skip rows that were never shown.**
   - Input: open a file of 1,360 letters whose one label is a CDS at `481..1080`, and press Page Down twice.
   - Right: the new screen goes on from the last one, so that someone who pages through a sequence to check it sees every letter.
   - Seen: the screen goes from letters 61..420 to 601..840. Letters 421..600, with the protein's first 40 amino acids, are on no page. With 1,700 letters and a `gene` at the same place too, Ctrl-End and Page Up twice skips 1201..1320.

3. **A GenBank file is refused if a location has a single letter marked `>`.**
   - Input: in test/database.gb, change the CDS's location to `join(<1..70,>190)`. That's how GenBank writes a partial gene that ends one letter into an exon.
   - Right: it opens, as `join(<1,111..>190)` does. It's none of the locations that NOTES.md says are refused.
   - Seen: it exits with 1, and "the location join(<1..70,>190) isn't made of this sequence's letters", which isn't so.

4. **Delete pulls letters that were just typed in an intron into the next exon, and makes a shift.**
   - Input: go to 55, type CAG, and press Delete twice to remove the old AG. The screen has CAG in the intron, and the exon from 58. Press Delete three more times, to remove the exon's TTG.
   - Right: the exon still starts at 58 and has lost three letters, which is "LWS FA to S at 10". Pressing Enter before those three gives that. README.md says that labels stay put from one key to the next within an edit.
   - Seen: the exon starts at 57, on the typed G, and the entry is "shifts reading: AGTTG to CAG at 55". Typing a whole new intron at 41, seven letters longer than the old, puts seven in the exon in the same way. (NOTES.md's rule for a replacement across an edge gives these places, and a test allows them. If the owner wants that, it's README.md's sentence that's wrong.)

5. **A save changes a qualifier's text.**
   - Input: give the primer a `/note` of four lines: `"alleles:`, then `A 164` indented by four more spaces, a blank line, and `B 181"` indented likewise. Open it, and save.
   - Right: it's kept as written, as NOTES.md says of qualifiers.
   - Seen: the blank line and the indentation are gone. A space at a line's end goes too.

6. **The end of a long entry can't be read in the list of edits.**
   - Input: replace the features with 40 `variation`s at 10 to 49, labeled "tuning site 10" and so on, and then a CDS at `100..330` with `/gene="LWS"`. Select 5..100, and press Delete and Ctrl-E.
   - Right: the list scrolls to the entry's end, which names the protein that shifted.
   - Seen: it stops at site 44, and Down, Page Down, End and the wheel do nothing. The end shows only once there's a later entry to select.

### Gaps for the owner to decide
Nothing written rules these out, but they could hurt a user. I saw each of them.

- **Taking a noisy start can garble the whole protein.** This is the last ticket's own use. Take test/database.gb as the reference, and as the read its letters with NNNNN for the first four, a CDS at `join(<1..71,112..>191)` and `/codon_start=3`. It reads XSNDGSR…. Select 1..10 and press Ctrl-T. There are 0 differences, and it reads IQMTAAG…, listed as a shift. The extra letter touches different ones, so it's a replacement, and no trim.
- **`/codon_start` can't be seen or set in the label form.** In test/database.gb, remove letter 1, press Enter, type the C back, and move the CDS's start back to `<1`. Its letters and place are the original ones, but it keeps the trim's `/codon_start=1` and reads RFK*…, listed as a shift.
- **Backspace after a paste while overwriting removes a letter.** Press Tab, paste GCA at 16 and press Backspace, and the reading shifts. After typing the same letters, it puts the old one back.
- **A shift at a circular sequence's origin is "harmless".** With a CDS at `join(311..340,1..30)` in a `circular` record, a letter typed at 1 or at 341 is in the middle of the gene. It's listed as harmless, "at a splice site".
- **A place with a thousands comma or a space is taken for another place.** In a sequence of 3,400 letters, the form makes `1..1,200` into `join(1,200)`, and `10..20 30` into `10..2030`.
- **Ticking "Codes for a protein" and later clearing it loses a label's kind.** The 5'UTR is then saved as a `misc_feature`, though its entry calls it "5'UTR" as before.
- **If the terminal doesn't mark pastes, a FASTA heading is typed in as DNA.** ">Metriaclima zebra LWS" inserts MTRACMABRAWS. A marked paste is refused whole.
- **A new file in a folder that doesn't exist opens as "a new file".** The user learns of it only when the first save fails, and there's no "save as".
- **Rescued work is readable by everyone.** After a hangup while editing a file of mode 600, unsaved-genes/1.gb has mode 644.
- **One Latin-1 letter, as in an author's name, gets a file refused.** The message is "it isn't UTF-8 text", with no line.
