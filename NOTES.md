# Notes

## Open questions
- **Who supplies the table?** The user may, with `--table`. Otherwise the standard genetic code, which comes with the program, is used. One table serves every coding region in a file.
- **Does a protein end at its first stop?** Here it doesn't: the whole coding region is read. A sequence under correction often has a false stop, and an edit beyond it would otherwise be called harmless.
- **Is a letter typed at the very edge of a label part of it?** Here it isn't. A label grows only when letters are inserted between two of the letters of one piece.

## Rules that must always hold
1. My labels stay on the same letters when I insert or remove text elsewhere.
2. Flipping to the opposite strand twice gives me back the sequence and every label exactly, and flipping once changes no protein.
3. A triplet that spans two pieces of a coding region is read as one.
4. An edit is listed as harmless only if every protein is what it was, and as shifting the reading only if a coding region gained or lost letters that don't make whole triplets.
5. An edit changes only the letters that I edited, and undo takes it back exactly.
6. What I save is what I get when I open the file again, and a save that fails leaves the old file whole.
7. My unsaved work, or what someone else saved meanwhile, is never thrown away without my say.
