#!/usr/bin/env python3
"""Corrects long reads in the built program, $PROGRAM, and checks what it saves and how fast."""
import random
import re
import signal

from terminal import FLIP, LIST, SELECT_TO_END, TAKE, Terminal

rng = random.Random(1)


def misread(letters, changes):
    read = list(letters)
    for at in sorted(rng.sample(range(10, len(read) - 10, 5), changes), reverse=True):
        read[at:at + 1] = rng.choice(["N", "", read[at] + rng.choice("ACGT")])
    return "".join(read)


def edit(reference, read, keys):
    """Returns the letters that are saved, the number of edits, and the processor's seconds."""
    with open("reference.fa", "w") as file:
        file.write(f">known\n{reference}\n")
    with open("read.gb", "w") as file:
        file.write(f"LOCUS       read {len(read)} bp\nFEATURES\n")
        file.write(f"     CDS             1..{len(read)}\nORIGIN\n{read}\n//\n")

    screen, seconds = Terminal("read.gb", "--reference", "reference.fa").edit_and_quit(keys)
    assert b"difference" in screen
    with open("read.gb") as file:
        head, sequence = file.read().split("ORIGIN")
    letters = re.sub("[^A-Z]", "", sequence.upper())
    return letters, head.count("Edit ("), seconds


def seconds_per_key(reference):
    read = misread(reference[7000:12_000], 100)
    _, edits, seconds = edit(reference, read, FLIP * 10 + LIST + TAKE * 10)
    assert edits == 20
    return seconds / edits


signal.alarm(120)
gene = "".join(rng.choices("ACGT", k=20_000))

usual = seconds_per_key(gene)
assert usual < 0.1, usual

# A read fits a repeat in thousands of places, and one of AT on both strands. Trying them all would
# take 40 to 100 times as long. These are ratios, since this build is slower than a release.
for unit in ["A", "AT", gene[:40]]:
    seconds = seconds_per_key(unit * (20_000 // len(unit)))
    assert seconds < 8 * usual, (unit, seconds, usual)

letters, _, _ = edit(gene, misread(gene[7000:12_000], 100), LIST + TAKE * 100)
assert letters == gene[7000:12_000]

# This is as much as the limits allow.
letters, edits, _ = edit(gene, gene[:9000] + "N" * 500 + gene[9000:], ">" + TAKE)
assert letters == gene and edits == 1

letters, edits, _ = edit(gene, misread(gene, 500), SELECT_TO_END + TAKE)
assert letters == gene and edits == 1
