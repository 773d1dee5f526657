#!/usr/bin/env python3
"""Edits a gene as large as any known in the built program, $PROGRAM, and checks what it saves."""
import random
import re
import signal

from terminal import FLIP, GO_TO, OVERWRITE, SELECT_ONE, Terminal, pasted

LENGTH = 2_500_000
EXONS = [(start, start + 300) for start in range(1001, LENGTH - 1000, 7000)]


def location(exons):
    return "join(" + ",".join(f"{first}..{last}" for first, last in exons) + ")"


def edit(keys):
    """Returns what's saved above the letters, and the letters."""
    Terminal("large.gb").edit_and_quit(keys)
    with open("large.gb") as file:
        head, sequence = file.read().split("ORIGIN")
    return head, re.sub("[^acgt]", "", sequence)


signal.alarm(120)
letters = "".join(random.Random(1).choices("acgt", k=LENGTH))
with open("large.gb", "w") as file:
    file.write(f"LOCUS       large {LENGTH} bp\nFEATURES\n")
    file.write(f"     CDS             {location(EXONS)}\n")
    for first, _ in EXONS:
        file.write(f"{' ' * 21}/transl_except=(pos:{first}..{first + 2},aa:Sec)\n")
    file.write(f"ORIGIN\n{letters}\n//\n")

# Add a triplet to the first exon, and a hundred letters before the gene.
head, edited = edit(GO_TO + "1010\rggg" + GO_TO + "1\r" + "t" * 100 + FLIP + FLIP)
assert edited == "t" * 100 + letters[:1009] + "ggg" + letters[1009:]
moved = [(1101, 1404)] + [(first + 103, last + 103) for first, last in EXONS[1:]]
assert location(moved) in "".join(head.split())
assert re.findall(r"pos:(.*),aa", head) == [f"{first}..{first + 2}" for first, _ in moved]
assert re.findall(r"Edit \((.*?)\)", head) == ["changes protein"] + ["harmless"] * 3

# Unless it's told otherwise, term_ui cuts a paste of over 16 MB into several.
head, replaced = edit(OVERWRITE + SELECT_ONE + pasted("c" + " " * (17 << 20) + "g"))
assert replaced == "cg" + edited[1:]
assert re.findall(r"Edit \(.*", head)[4:] == ["Edit (harmless): T to CG at 1"]
