#!/usr/bin/env python3
"""Edits a gene as large as any known in the built program, $PROGRAM, and checks what it saves."""
import fcntl
import os
import pty
import random
import re
import signal
import struct
import subprocess
import termios

LENGTH = 2_500_000
EXONS = [(start, start + 300) for start in range(1001, LENGTH - 1000, 7000)]
GO_TO, FLIP, SAVE, QUIT = "\x07", "\x12", "\x13", "\x11"
OVERWRITE, SELECT_ONE, PASTE, END_PASTE = "\t", "\x1b[1;2C", "\x1b[200~", "\x1b[201~"


def location(exons):
    return "join(" + ",".join(f"{first}..{last}" for first, last in exons) + ")"


def edit(keys):
    """Returns what's saved above the letters, and the letters."""
    keyboard, terminal = pty.openpty()
    fcntl.ioctl(terminal, termios.TIOCSWINSZ, struct.pack("4H", 24, 80, 0, 0))
    program = subprocess.Popen([os.environ["PROGRAM"], "large.gb"], stdin=terminal, stdout=terminal)
    os.close(terminal)

    screen = b""
    while b"help" not in screen:
        screen += os.read(keyboard, 4096)

    os.write(keyboard, (keys + SAVE + QUIT).encode())
    try:
        while os.read(keyboard, 4096):
            pass
    except OSError:
        pass  # On Linux, this is how a read says that the program has closed the terminal.

    assert program.wait() == 0
    with open("large.gb") as file:
        head, sequence = file.read().split("ORIGIN")
    return head, re.sub("[^acgt]", "", sequence)


signal.alarm(120)
letters = "".join(random.Random(1).choices("acgt", k=LENGTH))
with open("large.gb", "w") as file:
    file.write(f"LOCUS       large {LENGTH} bp\nFEATURES\n")
    file.write(f"     CDS             {location(EXONS)}\n")
    for first, _ in EXONS:
        file.write(f"{' ' * 21}/transl_except=(pos:{first}..{first + 2},aa:Sec)\n")
    file.write(f"ORIGIN\n{letters}\n//\n")

# Add a triplet to the first exon, and a hundred letters before the gene.
head, edited = edit(GO_TO + "1010\rggg" + GO_TO + "1\r" + "t" * 100 + FLIP + FLIP)
assert edited == "t" * 100 + letters[:1009] + "ggg" + letters[1009:]
moved = [(1101, 1404)] + [(first + 103, last + 103) for first, last in EXONS[1:]]
assert location(moved) in "".join(head.split())
assert re.findall(r"pos:(.*),aa", head) == [f"{first}..{first + 2}" for first, _ in moved]
assert re.findall(r"Edit \((.*?)\)", head) == ["changes protein"] + ["harmless"] * 3

# Unless it's told otherwise, term_ui cuts a paste of over 16 MB into several.
head, pasted = edit(OVERWRITE + SELECT_ONE + PASTE + "c" + " " * (17 << 20) + "g" + END_PASTE)
assert pasted == "cg" + edited[1:]
assert re.findall(r"Edit \(.*", head)[4:] == ["Edit (harmless): T to CG at 1"]
