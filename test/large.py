#!/usr/bin/env python3
"""Edits a gene as large as any known in the built program, $PROGRAM, and checks what it saves."""
import fcntl
import os
import pty
import random
import re
import signal
import struct
import subprocess
import termios

LENGTH = 2_500_000
EXONS = [(start, start + 300) for start in range(1001, LENGTH - 1000, 7000)]
GO_TO, FLIP, SAVE, QUIT = "\x07", "\x12", "\x13", "\x11"


def location(exons):
    return "join(" + ",".join(f"{first}..{last}" for first, last in exons) + ")"


signal.alarm(120)
letters = "".join(random.Random(1).choices("acgt", k=LENGTH))
with open("large.gb", "w") as file:
    file.write(f"LOCUS       large {LENGTH} bp\nFEATURES\n")
    file.write(f"     CDS             {location(EXONS)}\n")
    for first, _ in EXONS:
        file.write(f"{' ' * 21}/transl_except=(pos:{first}..{first + 2},aa:Sec)\n")
    file.write(f"ORIGIN\n{letters}\n//\n")

keyboard, terminal = pty.openpty()
fcntl.ioctl(terminal, termios.TIOCSWINSZ, struct.pack("4H", 24, 80, 0, 0))
program = subprocess.Popen([os.environ["PROGRAM"], "large.gb"], stdin=terminal, stdout=terminal)
os.close(terminal)

screen = b""
while b"help" not in screen:
    screen += os.read(keyboard, 4096)

# Add a triplet to the first exon, and a hundred letters before the gene.
keys = GO_TO + "1010\rggg" + GO_TO + "1\r" + "t" * 100 + FLIP + FLIP + SAVE + QUIT
os.write(keyboard, keys.encode())
try:
    while os.read(keyboard, 4096):
        pass
except OSError:
    pass  # On Linux, this is how a read says that the program has closed the terminal.

assert program.wait() == 0
with open("large.gb") as file:
    head, sequence = file.read().split("ORIGIN")
assert re.sub("[^acgt]", "", sequence) == "t" * 100 + letters[:1009] + "ggg" + letters[1009:]
moved = [(1101, 1404)] + [(first + 103, last + 103) for first, last in EXONS[1:]]
assert location(moved) in "".join(head.split())
assert re.findall(r"pos:(.*),aa", head) == [f"{first}..{first + 2}" for first, _ in moved]
assert re.findall(r"Edit \((.*?)\)", head) == ["changes protein"] + ["harmless"] * 3
