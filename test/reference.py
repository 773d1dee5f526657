#!/usr/bin/env python3
"""Corrects long reads in the built program, $PROGRAM, and checks what it saves and how fast."""
import fcntl
import os
import pty
import random
import re
import signal
import struct
import subprocess
import termios

LIST, TAKE, FLIP, SAVE, QUIT = "\x04", "\x14", "\x12", "\x13", "\x11"
SELECT_ALL = "\x1b[1;6F"
rng = random.Random(1)


def misread(letters, changes):
    read = list(letters)
    for at in sorted(rng.sample(range(10, len(read) - 10, 5), changes), reverse=True):
        read[at:at + 1] = rng.choice(["N", "", read[at] + rng.choice("ACGT")])
    return "".join(read)


def edit(reference, read, keys):
    """Returns the letters that are saved, the number of edits, and the processor's seconds."""
    with open("reference.fa", "w") as file:
        file.write(f">known\n{reference}\n")
    with open("read.gb", "w") as file:
        file.write(f"LOCUS       read {len(read)} bp\nFEATURES\n")
        file.write(f"     CDS             1..{len(read)}\nORIGIN\n{read}\n//\n")

    keyboard, terminal = pty.openpty()
    fcntl.ioctl(terminal, termios.TIOCSWINSZ, struct.pack("4H", 24, 80, 0, 0))
    command = [os.environ["PROGRAM"], "read.gb", "--reference", "reference.fa"]
    program = subprocess.Popen(command, stdin=terminal, stdout=terminal)
    os.close(terminal)

    screen = b""
    while b"help" not in screen:
        screen += os.read(keyboard, 4096)
    assert b"difference" in screen

    os.write(keyboard, (keys + SAVE + QUIT).encode())
    try:
        while os.read(keyboard, 4096):
            pass
    except OSError:
        pass  # On Linux, this is how a read says that the program has closed the terminal.

    _, status, usage = os.wait4(program.pid, 0)
    assert status == 0
    with open("read.gb") as file:
        head, sequence = file.read().split("ORIGIN")
    letters = re.sub("[^A-Z]", "", sequence.upper())
    return letters, head.count("Edit ("), usage.ru_utime + usage.ru_stime


def seconds_per_key(reference):
    read = misread(reference[7000:12_000], 100)
    _, edits, seconds = edit(reference, read, FLIP * 10 + LIST + TAKE * 10)
    assert edits == 20
    return seconds / edits


signal.alarm(120)
gene = "".join(rng.choices("ACGT", k=20_000))

usual = seconds_per_key(gene)
assert usual < 0.1, usual

# A read fits a repeat in thousands of places, and one of AT on both strands. Trying them all would
# take 40 to 100 times as long. These are ratios, since this build is slower than a release.
for unit in ["A", "AT", gene[:40]]:
    seconds = seconds_per_key(unit * (20_000 // len(unit)))
    assert seconds < 8 * usual, (unit, seconds, usual)

letters, _, _ = edit(gene, misread(gene[7000:12_000], 100), LIST + TAKE * 100)
assert letters == gene[7000:12_000]

# This is as much as the limits allow.
letters, edits, _ = edit(gene, gene[:9000] + "N" * 500 + gene[9000:], ">" + TAKE)
assert letters == gene and edits == 1

letters, edits, _ = edit(gene, misread(gene, 500), SELECT_ALL + TAKE)
assert letters == gene and edits == 1
