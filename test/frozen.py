#!/usr/bin/env python3
"""Stops the built program, $PROGRAM, while its terminal takes no output, as over a dead connection."""
import fcntl
import os
import pathlib
import pty
import signal
import struct
import subprocess
import tempfile
import termios
import time


def read_until(keyboard, *marks):
    output = b""
    while not all(mark in output for mark in marks):
        output += os.read(keyboard, 65536)


def while_idle(keyboard, terminal):
    termios.tcflow(terminal, termios.TCOOFF)


def before_a_frame(keyboard, terminal):
    termios.tcflow(terminal, termios.TCOOFF)
    os.write(keyboard, b"?")


def partway_through_a_frame(keyboard, terminal):
    # Nothing reads these frames, so the terminal's buffer fills.
    for _ in range(100):
        os.write(keyboard, b"\x0e")  # Ctrl-N
        time.sleep(0.002)
        os.write(keyboard, b"a\t1\r")
        time.sleep(0.002)


def check(freeze, stop):
    folder = tempfile.mkdtemp(dir=".")
    keyboard, terminal = pty.openpty()
    fcntl.ioctl(terminal, termios.TIOCSWINSZ, struct.pack("4H", 24, 80, 0, 0))
    program = subprocess.Popen(
        [os.environ["PROGRAM"], "new.gb"],
        stdin=terminal,
        stdout=terminal,
        stderr=subprocess.DEVNULL,
        cwd=folder,
        # Whatever runs this script may be ignoring the signal, as nohup does.
        preexec_fn=lambda: signal.signal(stop, signal.SIG_DFL),
    )
    read_until(keyboard, b"new file")
    os.write(keyboard, b"\x1b[200~gattaca\x1b[201~")  # a paste
    read_until(keyboard, b"unsaved")

    freeze(keyboard, terminal)
    time.sleep(0.2)
    program.send_signal(stop)
    rescued = pathlib.Path(folder, "unsaved-genes/1.gb")
    while not rescued.exists() and program.poll() is None:
        time.sleep(0.02)
    assert rescued.exists(), f"{stop.name} lost the work, after a freeze {freeze.__name__}"
    assert " 1 gattaca" in rescued.read_text()

    # A terminal that comes back has its mouse, pasting and usual screen put back.
    termios.tcflow(terminal, termios.TCOON)
    read_until(keyboard, b"\x1b[?1000l", b"\x1b[?2004l", b"\x1b[?1049l")
    assert program.wait() == -stop


signal.alarm(120)
for freeze in [while_idle, before_a_frame, partway_through_a_frame]:
    for stop in [signal.SIGTERM, signal.SIGHUP, signal.SIGINT]:
        check(freeze, stop)
