#!/usr/bin/env python3
"""Stops the built program, $PROGRAM, while its terminal takes no output, as over a dead connection."""
import pathlib
import signal
import subprocess
import tempfile
import termios
import time

from terminal import Terminal, pasted


def while_idle(terminal):
    termios.tcflow(terminal.device, termios.TCOOFF)


def before_a_frame(terminal):
    termios.tcflow(terminal.device, termios.TCOOFF)
    terminal.press("?")


def partway_through_a_frame(terminal):
    # Nothing reads these frames, so the terminal's buffer fills.
    for _ in range(100):
        terminal.press("\x0e")  # Ctrl-N
        time.sleep(0.002)
        terminal.press("a\t1\r")
        time.sleep(0.002)


def check(freeze, stop):
    folder = tempfile.mkdtemp(dir=".")
    terminal = Terminal(
        "new.gb",
        stderr=subprocess.DEVNULL,
        cwd=folder,
        # Whatever runs this script may be ignoring the signal, as nohup does.
        preexec_fn=lambda: signal.signal(stop, signal.SIG_DFL),
    )
    terminal.read_until(b"new file")
    terminal.press(pasted("gattaca"))
    terminal.read_until(b"unsaved")

    freeze(terminal)
    time.sleep(0.2)
    terminal.program.send_signal(stop)
    rescued = pathlib.Path(folder, "unsaved-genes/1.gb")
    while not rescued.exists() and terminal.program.poll() is None:
        time.sleep(0.02)
    assert rescued.exists(), f"{stop.name} lost the work, after a freeze {freeze.__name__}"
    assert " 1 gattaca" in rescued.read_text()

    # A terminal that comes back has its mouse, pasting and usual screen put back.
    termios.tcflow(terminal.device, termios.TCOON)
    terminal.read_until(b"\x1b[?1000l", b"\x1b[?2004l", b"\x1b[?1049l")
    assert terminal.program.wait() == -stop


signal.alarm(120)
for freeze in [while_idle, before_a_frame, partway_through_a_frame]:
    for stop in [signal.SIGTERM, signal.SIGHUP, signal.SIGINT]:
        check(freeze, stop)
