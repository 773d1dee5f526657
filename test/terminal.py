"""Runs the built program, $PROGRAM, on a terminal of its own, for the scripts beside this."""
import fcntl
import os
import pty
import struct
import subprocess
import termios

GO_TO, FLIP, LIST, TAKE, SAVE, QUIT = "\x07", "\x12", "\x04", "\x14", "\x13", "\x11"
OVERWRITE, SELECT_ONE, SELECT_TO_END = "\t", "\x1b[1;2C", "\x1b[1;6F"


def pasted(text):
    return f"\x1b[200~{text}\x1b[201~"


class Terminal:
    """A screen of 80 by 24. The program has `device`, and `keyboard` is the other end of it."""

    def __init__(self, *arguments, **options):
        self.keyboard, self.device = pty.openpty()
        fcntl.ioctl(self.device, termios.TIOCSWINSZ, struct.pack("4H", 24, 80, 0, 0))
        command = [os.environ["PROGRAM"], *arguments]
        self.program = subprocess.Popen(command, stdin=self.device, stdout=self.device, **options)

    def press(self, keys):
        os.write(self.keyboard, keys.encode())

    def read_until(self, *marks):
        output = b""
        while not all(mark in output for mark in marks):
            output += os.read(self.keyboard, 65536)
        return output

    def edit_and_quit(self, keys):
        """Saves after these keys. Returns the first screen, and the processor's seconds."""
        os.close(self.device)
        screen = self.read_until(b"help")
        self.press(keys + SAVE + QUIT)
        try:
            while os.read(self.keyboard, 4096):
                pass
        except OSError:
            pass  # On Linux, this is how a read says that the program has closed the terminal.

        _, status, usage = os.wait4(self.program.pid, 0)
        assert status == 0
        return screen, usage.ru_utime + usage.ru_stime
