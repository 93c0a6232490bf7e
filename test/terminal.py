"""What the scripts share: the built program on a terminal, and its keys."""
import fcntl
import os
import pty
import re
import select
import struct
import subprocess
import termios
import threading
import time

RIGHT, LEFT, DOWN, END, QUIT = b"\x1b[C", b"\x1b[D", b"\x1b[B", b"\x1b[F", b"\x11"
UP, PAGE_UP, PAGE_DOWN, HOME, ESCAPE = b"\x1b[A", b"\x1b[5~", b"\x1b[6~", b"\x1b[H", b"\x1b[27u"
ENTER, PREVIOUS, CLEAR, DOTS, GIVE_UP = b"\r", b"\x10", b"\x15", b"\x04", b"\x03"
TAB, MARK, JUMP, REPAINT = b"\t", b"\x0b", b"\x07", b"\x0c"
TOP = os.path.realpath(b".")


class Browser:
    """The program on a terminal of its own, with its standard output in a pipe."""

    def __init__(self, folder):
        self.terminal, child_end = pty.openpty()
        fcntl.ioctl(child_end, termios.TIOCSWINSZ, struct.pack("HHHH", 50, 200, 0, 0))
        self.drawn = b""
        self.process = subprocess.Popen(
            [os.environ["PROGRAM"], folder],
            stdin=child_end,
            stdout=subprocess.PIPE,
            stderr=child_end,
            start_new_session=True,
            preexec_fn=lambda: fcntl.ioctl(0, termios.TIOCSCTTY, 0),
        )
        os.close(child_end)
        self.press(b"", b"quit")

    def read(self):
        assert select.select([self.terminal], [], [], 60)[0], f"it's stuck: {self.drawn[-2000:]}"
        try:
            output = os.read(self.terminal, 1 << 16)
        except OSError:  # The program has closed the terminal.
            return False
        self.drawn += output
        return output != b""

    def press(self, keys, expected):
        """Types the keys, and waits until `expected` is drawn. Returns the seconds that took."""
        start, began = len(self.drawn), time.monotonic()
        os.write(self.terminal, keys)
        while expected not in self.drawn[start:]:
            assert self.read(), f"it ended before {expected}: {self.drawn[-2000:]}"
        seconds = time.monotonic() - began
        print(f"{seconds:6.3f} s until {expected}")
        return seconds

    def watch(self, keys, expected):
        """Like `press`, but has the whole screen repainted again and again. Returns the seconds
        that it took, and the longest that the program took to answer."""
        began, pause = time.monotonic(), 0
        os.write(self.terminal, keys)
        while True:
            self.drawn, asked = b"", time.monotonic()
            os.write(self.terminal, REPAINT)
            while b"quit" not in self.drawn:
                assert self.read(), f"it ended before {expected}: {self.drawn[-2000:]}"
            pause = max(pause, time.monotonic() - asked)
            seconds = time.monotonic() - began
            if expected in self.drawn:
                print(f"{seconds:6.3f} s until {expected}, frozen for {pause:.3f} s at most")
                return seconds, pause
            assert seconds < 120, f"it didn't show {expected}: {self.drawn[-2000:]}"
            time.sleep(0.02)

    def peak_megabytes(self):
        with open(f"/proc/{self.process.pid}/status") as status:
            peak = int(re.search(r"VmHWM:\s*(\d+)", status.read())[1]) * 1024 / 1e6
        print(f"{peak:6.1f} MB at most")
        return peak

    def hold(self, key, count):
        """Presses the key 30 times a second."""
        for _ in range(count):
            os.write(self.terminal, key)
            time.sleep(1 / 30)
            while select.select([self.terminal], [], [], 0)[0]:
                assert self.read()

    def end(self, keys, within):
        """Types the keys, which have to end it in that many seconds. Returns its code and output."""
        began = time.monotonic()
        threading.Thread(target=os.write, args=(self.terminal, keys), daemon=True).start()
        while self.read() and time.monotonic() - began < within:
            pass
        seconds = time.monotonic() - began
        print(f"{seconds:6.3f} s until it ended")
        assert seconds < within
        printed, _ = self.process.communicate(timeout=60)
        return self.process.returncode, printed

    def quit(self):
        code, printed = self.end(QUIT, within=60)
        assert code == 0
        return printed


def write(path, contents):
    os.makedirs(os.path.dirname(path), exist_ok=True)
    with open(path, "wb") as file:
        file.write(contents)
