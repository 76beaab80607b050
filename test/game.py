"""Runs the built program, PROGRAM, on a terminal of its own, for the scripts about the book."""
import os
import pty
import select
import subprocess
import termios
import time


class Game:
    def __init__(self, *arguments, home):
        self.terminal, other_end = pty.openpty()
        termios.tcsetwinsize(other_end, (20, 80))
        self.process = subprocess.Popen(
            [os.environ["PROGRAM"], *arguments],
            stdin=other_end,
            stdout=other_end,
            env={"HOME": home, "TERM": "xterm", "LANG": "C.UTF-8"},
        )
        os.close(other_end)

    def press(self, keys):
        """Returns what's drawn in the next half second. Ctrl-L has the whole screen drawn again."""
        os.write(self.terminal, keys.encode() + b"\x0c")
        output, end = b"", time.monotonic() + 0.5
        while select.select([self.terminal], [], [], max(end - time.monotonic(), 0))[0]:
            output += os.read(self.terminal, 1 << 16)
        return output.decode(errors="replace")

    def wait_for(self, text, keys=""):
        for _ in range(60):
            if text in self.press(keys):
                return
            keys = ""
        raise SystemExit(f"it didn't show {text}")

    def __enter__(self):
        return self

    def __exit__(self, *_):
        self.process.kill()
        self.process.wait()
