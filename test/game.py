"""Runs the built program, PROGRAM, on a terminal of its own, for the scripts about the book."""
import json
import os
import pty
import select
import subprocess
import termios
import time
import zlib


def book_text(records):
    body = json.dumps({"records": records})
    return f"{body}\n{zlib.crc32(body.encode()):08x}\n"


BOOK_OF_99 = book_text(
    [[{"heap": 3, "class": "tablespoon"}, {"total": 9900, "place": 4, "splits": []}]]
)


class Game:
    def __init__(self, *arguments, home, **variables):
        self.terminal, other_end = pty.openpty()
        termios.tcsetwinsize(other_end, (20, 80))
        self.process = subprocess.Popen(
            [os.environ["PROGRAM"], *arguments],
            stdin=other_end,
            stdout=other_end,
            stderr=subprocess.PIPE,
            env={"HOME": home, "TERM": "xterm", "LANG": "C.UTF-8", **variables},
        )
        os.close(other_end)

    def press(self, keys):
        """Returns what's drawn in the next half second. Ctrl-L has the whole screen drawn again."""
        os.write(self.terminal, keys.encode() + b"\x0c")
        output, end = b"", time.monotonic() + 0.5
        while select.select([self.terminal], [], [], max(end - time.monotonic(), 0))[0]:
            output += os.read(self.terminal, 1 << 16)
        return output.decode(errors="replace")

    def wait_for(self, text, keys=""):
        for _ in range(60):
            if text in self.press(keys):
                return
            keys = ""
        raise SystemExit(f"it didn't show {text}")

    def ski(self):
        """Skis three heats with no steering, and returns the final results."""
        for _ in range(600):
            screen = self.press("")
            if "rematch" in screen:
                return screen
            if any(f"Space {word}" in screen for word in ["start", "next", "carry"]):
                self.press(" ")
        raise SystemExit("the race didn't end")

    def quit(self):
        """Checks that the game ends well, and has printed nothing."""
        os.write(self.terminal, b"q")
        _, printed = self.process.communicate(timeout=30)
        assert (self.process.returncode, printed) == (0, b""), printed

    def __enter__(self):
        return self

    def __exit__(self, *_):
        self.process.kill()
        self.process.wait()
