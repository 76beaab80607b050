#!/usr/bin/env python3
"""Skis three whole races at once with the built program, which takes about a minute and a half.

Only the built program is held to the limits in package.stet, which have to let it make the book's
folders. After `stet build`, run `PROGRAM=tmp/main slow/save.py`.
"""
import pathlib
import sys
import tempfile
from concurrent.futures import ThreadPoolExecutor

sys.path.insert(0, str(pathlib.Path(__file__).parent.parent / "test"))
from game import Game


def ski(home, arguments, keys, total):
    with Game("3", *arguments, home=home) as game:
        game.wait_for("No record yet")
        game.press(keys)
        screen = game.ski()
        assert "First record" in screen and total in screen, screen


with tempfile.TemporaryDirectory() as home, ThreadPoolExecutor(3) as pool:
    shared = ["--book", f"{home}/new/folder/book"]
    races = [([], "", "98.18"), (shared, "", "98.18"), (shared, "d", "100.03")]
    list(pool.map(lambda race: ski(home, *race), races))

    for arguments, listed in [([], "1 of 1"), (shared, "1 of 2")]:
        with Game("3", *arguments, home=home) as game:
            game.wait_for("Record 98.18")
            game.wait_for(listed, keys="b")
