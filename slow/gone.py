#!/usr/bin/env python3
"""Skis a race whose book is a link into a missing folder, which takes about a minute and a half.

After `stet build`, run `PROGRAM=tmp/main slow/gone.py`.
"""
import pathlib
import sys
import tempfile

sys.path.insert(0, str(pathlib.Path(__file__).parent.parent / "test"))
from game import Game
from places import USUAL

with tempfile.TemporaryDirectory() as home:
    link, book = pathlib.Path(home, USUAL), pathlib.Path(home, "Gone/records")
    link.parent.mkdir(parents=True)
    link.symlink_to(book)

    with Game("3", home=home) as game:
        game.wait_for("No record yet")
        assert "Record not saved" in game.ski()

    assert link.readlink() == book and not book.parent.exists()
