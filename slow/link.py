#!/usr/bin/env python3
"""Skis whole races with books behind links, which takes about five minutes.

After `stet build`, run `PROGRAM=tmp/main slow/link.py`.
"""
import os
import pathlib
import sys
import tempfile
from concurrent.futures import ThreadPoolExecutor

sys.path.insert(0, str(pathlib.Path(__file__).parent.parent / "test"))
from game import BOOK_OF_99, Game
from places import LINKS, PLACES, Home

SHOWN = {
    BOOK_OF_99: "New record by 0.82",
    "porridge": "Can't read the record book",
    None: "First record",
}


def check(place, link, contents):
    with tempfile.TemporaryDirectory() as folder:
        home = Home(folder, place, link, contents)
        with home.game() as game:
            assert SHOWN[contents] in game.ski(), (place, link, SHOWN[contents])
            game.quit()

        assert home.has_its_links() and os.listdir(home.book.parent) == [home.book.name]
        if contents == "porridge":
            assert home.book.read_text() == contents
        else:
            with Game("3", "--book", home.book, home=folder) as game:
                game.wait_for("Record 98.18")


cases = [(place, link, BOOK_OF_99) for place in PLACES for link in LINKS]
cases += [(place, "absolute", contents) for place in PLACES for contents in ["porridge", None]]
with ThreadPoolExecutor(12) as pool:
    list(pool.map(lambda case: check(*case), cases))
