#!/usr/bin/env python3
"""Checks that a book reads the same in any place, and behind any link.

Only the built program is held to the limits in package.stet. slow/link.py saves through links.
"""
import itertools
import tempfile
from concurrent.futures import ThreadPoolExecutor

from game import BOOK_OF_99
from places import LINKS, PLACES, Home

SHOWN = {
    BOOK_OF_99: "Record 99.00",
    "porridge": "Can't read the record book",
    None: "No record yet",
}


def check(place, link, contents):
    with tempfile.TemporaryDirectory() as folder:
        with Home(folder, place, link, contents).game() as game:
            game.wait_for("Space start")
            assert SHOWN[contents] in game.press(""), (place, link, SHOWN[contents])
            game.quit()


with ThreadPoolExecutor(8) as pool:
    list(pool.map(lambda case: check(*case), itertools.product(PLACES, LINKS, SHOWN)))
