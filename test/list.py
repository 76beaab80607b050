#!/usr/bin/env python3
"""Goes through a book of 1,000 records, in the usual place, with the built program."""
import pathlib
import tempfile

from game import Game, book_text

records = [
    [{"heap": heap, "class": "ladle"}, {"total": 6000 + heap, "place": 2, "splits": [100] * 39}]
    for heap in range(1000)
]

with tempfile.TemporaryDirectory() as home:
    book = pathlib.Path(home, ".local/share/sugar-bowl-slalom/records")
    book.parent.mkdir(parents=True)
    book.write_text(book_text(records))

    with Game("3", home=home) as game:
        game.wait_for("No record yet")
        game.wait_for("1 of 1,000", keys="b")
        game.wait_for("998 of 1,000", keys="s" * 997)
        game.wait_for("Record 60.02", keys="\r")
