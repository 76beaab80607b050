#!/usr/bin/env python3
"""Goes through a book of 1,000 records, in the usual place, with the built program."""
import json
import pathlib
import tempfile
import zlib

from game import Game

records = [
    [{"heap": heap, "class": "ladle"}, {"total": 6000 + heap, "place": 2, "splits": [100] * 39}]
    for heap in range(1000)
]
body = json.dumps({"records": records})

with tempfile.TemporaryDirectory() as home:
    book = pathlib.Path(home, ".local/share/sugar-bowl-slalom/records")
    book.parent.mkdir(parents=True)
    book.write_text(f"{body}\n{zlib.crc32(body.encode()):08x}\n")

    with Game("3", home=home) as game:
        game.wait_for("No record yet")
        game.wait_for("1 of 1,000", keys="b")
        game.wait_for("998 of 1,000", keys="s" * 997)
        game.wait_for("Record 60.02", keys="\r")
