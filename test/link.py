#!/usr/bin/env python3
"""Reads a book behind a link. Only the built program is held to the limits in package.stet."""
import pathlib
import tempfile

from game import BOOK_OF_99, Game

for contents, shown in [(BOOK_OF_99, "Record 99.00"), ("porridge", "Can't read the record book")]:
    with tempfile.TemporaryDirectory() as home:
        book = pathlib.Path(home, "Sync/records")
        link = pathlib.Path(home, ".local/share/sugar-bowl-slalom/records")
        for path in [book, link]:
            path.parent.mkdir(parents=True)
        book.write_text(contents)
        link.symlink_to(book)

        with Game("3", home=home) as game:
            game.wait_for(shown)
            game.quit()
