"""The ways that a player can have a book: where the game looks, and what it finds there."""
import os
import pathlib

from game import Game

USUAL = ".local/share/sugar-bowl-slalom/records"
XDG = "data/sugar-bowl-slalom/records"

# Each has the name that the game opens, and whether --book gives it.
PLACES = [(USUAL, False), (USUAL, True), (XDG, False), (XDG, True), (USUAL + "2", True)]
LINKS = ["none", "absolute", "relative", "chain", "folder"]


class Home:
    """Fills a home folder. `contents` is None for a book that's missing."""

    def __init__(self, folder, place, link, contents):
        self.folder, (self.name, self.is_named) = folder, place
        opened = pathlib.Path(folder, self.name)
        self.book = opened if link == "none" else pathlib.Path(folder, "Sync", opened.name)
        between = pathlib.Path(folder, "between")
        self.links = {
            "none": {},
            "absolute": {opened: self.book},
            "relative": {opened: os.path.relpath(self.book, opened.parent)},
            "chain": {opened: between, between: self.book},
            "folder": {opened.parent: self.book.parent},
        }[link]

        for path in [self.book, *self.links]:
            path.parent.mkdir(parents=True, exist_ok=True)
        for path, target in self.links.items():
            path.symlink_to(target)
        if contents is not None:
            self.book.write_text(contents)

    def game(self):
        arguments = ["--book", f"{self.folder}/{self.name}"] if self.is_named else []
        variables = {"XDG_DATA_HOME": f"{self.folder}/data"} if self.name == XDG else {}
        return Game("3", *arguments, home=self.folder, **variables)

    def has_its_links(self):
        return all(os.readlink(path) == str(target) for path, target in self.links.items())
