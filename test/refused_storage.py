#!/usr/bin/env python3
"""Tests the built page in a browser that refuses to read its storage, which a page test can't do."""
import json
import pathlib
import sys

sys.dont_write_bytecode = True
from support.chromium import open_tab

PLAYER = (pathlib.Path(__file__).parent / "support/player.js").read_text()
EVERYTHING = ["feathers", "stars"]
UNREAD = "Your saved feathers couldn't be read. A reload may bring them back."
UNSAVED = "Your changes couldn't be saved on this device."


class Player:
    """Feathers are named by letters, and a star is a * after its letter."""

    def __init__(self, tab):
        self.tab = tab
        self.reload()

    def do(self, step, *arguments):
        return self.tab.evaluate(f"{step}(...{json.dumps(arguments)})")

    def reload(self, refusing=()):
        """The records in `refusing` can't be read until the page has opened."""
        self.tab.visit(f"{PLAYER}; refuse({json.dumps(refusing)})")
        self.do("begin")
        self.do("refuse", [])

    def keep(self, letters):
        for letter in letters:
            self.do("keep", ord(letter))
            self.do("finishSaving")

    def toggle_star(self, index):
        line = self.do("toggleStar", index)
        self.do("finishSaving")
        return line

    def feathers(self):
        return "".join(chr(moment) + "*" * is_starred for moment, is_starred in self.do("feathers"))

    def notices(self):
        shown = self.tab.evaluate("document.body.innerText")
        return [notice for notice in [UNREAD, UNSAVED] if notice in shown]


def expect(found, wanted):
    assert found == wanted, f"expected {wanted!r}, but found {found!r}"


def a_feather_kept_after_a_refused_read_is_the_newest(player):
    player.keep("xyzABCDEFGHIJKLMNO")
    player.reload(refusing=EVERYTHING)
    notices = player.notices()
    player.keep("P")
    player.reload()
    expect(player.feathers(), "BCDEFGHIJKLMNOP")
    expect((notices, player.notices()), ([UNREAD], []))
    player.keep("Q")
    player.reload()
    expect(player.feathers(), "CDEFGHIJKLMNOPQ")


def a_star_tried_after_a_refused_read_displaces_no_other(player):
    player.keep("ABCDEFGHIJKLMNO")
    for index in range(14):
        player.toggle_star(index)
    player.reload(refusing=EVERYTHING)
    player.keep("P")
    line = player.toggle_star(0)
    player.reload()
    expect(player.feathers(), "A*B*C*D*E*F*G*H*I*J*K*L*M*N*P")
    assert "Saves couldn't be read." in line, line


for test in [
    a_feather_kept_after_a_refused_read_is_the_newest,
    a_star_tried_after_a_refused_read_displaces_no_other,
]:
    with open_tab() as tab:
        test(Player(tab))
