#!/usr/bin/env python3
"""Tests the built page in a browser that refuses to read its storage, which a page test can't do."""
import json
import pathlib
import random
import sys

sys.dont_write_bytecode = True
from support.chromium import open_tab

PLAYER = (pathlib.Path(__file__).parent / "support/player.js").read_text()
EVERYTHING = ["feathers", "stars"]
UNREAD = "Your saved feathers couldn't be read. A reload may bring them back."
UNSAVED = "Your changes couldn't be saved on this device."


class Player:
    """Feathers are named by letters, and a star is a * after its letter."""

    def __init__(self, tab):
        self.tab = tab
        self.reload()

    def do(self, step, *arguments):
        return self.tab.evaluate(f"{step}(...{json.dumps(arguments)})")

    def reload(self, refusing=()):
        """The records in `refusing` can't be read until the page has opened."""
        self.tab.visit(f"{PLAYER}; refuse({json.dumps(refusing)})")
        self.do("begin")
        self.do("refuse", [])

    def store_old_album(self, letters):
        feathers = [[{"moment": ord(it) - 1, "move": {"feed": "lean"}}] for it in letters]
        self.do("localStorage.setItem", "feathers", json.dumps({"feathers": feathers}))
        self.reload()

    def keep(self, letters):
        for letter in letters:
            self.do("keep", ord(letter))
            self.do("finishSaving")

    def toggle_star(self, index):
        line = self.do("toggleStar", index)
        self.do("finishSaving")
        return line

    def feathers(self):
        return "".join(chr(moment) + "*" * is_starred for moment, is_starred in self.do("feathers"))

    def notices(self):
        shown = self.tab.evaluate("document.body.innerText")
        return [notice for notice in [UNREAD, UNSAVED] if notice in shown]


def expect(found, wanted):
    assert found == wanted, f"expected {wanted!r}, but found {found!r}"


def a_feather_kept_after_a_refused_read_is_the_newest(player):
    player.keep("xyzABCDEFGHIJKLMNO")
    player.reload(refusing=EVERYTHING)
    notices = player.notices()
    player.keep("P")
    player.reload()
    expect(player.feathers(), "BCDEFGHIJKLMNOP")
    expect((notices, player.notices()), ([UNREAD], []))
    player.keep("Q")
    player.reload()
    expect(player.feathers(), "CDEFGHIJKLMNOPQ")


def a_star_tried_after_a_refused_read_displaces_no_other(player):
    player.keep("ABCDEFGHIJKLMNO")
    for index in range(14):
        player.toggle_star(index)
    player.reload(refusing=EVERYTHING)
    player.keep("P")
    line = player.toggle_star(0)
    player.reload()
    expect(player.feathers(), "A*B*C*D*E*F*G*H*I*J*K*L*M*N*P")
    assert "Saves couldn't be read." in line, line


class Model:
    """The player's feathers, as a visit that can read the saves should find them."""

    def __init__(self, letters):
        self.letters, self.stars = list(letters), set()

    def keep(self, letter):
        if len(self.letters) == 15:
            self.letters.remove(next(it for it in self.letters if it not in self.stars))
        self.letters.append(letter)

    def toggle_star(self, letter):
        if letter in self.stars or len(self.stars) < 14:
            self.stars ^= {letter}

    def feathers(self):
        return "".join(it + "*" * (it in self.stars) for it in self.letters)


def whatever_is_refused_only_the_oldest_without_a_star_leaves(player, seed):
    draw = random.Random(seed)
    letters = [chr(ord("A") + age) for age in range(200)]
    in_album, saved = [(0, 15), (15, 15), (12, 15), (3, 10)][seed % 4]
    player.store_old_album(letters[:in_album])
    player.keep(letters[in_album:saved])
    model, unused = Model(letters[:saved]), iter(letters[saved:])
    for _ in range(10):
        refused = draw.choice([[], [], [], EVERYTHING, EVERYTHING, ["feathers"], ["stars"]])
        player.reload(refusing=refused)
        notices = player.notices()
        for _ in range(draw.randint(1, 4)):
            shown = player.do("countOwn") if refused else len(model.letters)
            if not shown or draw.random() < 0.4:
                letter = next(unused)
                player.keep(letter)
                model.keep(letter)
            else:
                # The oldest are the ones at risk.
                index = draw.choice([0, 1, 2, -1]) % shown
                if not refused and model.letters[index] in model.stars:
                    continue
                player.toggle_star(index)
                if not refused:
                    model.toggle_star(model.letters[index])

        player.reload()
        expect((seed, player.feathers()), (seed, model.feathers()))
        expect((notices, player.notices()), ([UNREAD] if refused else [], []))


def run(test, *arguments):
    with open_tab() as tab:
        test(Player(tab), *arguments)


for seed in range(8):
    run(whatever_is_refused_only_the_oldest_without_a_star_leaves, seed)
run(a_feather_kept_after_a_refused_read_is_the_newest)
run(a_star_tried_after_a_refused_read_displaces_no_other)
