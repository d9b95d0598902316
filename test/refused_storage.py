#!/usr/bin/env python3
"""Tests the built page in a browser that refuses to read its storage, which a page test can't do."""
import json
import pathlib
import random
import sys
from concurrent.futures import ThreadPoolExecutor

sys.dont_write_bytecode = True
from support.chromium import Tab, open_browser

PLAYER = (pathlib.Path(__file__).parent / "support/player.js").read_text()
EVERYTHING = ["feathers", "stars"]
UNREAD = "Your saved feathers couldn't be read. A reload may bring them back."
UNSAVED = "Your changes couldn't be saved on this device."


class Player:
    """Feathers are named by letters, and a star is a * after its letter."""

    def __init__(self, browser):
        self.tab = Tab(browser)
        self.reload()

    def do(self, step, *arguments):
        return self.tab.evaluate(f"{step}(...{json.dumps(arguments)})")

    def reload(self, refusing=()):
        """The records in `refusing` can't be read until the page has opened."""
        self.tab.visit(f"{PLAYER}; refuse({json.dumps(refusing)})")
        self.do("begin")
        self.do("refuse", [])

    def store_old_album(self, letters):
        feathers = [[{"moment": ord(it) - 1, "move": {"feed": "lean"}}] for it in letters]
        self.do("localStorage.setItem", "feathers", json.dumps({"feathers": feathers}))
        self.reload()

    def keep(self, letters):
        for letter in letters:
            self.do("keep", ord(letter))
            self.do("finishSaving")
            self.do("finishTransactions")

    def toggle_star(self, index):
        line = self.do("toggleStar", index)
        self.do("finishSaving")
        return line

    def feathers(self):
        return "".join(chr(moment) + "*" * is_starred for moment, is_starred in self.do("feathers"))

    def notices(self):
        shown = self.tab.evaluate("document.body.innerText")
        return [notice for notice in [UNREAD, UNSAVED] if notice in shown]


def expect(found, wanted):
    assert found == wanted, f"expected {wanted!r}, but found {found!r}"


def a_feather_kept_after_a_refused_read_is_the_newest(player):
    player.keep("xyzABCDEFGHIJKLMNO")
    player.reload(refusing=EVERYTHING)
    notices = player.notices()
    player.keep("P")
    player.reload()
    expect(player.feathers(), "BCDEFGHIJKLMNOP")
    expect((notices, player.notices()), ([UNREAD], []))
    player.keep("Q")
    player.reload()
    expect(player.feathers(), "CDEFGHIJKLMNOPQ")


def a_star_tried_after_a_refused_read_displaces_no_other(player):
    player.keep("ABCDEFGHIJKLMNO")
    for index in range(14):
        player.toggle_star(index)
    player.reload(refusing=EVERYTHING)
    player.keep("P")
    line = player.toggle_star(0)
    player.reload()
    expect(player.feathers(), "A*B*C*D*E*F*G*H*I*J*K*L*M*N*P")
    assert "Saves couldn't be read." in line, line


def no_feather_goes_early_because_the_stars_were_not_read(player):
    player.keep("ABCDEFGHIJKLMNO")
    for index in [0, 1]:
        player.toggle_star(index)
    player.reload(refusing=EVERYTHING)
    player.keep("P")
    player.reload()
    for index in [0, 1]:
        player.toggle_star(index)
    player.reload(refusing=["stars"])
    player.keep("Q")
    player.reload()
    expect(player.feathers(), "BDEFGHIJKLMNOPQ")


def joined(fan, letter, stars):
    """The model: a fan is a list of letters, from the oldest, and a sixteenth pushes one out."""
    fan = sorted({*fan, letter})
    if len(fan) > 15:
        fan.remove(next(it for it in fan if it not in stars))
    return fan


def whatever_is_refused_only_the_oldest_without_a_star_leaves(player, seed):
    draw = random.Random(seed)
    letters = [chr(ord("A") + age) for age in range(200)]
    in_album, count = [(0, 15), (15, 15), (12, 15), (3, 12)][seed % 4]
    player.store_old_album(letters[:in_album])
    player.keep(letters[in_album:count])
    saved, stars, unused = letters[:count], set(), iter(letters[count:])

    # The other tab is seldom reloaded, so it goes on showing feathers that have left.
    other = Player(player.tab.browser)
    shown = {other: saved}
    for _ in range(10):
        refused = draw.choice([[]] * 5 + [EVERYTHING, EVERYTHING, ["feathers"], ["stars"]])
        player.reload(refusing=refused)
        shown[player] = saved
        expect(player.notices(), [UNREAD] if refused else [])
        for _ in range(draw.randint(1, 4)):
            who = player if refused else draw.choice([player, other])
            if not refused:
                who.do("catchUp")

            # The oldest are the ones at risk.
            count, index = who.do("countOwn"), draw.choice([0, 0, 0, 1, 1, 2, -1])
            if count == 0 or draw.random() < (0.5 if refused else 0.25):
                letter = next(unused)
                who.keep(letter)
                saved, shown[who] = joined(saved, letter, stars), joined(shown[who], letter, stars)
            else:
                who.toggle_star(index % count)
                if not refused:
                    stars ^= {shown[who][index]}
                    saved = joined(saved, shown[who][index], stars)

        # What's never saved changes nothing.
        if unsaved := draw.choice([None, ("keep", ord(next(unused))), ("toggleStar", 0)]):
            player.do("setFull", True)
            player.do(*unsaved)
            player.do("finishTransactions")

        player.reload()
        wanted = "".join(it + "*" * (it in stars) for it in saved)
        expect((seed, player.feathers(), player.notices()), (seed, wanted, []))
        if draw.random() < 0.2:
            other.reload()
            shown[other] = saved


def run(test, *arguments):
    with open_browser() as browser:
        test(Player(browser), *arguments)


with ThreadPoolExecutor(3) as pool:
    runs = [
        pool.submit(run, a_feather_kept_after_a_refused_read_is_the_newest),
        pool.submit(run, a_star_tried_after_a_refused_read_displaces_no_other),
        pool.submit(run, no_feather_goes_early_because_the_stars_were_not_read),
    ]
    for seed in range(8):
        runs.append(pool.submit(run, whatever_is_refused_only_the_oldest_without_a_star_leaves, seed))

for each in runs:
    each.result()
