#!/usr/bin/env python3
"""One tap never places a card that wasn't tried there, while the rings really zoom."""
from support.chromium import Browser, Tab, expect, place

# After these the 5 of lotuses is in hand, and at 35 it opens the fourth ring.
MOVES = "22 34 15 36 37 15 36 23 23 25 16 13"
UNPLACED = ("5 of lotuses", "72", "60")
UNDO, BACK_TO_NOW = ".tools [aria-label=Undo]", "#back-to-now"

# On four rings, this point is on the third. On three, it's in gap 21.
NEAR_EDGE = (195, 271)


def zoom_back(tab, button):
    tab.tap(place("35"))
    tab.tap(place("35") if button == UNDO else "#beat-2")
    tab.wait_for(".ring-3")
    tab.settle()
    tab.tap(button)


def touch(tab, point, start):
    """The finger lands this many milliseconds into the zoom, and stays for 150."""
    tab.hold_animations_at(start)
    tab.finger_down(*point)
    tab.draw()
    tab.hold_animations_at(start + 150)
    tab.finger_up()


with Browser() as browser:
    for button in UNDO, BACK_TO_NOW:
        with Tab(browser, MOVES) as tab:
            zoom_back(tab, button)
            touch(tab, NEAR_EDGE, 450)
            expect(tab.standing(), UNPLACED, button)

    with Tab(browser, MOVES) as tab:
        touch(tab, NEAR_EDGE, 0)
        expect((tab.tried(), tab.standing()), ("21", UNPLACED), "one tap on still rings")
        touch(tab, NEAR_EDGE, 0)
        expect(tab.standing()[1], "71", "a second tap")
