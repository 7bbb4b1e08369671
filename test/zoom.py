#!/usr/bin/env python3
"""One tap never places a card that wasn't tried there, while the rings really zoom."""
from support.chromium import Browser, Tab, expect, place

# After these the 5 of lotuses is in hand, and at 35 it opens the fourth ring.
MOVES = "22 34 15 36 37 15 36 23 23 25 16 13"
UNPLACED = ("5 of lotuses", "72", "60")
UNDO, BACK_TO_NOW = ".tools [aria-label=Undo]", "#back-to-now"

# On four rings, this point is on the third. On three, it's in gap 21.
NEAR_EDGE = (195, 271)


def zoom_back(tab, button):
    tab.press("Escape")
    tab.settle()
    tab.tap(place("35"))
    tab.tap(place("35") if button == UNDO else "#beat-2")
    tab.wait_for(".ring-3")
    tab.settle()
    tab.tap(button)


def touch(tab, point, start, length=150):
    """The finger lands `start` milliseconds into the zoom."""
    tab.hold_animations_at(start)
    tab.finger_down(*point)
    tab.draw()
    tab.hold_animations_at(start + length)
    tab.finger_up()


def point_on_edge(tab, ring, moment):
    """Where this ring's outer edge crosses the top spoke, at that moment of the zoom."""
    tab.hold_animations_at(moment)
    return 195, tab.run(f"document.querySelector({place(f'{ring}1')!r}).getBoundingClientRect().y")


with Browser() as browser:
    for button in UNDO, BACK_TO_NOW:
        with Tab(browser, MOVES) as tab:
            for start in range(0, 1400, 150):
                zoom_back(tab, button)
                touch(tab, NEAR_EDGE, start)
                expect(tab.standing(), UNPLACED, (button, start))

        # Each edge passes under the finger. Beyond the third, it lands on no place at all.
        for ring in 1, 2, 3:
            with Tab(browser, MOVES) as tab:
                zoom_back(tab, button)
                touch(tab, point_on_edge(tab, ring, 450), 200, length=500)
                expect(tab.standing(), UNPLACED, (button, f"ring {ring}'s edge"))

    with Tab(browser, MOVES) as tab:
        touch(tab, NEAR_EDGE, 0)
        expect((tab.tried(), tab.standing()), ("21", UNPLACED), "one tap on still rings")
        touch(tab, NEAR_EDGE, 0)
        expect(tab.standing()[1], "71", "a second tap")
