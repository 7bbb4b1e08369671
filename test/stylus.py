#!/usr/bin/env python3
"""A stylus taps as a finger does, and one that can hover also points as a mouse does."""
from support.chromium import Browser, Tab, expect, place


def pen(tab, kind, x, y, is_down=False):
    button = "left" if is_down or kind == "mouseReleased" else "none"
    event = {"type": kind, "x": x, "y": y, "button": button, "buttons": int(is_down), "clickCount": 1}
    tab.call("Input.dispatchMouseEvent", pointerType="pen", **event)
    tab.draw()


def hover(tab, move):
    pen(tab, "mouseMoved", *tab.middle(place(move)))


def take_away(tab):
    pen(tab, "mouseMoved", -1, -1)


def tap(tab, move, slide=0):
    x, y = tab.middle(place(move))
    pen(tab, "mousePressed", x, y, is_down=True)
    if slide:
        pen(tab, "mouseMoved", x + slide, y, is_down=True)
    pen(tab, "mouseReleased", x + slide, y)
    take_away(tab)


def shown(tab):
    """The move that's being tried, the score and the gaps."""
    return tab.tried(), *tab.texts(".score dd, .gaps dd")


with Browser() as browser:
    for slide in 0, 2:
        with Tab(browser) as tab:
            for move in "11", "27":
                tap(tab, move, slide)
                expect(shown(tab), (move, "0", "15"), f"a first tap that slides {slide} px")
            tap(tab, "27", slide)
            expect(shown(tab), (None, "30", "17"), f"a second tap that slides {slide} px")
            expect(tab.texts(".commentary"), ["Cleared 3-2-1 for 30 points."], "its run")

    with Tab(browser) as tab:
        hover(tab, "27")
        expect(shown(tab), ("27", "0", "15"), "hovering")
        tap(tab, "27")
        expect(shown(tab), (None, "30", "17"), "a tap after hovering")
