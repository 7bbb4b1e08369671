#!/usr/bin/env python3
"""A stylus taps as a finger does, and one that can hover also points as a mouse does."""
import random

from support.chromium import Browser, Tab, expect, place


def pen(tab, kind, x, y, is_down=False):
    button = "left" if is_down or kind == "mouseReleased" else "none"
    event = {"type": kind, "x": x, "y": y, "button": button, "buttons": int(is_down), "clickCount": 1}
    tab.call("Input.dispatchMouseEvent", pointerType="pen", **event)
    tab.draw()


def hover(tab, move):
    pen(tab, "mouseMoved", *tab.middle(place(move)))


def take_away(tab):
    pen(tab, "mouseMoved", -1, -1)


def tap(tab, move, slide=0, lingers=False):
    x, y = tab.middle(place(move))
    pen(tab, "mousePressed", x, y, is_down=True)
    if slide:
        pen(tab, "mouseMoved", x + slide, y, is_down=True)
    pen(tab, "mouseReleased", x + slide, y)
    if lingers:
        hover(tab, move)
    take_away(tab)


def replay(tab, move, events):
    """Sends events in an order that a touch screen's stylus has, and an emulated one doesn't."""
    x, y = tab.middle(place(move))
    for name in events.split():
        tab.run(f"""document.querySelector({place(move)!r}).dispatchEvent(new PointerEvent({name!r}, {{
          pointerType: "pen", pointerId: 1, isPrimary: true, clientX: {x}, clientY: {y},
          buttons: {int(name in ("pointerdown", "pointermove"))}, bubbles: {int(name != "pointerleave")},
        }}))""")
    tab.draw()


def shown(tab):
    """The move that's being tried, the score and the gaps."""
    return tab.tried(), *tab.texts(".score dd, .gaps dd")


TAPS = {
    "tap": tap,
    "slide": lambda tab, move: tap(tab, move, slide=2),
    "linger": lambda tab, move: tap(tab, move, lingers=True),
    "leave before the click": lambda tab, move: replay(
        tab, move, "pointerdown pointermove pointerup pointerleave click"
    ),
    "finger": lambda tab, move: tab.tap(place(move)),
}


def play_at_random(tab, steps):
    """Compares the page with the rules after each step, and takes back each card that's placed."""
    draw = random.Random(1)
    tried, is_hovered, history = None, False, []
    for _ in range(steps):
        step = draw.choice([*TAPS, "hover", "hover", "take away", "scroll"])
        move = draw.choice(["11", "27"])
        history.append((step, move))
        is_placed = step in TAPS and tried == move
        if step in TAPS:
            TAPS[step](tab, move)
            tried, is_hovered = None if is_placed else move, False
        elif step == "hover":
            hover(tab, move)
            tried, is_hovered = move, is_hovered or tried != move
        else:
            take_away(tab)
            if step == "scroll":
                replay(tab, move, "pointerdown pointermove pointercancel pointerleave")
            tried, is_hovered = None if is_hovered else tried, False

        expect(tab.standing()[1], "83" if is_placed else "84", history[-4:])
        if is_placed:
            tab.press("u")
            tab.settle()
        expect(tab.tried(), tried, history[-4:])


with Browser() as browser:
    with Tab(browser) as tab:
        play_at_random(tab, steps=120)

    for slide in 0, 2:
        with Tab(browser) as tab:
            for move in "11", "27":
                tap(tab, move, slide)
                expect(shown(tab), (move, "0", "15"), f"a first tap that slides {slide} px")
            tap(tab, "27", slide)
            expect(shown(tab), (None, "30", "17"), f"a second tap that slides {slide} px")
            expect(tab.texts(".commentary"), ["Cleared 3-2-1 for 30 points."], "its run")

    with Tab(browser) as tab:
        hover(tab, "27")
        expect(shown(tab), ("27", "0", "15"), "hovering")
        tap(tab, "27")
        expect(shown(tab), (None, "30", "17"), "a tap after hovering")

    for try_card, left_tried in (hover, None), (tap, "27"):
        with Tab(browser) as tab:
            try_card(tab, "27")
            tab.press("f")
            tab.settle()
            expect(tab.texts(".commentary"), ["In 1 beat: 3-2-1."], "looking ahead")
            take_away(tab)
            tab.press("Escape")
            tab.settle()
            expect(shown(tab), (left_tried, "0", "15"), f"back in the present after a {try_card.__name__}")
