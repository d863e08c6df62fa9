#!/usr/bin/env python3
"""Checks that every screen is still drawn in full once the family has had a great deal of dye.

When Chromium runs out of memory for a page's layers, it leaves squares of it white.
"""
import sys
from pathlib import Path

sys.path.append("test")
from support.screenshots import evaluate, read_png

# Sixty coats of blue are drawn in front of a vest that drips, with all the animations running.
DRESS = """
tab = open_game(); tab.click("jumper"); for _ in 0..60 { tab.click("Dunk it!") }; wait(15s); \
helpers.put_on(tab, "vest", "Granny Bray", is_dunked: true); helpers.put_on(tab, "jumper", "Little Pip"); \
helpers.put_on(tab, "scarf", "Little Pip", is_dunked: true)"""

# Each screen is reached from the one before it.
SCREENS = {
    "at-rest": "wait(250ms)",
    "in-a-hug": 'tab.click("Poke Gordon"); wait(2s)',
    "portrait": 'tab.click("Take the portrait")',
    "undressed": 'tab.click("Everybody undress!")',
    "replay": 'tab.click("The scarf, on the jumper")',
}

# No button is this many pixels high.
SQUARE = 96


def blank_squares(rows):
    white = [(255, 255, 255)] * SQUARE
    return sum(
        all(row[left : left + SQUARE] == white for row in rows[top : top + SQUARE])
        for top in range(0, len(rows) - SQUARE, SQUARE)
        for left in range(0, len(rows[0]) - SQUARE, SQUARE)
    )


def main():
    steps = "; ".join(f'{step}; tab.screenshot("{name}")' for name, step in SCREENS.items())
    evaluate(Path("."), f'{DRESS}; {steps}; "done"\n')
    blanks = {name: blank_squares(read_png(Path(f"tmp/screenshots/{name}.png"))) for name in SCREENS}
    assert not any(blanks.values()), f"some squares of the page are blank: {blanks}"


main()
