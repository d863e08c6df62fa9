#!/usr/bin/env python3
"""Checks that the whole page is still drawn once the family has had a great deal of dye."""
from pathlib import Path

from support.screenshots import evaluate, read_png

# Sixty coats of blue are drawn in front of a vest that drips.
PLAY = """
tab = open_game(); tab.click("jumper"); for _ in 0..60 { tab.click("Dunk it!") }; wait(15s); \
helpers.put_on(tab, "vest", "Granny Bray", is_dunked: true); helpers.put_on(tab, "jumper", "Little Pip"); \
tab.click("Poke Gordon"); wait(2s); tab.screenshot("in-a-hug"); "done"
"""

evaluate(Path("."), PLAY)
pixels = [color for row in read_png(Path("tmp/screenshots/in-a-hug.png")) for color in row]
white = pixels.count((255, 255, 255)) / len(pixels)
assert white < 0.1, f"{white:.0%} of the page is blank"
