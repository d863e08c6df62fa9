#!/usr/bin/env python3
"""Checks that no screen has any black on it, when fur and cloth have had many coats of dye."""
from pathlib import Path

from support.screenshots import evaluate, read_png

# Gordon's fur gets 20 marks, and Little Pip wears 20 dips. The pink boa hangs over the vat with
# 20 more, and wet socks give Gordon a replay in which he's already blue.
DYE = """
tab = open_game(); tab.set_reduced_motion(true); tab.set_frame_rate(2); tab.click("Freeze!"); \
tab.click("Untie"); for _ in 0..19 { tab.click("Dunk it!") }; tab.click("Put it on Gordon"); \
for _ in 0..19 { helpers.put_on(tab, "vest", "Gordon") }; \
helpers.put_on(tab, "vest", "Little Pip", is_dunked: true); tab.click("feather boa"); \
for _ in 0..20 { tab.click("Dunk it!") }; tab.click("Freeze!"); wait(13s); \
helpers.put_on(tab, "socks", "Gordon", is_dunked: true); tab.click("feather boa"); var boxes = \"\""""

# Each screen is reached from the one before it. A dialog dims all the rest, so that's left out.
SCREENS = {
    "dressing": ("wait(1s)", "main"),
    "portrait": ('tab.click("Take the portrait")', "dialog .framed"),
    "undressed": ('tab.click("Everybody undress!")', "main"),
    "replay": ('tab.click("From wearing the socks")', "#replay"),
}

# Letters are thinner than this many pixels.
SPECK = 5


def count_specks(rows, is_wanted):
    return sum(
        all(is_wanted(*color) for row in rows[top : top + SPECK] for color in row[left : left + SPECK])
        for top in range(0, len(rows) - SPECK, SPECK)
        for left in range(0, len(rows[0]) - SPECK, SPECK)
    )


def problems(where, rows):
    # The felt-tip's own ink has 58 of blue.
    black = count_specks(rows, lambda red, green, blue: max(red, green, blue) < 55)
    dark_blue = count_specks(rows, lambda red, green, blue: max(red, green) + 30 <= blue <= 110)
    print(where, "has", black, "specks of black, and", dark_blue, "of dark blue")
    return [where] if black or dark_blue < 20 else []


def main():
    steps = "; ".join(
        f'{step}; tab.screenshot("dark-{name}"); {name} = tab.bounding_box(css("{selector}")); '
        f'boxes.add("{{{name}.x}},{{{name}.y}},{{{name}.width}},{{{name}.height}} ")'
        for name, (step, selector) in SCREENS.items()
    )
    boxes = evaluate(Path("."), f"{DYE}; {steps}; boxes\n")
    wrong = []
    for name, box in zip(SCREENS, boxes):
        left, top, width, height = (round(float(number)) for number in box.split(","))
        rows = read_png(Path(f"tmp/screenshots/dark-{name}.png"))
        wrong += problems(name, [row[left : left + width] for row in rows[top : top + height]])
    assert not wrong, f"deep dye isn't dark blue on {wrong}"


main()
