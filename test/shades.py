#!/usr/bin/env python3
"""Checks that each dip looks deeper than the last, on the stage and in the saved picture."""
from support.screenshots import Picture, play_and_save_portrait

TUMMIES = [(110 + 220 * place, 335) for place in range(5)]

# From left to right, the family wears clothes that have had one to five dips. After 15 seconds those
# are blue, and everyone is at rest between two antics.
PLAY = """
tab = open_game(); tab.set_reduced_motion(true); {dips}; wait(15s); {dress}; tab.screenshot("shades"); \
box = tab.bounding_box(css("#stage"))
"""
OUTFITS = [
    ("T-shirt", "Granny Bray"),
    ("jumper", "Uncle Boris"),
    ("long johns", "Gordon"),
    ("poncho", "Aunt Maud"),
    ("overcoat", "Little Pip"),
]


def tummy_colors(stage):
    return [stage.color_near(*tummy) for tummy in TUMMIES]


def check(where, colors):
    print(where, colors)
    for red, green, blue in colors:
        assert blue > green + 50 and green >= red, f"{where}, aired cloth isn't blue"
    for paler, deeper in zip(colors, colors[1:]):
        assert sum(deeper) < sum(paler) - 20, f"{where}, another dip doesn't look deeper"


def main():
    dips = "; ".join(
        f'tab.click("{garment}"); for _ in 0..{count} {{ tab.click("Dunk it!") }}'
        for count, (garment, _) in enumerate(OUTFITS, 1)
    )
    dress = "; ".join(f'helpers.put_on(tab, "{garment}", "{animal}")' for garment, animal in OUTFITS)
    box, saved = play_and_save_portrait(PLAY.format(dips=dips, dress=dress))
    check("On the stage", tummy_colors(Picture("shades", box)))
    check("In the saved picture", tummy_colors(saved))


main()
