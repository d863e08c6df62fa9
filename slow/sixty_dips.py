#!/usr/bin/env python3
"""Checks that an untied vest deepens with each dip, and is still blue after 60."""
import sys
from pathlib import Path

sys.path.append("test")
from support.indigo import COATS, check_dark_blue, check_deepening
from support.screenshots import Picture, evaluate, open_saved

SHOWN = [*COATS, 60]
PLAY = """
import codec
tab = open_game(); tab.set_reduced_motion(true); tab.resize(390, 800); tab.set_frame_rate(2); \
tab.click("Untie"); {dips}; box = tab.bounding_box(css("#vat")); tab.click("Put it on Gordon"); \
tab.click("Take the portrait"); tab.click("Save the picture"); \
"{{box.x}} {{box.y}} {{box.width}} {{codec.base64(tab.downloads()[0].body)}}"
"""


def main():
    dips = "; ".join(
        f'for _ in {was}..{coats} {{ tab.click("Dunk it!") }}; wait(13s); tab.screenshot("dips-{coats}")'
        for was, coats in zip([0, *SHOWN], SHOWN)
    )
    *box, saved = evaluate(Path("."), PLAY.format(dips=dips))
    colors = {coats: Picture(f"dips-{coats}", box, width=300).color_near(150, 170) for coats in SHOWN}
    check_deepening("Over the vat", colors)
    check_dark_blue("In the saved picture", open_saved(saved).color_near(550, 335))


main()
