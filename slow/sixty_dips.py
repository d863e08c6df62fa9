#!/usr/bin/env python3
"""Checks that an untied vest deepens with each dip, and is still blue after 60."""
import sys

sys.path.append("test")
from support.indigo import COATS, check_dark_blue, check_deepening
from support.screenshots import Picture, play_and_save_portrait

SHOWN = [*COATS, 60]
PLAY = """
tab = open_game(); tab.set_reduced_motion(true); tab.resize(390, 800); tab.set_frame_rate(2); \
tab.click("Untie"); {dips}; box = tab.bounding_box(css("#vat")); tab.click("Put it on Gordon")
"""


def main():
    dips = "; ".join(
        f'for _ in {was}..{coats} {{ tab.click("Dunk it!") }}; wait(13s); tab.screenshot("dips-{coats}")'
        for was, coats in zip([0, *SHOWN], SHOWN)
    )
    box, saved = play_and_save_portrait(PLAY.format(dips=dips))
    colors = {coats: Picture(f"dips-{coats}", box, width=300).color_near(150, 170) for coats in SHOWN}
    check_deepening("Over the vat", colors)
    check_dark_blue("In the saved picture", saved.color_near(550, 335))


main()
