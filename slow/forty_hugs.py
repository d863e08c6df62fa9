#!/usr/bin/env python3
"""Checks that Aunt Maud's fur deepens with each hug from a smuggled vest, and is still blue after 40."""
import sys

sys.path.append("test")
from support.indigo import COATS, check_dark_blue, check_deepening
from support.screenshots import Picture, play_and_save_portrait

SHOWN = [*COATS, 40]
TUMMY = (760, 345)

# Every third poke is a hug for Aunt Maud. The two after it, and one on Granny Bray, give it its air.
HUG = 'for _ in 0..3 { tab.click("Poke Gordon"); wait(4s) }'
AIR = 'tab.click("Poke Granny Bray"); wait(4s)'
PLAY = """
tab = open_game(); tab.set_reduced_motion(true); tab.click("Untie"); smuggle_vest(tab); {hugs}; \
box = tab.bounding_box(css("#stage"))
"""


def main():
    hugs = "; ".join(
        f'for _ in {was}..{coats} {{ {HUG} }}; {AIR}; tab.screenshot("hugs-{coats}")'
        for was, coats in zip([0, *SHOWN], SHOWN)
    )
    box, saved = play_and_save_portrait(PLAY.format(hugs=hugs))
    colors = {coats: Picture(f"hugs-{coats}", box).color_near(*TUMMY) for coats in SHOWN}
    check_deepening("On the stage", colors)
    check_dark_blue("In the saved picture", saved.color_near(*TUMMY))


main()
