#!/usr/bin/env python3
"""Checks that dry dye on Gordon's yellow horns is blue, in each picture, and that more is deeper."""
from pathlib import Path

from support.screenshots import Picture, evaluate, open_saved

# He has undressed, and has his head on one side.
HORNS = [(512, 130), (555, 123)]

WEAR_HAT = 'tab.click("Freeze!"); helpers.put_on(tab, "top hat", "Gordon", is_dunked: true); \
tab.click("Take the portrait"); tab.click("Everybody undress!"); wait(15s)'

PLAY = f"""
import codec
tab = open_game(); tab.set_reduced_motion(true); {WEAR_HAT}; tab.screenshot("horns"); \
stage = tab.bounding_box(css("#stage")); found = tab.texts(css("article[data-animal=goat] strong"))[0]; \
tab.click("Album"); wait(1s); tab.screenshot("horns-album"); \
album = tab.bounding_box(css("[aria-label='The markings'] .framed > svg")); \
green = tab.count(css("#album-portrait [data-thing=top_hat] .green")); tab.click("Close the album"); \
tab.click("Save the markings"); saved = codec.base64(tab.downloads()[0].body); \
tab.click("Dress them again"); {WEAR_HAT}; tab.screenshot("horns-twice"); \
"{{stage.x}} {{stage.y}} {{stage.width}} {{album.x}} {{album.y}} {{album.width}} {{found}} {{green}} {{saved}}"
"""


def blue_horns(where, picture):
    colors = [picture.color_near(*horn, across=3, down=3) for horn in HORNS]
    print(where, colors)
    for red, green, blue in colors:
        assert blue >= max(red, green) + 30, f"{where}, his horns aren't blue"
    return colors


def main():
    *boxes, percent, _, green, saved = evaluate(Path("."), PLAY)
    assert percent == "8%" and green == "1"
    once = blue_horns("On the stage", Picture("horns", boxes[:3]))
    blue_horns("In the album", Picture("horns-album", boxes[3:]))
    blue_horns("In the saved markings", open_saved(saved))
    twice = blue_horns("After a second coat", Picture("horns-twice", boxes[:3]))
    assert all(sum(deeper) < sum(paler) - 20 for paler, deeper in zip(once, twice))


main()
