#!/usr/bin/env python3
"""Checks that each dip looks deeper than the last, on the stage and in the saved picture."""
import base64
import shutil
import tempfile
from collections import Counter
from pathlib import Path

from support.screenshots import evaluate, read_png

STAGE_WIDTH = 1100
TUMMIES = [(110 + 220 * place, 335) for place in range(5)]

# From left to right, the family wears clothes that have had one to five dips. After 15 seconds those
# are blue, and everyone is at rest between two antics.
PLAY = """
import codec
tab = open_game(); tab.set_reduced_motion(true); {dips}; wait(15s); {dress}; tab.screenshot("shades"); \
box = tab.bounding_box(css("#stage")); tab.click("Take the portrait"); tab.click("Save the picture"); \
"{{box.x}} {{box.y}} {{box.width}} {{codec.base64(tab.downloads()[0].body)}}"
"""
OUTFITS = [
    ("T-shirt", "Granny Bray"),
    ("jumper", "Uncle Boris"),
    ("long johns", "Gordon"),
    ("poncho", "Aunt Maud"),
    ("overcoat", "Little Pip"),
]

# A page with no styles, so that the saved picture has only those that it brought along.
VIEWER = 'view Page() { <img src="/portrait.svg" width="1100" alt="The portrait"/> }\n'
VIEW = """
import test_tabs { css, open_tab }
tab = open_tab("/"); tab.screenshot("shades"); box = tab.bounding_box(css("img")); \
"{box.x} {box.y} {box.width}"
"""


def tummy_colors(project, box):
    """The commonest color on each tummy, which leaves out the seams and buttons."""
    left, top, width = map(float, box)
    rows = read_png(project / "tmp/screenshots/shades.png")
    colors = []
    for x, y in TUMMIES:
        column, row = round(left + x * width / STAGE_WIDTH), round(top + y * width / STAGE_WIDTH)
        patch = [color for line in rows[row - 8 : row + 8] for color in line[column - 30 : column + 30]]
        colors.append(Counter(patch).most_common(1)[0][0])
    return colors


def check(where, colors):
    print(where, colors)
    for red, green, blue in colors:
        assert blue > green + 50 and green >= red, f"{where}, aired cloth isn't blue"
    for paler, deeper in zip(colors, colors[1:]):
        assert sum(deeper) < sum(paler) - 20, f"{where}, another dip doesn't look deeper"


def main():
    dips = "; ".join(
        f'tab.click("{garment}"); for _ in 0..{count} {{ tab.click("Dunk it!") }}'
        for count, (garment, _) in enumerate(OUTFITS, 1)
    )
    dress = "; ".join(f'helpers.put_on(tab, "{garment}", "{animal}")' for garment, animal in OUTFITS)
    *box, saved = evaluate(Path("."), PLAY.format(dips=dips, dress=dress))
    check("On the stage", tummy_colors(Path("."), box))

    with tempfile.TemporaryDirectory() as folder:
        viewer = Path(folder)
        (viewer / "site/src").mkdir(parents=True)
        (viewer / "site/public").mkdir()
        for name in ["package.stet", "site/index.html"]:
            shutil.copy(name, viewer / name)
        (viewer / "site/src/app.stet").write_text(VIEWER)
        (viewer / "site/public/portrait.svg").write_bytes(base64.b64decode(saved))
        check("In the saved picture", tummy_colors(viewer, evaluate(viewer, VIEW)))


main()
