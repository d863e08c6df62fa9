#!/usr/bin/env python3
"""Checks that dry dye is the same blue on every fur and garment, whatever color they're given."""
import base64
import tempfile
from pathlib import Path

from support.chromium import Chromium, built_site
from support.families import ANIMALS, PILE, diary_of, steps_of, store, stored_family
from support.screenshots import read_png

# The first three coats, from rules/indigo.stet.
BLUES = {(95, 139, 226), (35, 76, 200), (20, 50, 178)}
HATS = ["nightcap", "sun_hat", "top_hat", "bobble_hat", "lace_cap"]


def dye_everything(browser, address):
    """Every garment is dunked, every animal has marks from head to foot, and it has all dried."""
    browser.click("Freeze!", "Untie")
    for garment in PILE + ["feather boa"]:
        browser.click(garment, "Dunk it!")
    key, family = stored_family(browser)
    steps = steps_of(family["diary"]) + ["undress"]
    for animal, hat in zip(ANIMALS, HATS):
        for garment in [hat, "lace_cap", "long_johns", "tutu", "mittens"]:
            steps += [{"put_on": [garment, animal]}, {"take_off": garment}]
    family["diary"] = diary_of(steps + ["air"] * 12)
    store(browser, {key: family})
    browser.open(address)


def pixels(browser, folder, undyed=None):
    """Takes a picture, perhaps with all the fur and cloth in another color."""
    browser.value_of(
        "for (const piece of document.querySelectorAll('[data-thing] > path'))"
        f" piece.style.fill = {undyed or ''!r}"
    )
    path = Path(folder, "screenshot.png")
    path.write_bytes(base64.b64decode(browser.call("Page.captureScreenshot")["data"]))
    return [color for row in read_png(path) for color in row]


def main():
    with built_site() as address, tempfile.TemporaryDirectory(ignore_cleanup_errors=True) as folder:
        with Chromium(f"{folder}/profile") as browser:
            browser.call("Emulation.setDeviceMetricsOverride", width=1280, height=900, deviceScaleFactor=1, mobile=False)
            browser.call("Emulation.setEmulatedMedia", features=[{"name": "prefers-reduced-motion", "value": "reduce"}])
            browser.open(address)
            dye_everything(browser, address)
            on_white = pixels(browser, folder, "white")
            dyed = [at for at, color in enumerate(on_white) if color in BLUES]
            assert len(dyed) > 50_000 and {on_white[at] for at in dyed} == BLUES
            for undyed in [None, "gold", "darkgreen"]:
                shown = pixels(browser, folder, undyed)
                wrong = [shown[at] for at in dyed if shown[at][2] < max(shown[at][:2]) + 30]
                assert not wrong, f"on {undyed or 'their own colors'}, {len(wrong)} dyed pixels are like {wrong[0]}"
            print(len(dyed), "dyed pixels are blue on any color")


main()
