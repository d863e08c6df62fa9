"""A page test can't see pixels, so the scripts have `stet eval` take screenshots, and read those."""
import base64
import json
import re
import shutil
import struct
import subprocess
import tempfile
import zlib
from collections import Counter
from pathlib import Path

STAGE_WIDTH = 1100

# A page with no styles, so that a saved picture has only those that it brought along.
VIEWER = 'view Page() { <img src="/portrait.svg" width="1100" alt="The portrait"/> }\n'
VIEW = """
import test_tabs { css, open_tab }
tab = open_tab("/"); tab.screenshot("saved"); box = tab.bounding_box(css("img")); \
"{box.x} {box.y} {box.width}"
"""


def evaluate(project, lines):
    """Runs some lines against a project's page, and gives the words of the text that they end with."""
    command = ["stet", "eval", "site/src/app.stet", "--json", "--for", "5m"]
    run = subprocess.run(command, cwd=project, input=lines, capture_output=True, text=True)
    assert run.returncode == 0, run.stdout + run.stderr
    results = json.loads(run.stdout)["lines"][-1]["cases"][0]["results"]
    assert results and re.fullmatch('".*"', results[-1]), run.stdout
    return results[-1].strip('"').split()


def play_and_save_portrait(steps):
    """Plays some steps, which name a drawing's bounding box as `box`, and then saves the portrait.

    Gives that box, as Picture takes it, and the saved portrait as a Picture.
    """
    save = 'helpers.press(tab, ["Take the portrait", "Save the picture"])'
    answer = '"{box.x} {box.y} {box.width} {codec.base64(tab.downloads()[0].body)}"'
    *box, saved = evaluate(Path("."), f"import codec\n{steps.strip()}; {save}; {answer}\n")
    return box, open_saved(saved)


class Picture:
    """A drawing in a screenshot. `box` is its left, top and width there, and `width` is its own."""

    def __init__(self, screenshot, box, width=STAGE_WIDTH, project=Path(".")):
        self.rows = read_png(project / f"tmp/screenshots/{screenshot}.png")
        self.left, self.top, pixels = map(float, box)
        self.scale = pixels / width

    def color_near(self, x, y, across=36, down=10):
        """The commonest color round a point of the drawing, which leaves out seams and buttons."""
        column, row = round(self.left + x * self.scale), round(self.top + y * self.scale)
        across, down = round(across * self.scale), round(down * self.scale)
        lines = self.rows[row - down : row + down]
        patch = [color for line in lines for color in line[column - across : column + across]]
        return Counter(patch).most_common(1)[0][0]


def open_saved(portrait):
    """Shows a saved portrait, which is given in base64, on a page of its own."""
    with tempfile.TemporaryDirectory() as folder:
        viewer = Path(folder)
        (viewer / "site/src").mkdir(parents=True)
        (viewer / "site/public").mkdir()
        for name in ["package.stet", "site/index.html"]:
            shutil.copy(name, viewer / name)
        (viewer / "site/src/app.stet").write_text(VIEWER)
        (viewer / "site/public/portrait.svg").write_bytes(base64.b64decode(portrait))
        return Picture("saved", evaluate(viewer, VIEW), project=viewer)


def read_png(path):
    """Gives the rows of a screenshot, as lists of (red, green, blue)."""
    data, at, packed = path.read_bytes(), 8, b""
    width, height, depth, kind = struct.unpack(">IIBB", data[16:26])
    step = {(8, 2): 3, (8, 6): 4}[depth, kind]
    while at < len(data):
        size, name = struct.unpack(">I4s", data[at : at + 8])
        if name == b"IDAT":
            packed += data[at + 8 : at + 8 + size]
        at += size + 12

    filtered, stride = zlib.decompress(packed), width * step + 1
    rows, above = [], bytes(step + stride)
    for start in range(0, height * stride, stride):
        row = bytearray(step) + filtered[start + 1 : start + stride]
        for i in range(step, len(row)):
            row[i] = (row[i] + predict(filtered[start], row[i - step], above[i], above[i - step])) % 256
        rows.append([tuple(row[i : i + 3]) for i in range(step, len(row), step)])
        above = row
    return rows


def predict(png_filter, left, up, corner):
    if png_filter == 4:
        return min(left, up, corner, key=lambda near: abs(left + up - corner - near))
    return (0, left, up, (left + up) // 2)[png_filter]
