"""A page test can't see pixels, so the scripts have `stet eval` take screenshots, and read those."""
import json
import re
import struct
import subprocess
import zlib


def evaluate(project, lines):
    """Runs some lines against a project's page, and gives the words of the text that they end with."""
    command = ["stet", "eval", "site/src/app.stet", "--json", "--for", "5m"]
    run = subprocess.run(command, cwd=project, input=lines, capture_output=True, text=True)
    assert run.returncode == 0, run.stdout + run.stderr
    results = json.loads(run.stdout)["lines"][-1]["cases"][0]["results"]
    assert results and re.fullmatch('".*"', results[-1]), run.stdout
    return results[-1].strip('"').split()


def read_png(path):
    """Gives the rows of a screenshot, as lists of (red, green, blue)."""
    data, at, packed = path.read_bytes(), 8, b""
    width, height, depth, kind = struct.unpack(">IIBB", data[16:26])
    step = {(8, 2): 3, (8, 6): 4}[depth, kind]
    while at < len(data):
        size, name = struct.unpack(">I4s", data[at : at + 8])
        if name == b"IDAT":
            packed += data[at + 8 : at + 8 + size]
        at += size + 12

    filtered, stride = zlib.decompress(packed), width * step + 1
    rows, above = [], bytes(step + stride)
    for start in range(0, height * stride, stride):
        row = bytearray(step) + filtered[start + 1 : start + stride]
        for i in range(step, len(row)):
            row[i] = (row[i] + predict(filtered[start], row[i - step], above[i], above[i - step])) % 256
        rows.append([tuple(row[i : i + 3]) for i in range(step, len(row), step)])
        above = row
    return rows


def predict(png_filter, left, up, corner):
    if png_filter == 4:
        return min(left, up, corner, key=lambda near: abs(left + up - corner - near))
    return (0, left, up, (left + up) // 2)[png_filter]
