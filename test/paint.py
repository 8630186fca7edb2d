#!/usr/bin/env python3
"""Looks at pictures of the page, for faults in paint that leave every element's box right."""
import re
import struct
import subprocess
import sys
import zlib


def read_png(path):
    """Returns the rows of a screenshot, each as a list of (red, green, blue)."""
    data = open(path, "rb").read()
    width, height, depth, kind = struct.unpack(">IIBB", data[16:26])
    assert depth == 8 and kind in (2, 6)
    step = 3 if kind == 2 else 4
    packed, at = b"", 8
    while at < len(data):
        size, name = struct.unpack(">I4s", data[at : at + 8])
        if name == b"IDAT":
            packed += data[at + 8 : at + 8 + size]
        at += size + 12

    raw, stride = zlib.decompress(packed), width * step + 1
    rows, above = [], bytearray(stride - 1)
    for y in range(height):
        method, row = raw[y * stride], bytearray(raw[y * stride + 1 : (y + 1) * stride])
        for x, up in enumerate(above):
            left, corner = (row[x - step], above[x - step]) if x >= step else (0, 0)
            if method == 4 and left == corner:
                guess = up  # The same answer as below, much sooner.
            elif method == 4:
                guess = min(left, up, corner, key=lambda near: abs(left + up - corner - near))
            else:
                guess = (0, left, up, (left + up) // 2)[method]
            row[x] = (row[x] + guess) % 256
        rows.append([tuple(row[x : x + 3]) for x in range(0, len(row), step)])
        above = row
    return rows


def look(scenes, selector):
    """Yields each scene with its picture, and the left, top, right and bottom of an element."""
    lines = [
        f'{scene}; tab.screenshot("paint{number}"); tab.bounding_box(css("{selector}"))\n'
        for number, scene in enumerate(scenes)
    ]
    printed = subprocess.run(
        ["stet", "eval", "site/src/app.stet"],
        input="".join(lines), stdout=subprocess.PIPE, text=True, check=True,
    ).stdout
    boxes = re.findall(r"BoundingBox { x: (\S+), y: (\S+), width: (\S+), height: (\S+) }", printed)
    assert len(boxes) == len(scenes), printed
    for number, box in enumerate(boxes):
        x, y, width, height = (round(float(side)) for side in box)
        rows = read_png(f"tmp/screenshots/paint{number}.png")
        yield scenes[number], rows, (x, y, x + width, y + height)


def paint_beside_the_table():
    scenes = [
        f'tab = open_tab("/?q="); tab.resize({width}, 800); tab.set_dark_mode({is_dark}); '
        'tab.hover(css("tbody tr:first-child a"))'
        for width in (390, 660, 800, 1280)
        for is_dark in ("false", "true")
    ]
    for scene, rows, (left, top, right, bottom) in look(scenes, "table"):
        for row in rows[top:bottom]:
            if set(row[left - 14 : left] + row[right : right + 14]) != {row[0]}:
                yield f"The library's table paints outside its header's width, after {scene}"
                break


def invisible_blanks():
    # The text grows with the window, and only some sizes lose their lowest line.
    scenes = [f'tab = open_tab("/?q=_"); tab.resize({width}, 300)' for width in range(380, 1100, 100)]
    for scene, rows, (left, top, right, bottom) in look(scenes, "#signature"):
        if len({pixel for row in rows[top:bottom] for pixel in row[left:right]}) == 1:
            yield f"The field looks empty, after {scene}"


faults = [*paint_beside_the_table(), *invisible_blanks()]
sys.exit("\n".join(faults) or None)
