#!/usr/bin/env python3
"""Looks at the numbers in pictures of the beam, since a page test can't read an SVG's pixels."""
import re
import struct
import subprocess
import sys
import zlib

SCALE = 2
MARGIN = 8 * SCALE
OPEN = f'tab = open_tab("/"); tab.resize(1366, 768, pixel_ratio: {SCALE}.0)'


def read_png(path, row_count):
    """The first rows of a picture, each as a list of (red, green, blue)."""
    with open(path, "rb") as file:
        data = file.read()
    width, _, _, kind = struct.unpack(">IIBB", data[16:26])
    packed, at = b"", 8
    while at < len(data):
        size, name = struct.unpack(">I4s", data[at : at + 8])
        if name == b"IDAT":
            packed += data[at + 8 : at + 8 + size]
        at += size + 12

    raw, step = zlib.decompress(packed), {2: 3, 6: 4}[kind]
    stride, rows = width * step + 1, []
    above = bytes(step + stride - 1)
    for y in range(row_count):
        method = raw[y * stride]
        row = bytearray(step) + raw[y * stride + 1 : (y + 1) * stride]
        for i in range(step, len(row)):
            left, up, corner = row[i - step], above[i], above[i - step]
            if method == 4:
                guess = min(left, up, corner, key=lambda it: abs(left + up - corner - it))
            else:
                guess = (0, left, up, (left + up) // 2)[method]
            row[i] = (row[i] + guess) % 256
        rows.append([tuple(row[i : i + 3]) for i in range(step, len(row), step)])
        above = row
    return rows


def numbers_after(name, steps):
    """The pixels of each number, with a margin at each side."""
    last = f'wait(1s); tab.screenshot("{name}"); tab.bounding_boxes(css(".figure text"))'
    printed = subprocess.run(
        ["stet", "eval", "-v", "site/src/app.stet"],
        input=f"{OPEN}; {steps}; {last}",
        stdout=subprocess.PIPE,
        text=True,
        check=True,
    ).stdout
    found = re.findall(r"x: ([\d.]+), y: ([\d.]+), width: ([\d.]+), height: ([\d.]+)", printed)
    boxes = [[round(float(it) * SCALE) for it in box] for box in found]
    assert len(boxes) == 11, printed
    rows = read_png(f"tmp/screenshots/{name}.png", max(y + height for _, y, _, height in boxes))
    return [
        [row[x - MARGIN : x + width + MARGIN] for row in rows[y : y + height]]
        for x, y, width, height in boxes
    ]


def luminance(color):
    red, green, blue = ((it / 255) ** 2.2 for it in color)
    return 0.2126 * red + 0.7152 * green + 0.0722 * blue


def contrast(one, other):
    darker, lighter = sorted([luminance(one), luminance(other)])
    return (lighter + 0.05) / (darker + 0.05)


def fault_of(rows):
    """A number stands straight on what's beside it, and stands out from that."""
    ground = rows[len(rows) // 2][0]
    rim = MARGIN - SCALE
    for row in rows[2 * SCALE : -2 * SCALE]:
        if any(contrast(it, ground) > 1.05 for it in row[:rim] + row[-rim:]):
            return "has a smudge"
    if max(contrast(it, ground) for row in rows for it in row) < 4.5:
        return "is too faint"
    return None


# The dismount is over the mat, or else she has moved its series up, and all eleven are on the beam.
PLACES = {
    "mat": 'tab.click("Which came first?")',
    "beam": 'tab.click(css(".mine [data-row=series-10]")); tab.click("Earlier")',
}

faults = []
for look, is_dark in [("light", "false"), ("dark", "true")]:
    for place, steps in PLACES.items():
        name = f"numbers-{look}-{place}"
        for rows in numbers_after(name, f"tab.set_dark_mode({is_dark}); {steps}"):
            if fault := fault_of(rows):
                faults.append(f"a number {fault} in tmp/screenshots/{name}.png")

sys.exit("\n".join(faults) or None)
