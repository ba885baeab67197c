#!/usr/bin/env python3
"""Looks at the numbers in pictures of the beam, since a page test can't read an SVG's pixels."""
import re
import struct
import subprocess
import sys
import zlib

SCALE = 2
OPEN = f'tab = open_tab("/"); tab.resize(1366, 768, pixel_ratio: {SCALE}.0)'


def read_png(path, row_count):
    """The first rows of a picture, each as a list of (red, green, blue)."""
    with open(path, "rb") as file:
        data = file.read()
    width, _, _, kind = struct.unpack(">IIBB", data[16:26])
    packed, at = b"", 8
    while at < len(data):
        size, name = struct.unpack(">I4s", data[at : at + 8])
        if name == b"IDAT":
            packed += data[at + 8 : at + 8 + size]
        at += size + 12

    raw, step = zlib.decompress(packed), {2: 3, 6: 4}[kind]
    stride, rows = width * step + 1, []
    above = bytes(step + stride - 1)
    for y in range(row_count):
        method = raw[y * stride]
        row = bytearray(step) + raw[y * stride + 1 : (y + 1) * stride]
        for i in range(step, len(row)):
            left, up, corner = row[i - step], above[i], above[i - step]
            if method == 4:
                guess = min(left, up, corner, key=lambda it: abs(left + up - corner - it))
            else:
                guess = (0, left, up, (left + up) // 2)[method]
            row[i] = (row[i] + guess) % 256
        rows.append([tuple(row[i : i + 3]) for i in range(step, len(row), step)])
        above = row
    return rows


def numbers_after(name, steps):
    """The pixels of each number, with a margin of 8 screen pixels at each side."""
    last = f'wait(1s); tab.screenshot("{name}"); tab.bounding_boxes(css(".figure text"))'
    printed = subprocess.run(
        ["stet", "eval", "-v", "site/src/app.stet"],
        input=f"{OPEN}; {steps}; {last}",
        stdout=subprocess.PIPE,
        text=True,
        check=True,
    ).stdout
    found = re.findall(r"x: ([\d.]+), y: ([\d.]+), width: ([\d.]+), height: ([\d.]+)", printed)
    boxes = [[round(float(it) * SCALE) for it in box] for box in found]
    assert len(boxes) == 11, printed
    rows = read_png(f"tmp/screenshots/{name}.png", max(y + height for _, y, _, height in boxes))
    margin = 8 * SCALE
    return [
        [row[x - margin : x + width + margin] for row in rows[y : y + height]]
        for x, y, width, height in boxes
    ]


TAN = (0xD9, 0xAD, 0x72)
dismount = numbers_after("numbers", 'tab.click("Which came first?")')[10]
if any(TAN in row for row in dismount):
    sys.exit("the dismount's number has a tan smudge")
