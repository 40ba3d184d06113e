#!/usr/bin/env python3
"""Looks at the picture in Chromium, to check that boxes can be seen however thin they are."""
import os
import random
import re
import shutil
import struct
import subprocess
import zlib

from support import picture, program
from support.picture import GRAPH_WIDTH, GRAY, MARGIN, REDS, ROW_HEIGHT, WIDTH, rect_of, tooltip

HEIGHT = 200  # The screenshot reaches the bottom of a graph with four rows.
GRAPH_RIGHT = MARGIN + GRAPH_WIDTH

BROWSER = shutil.which("chromium") or shutil.which("chromium-browser")
if not BROWSER:
    with open(os.environ["SKIP_FILE"], "w") as file:
        file.write("Chromium isn't installed")
    exit()


def read_png(path):
    """Returns the rows of a screenshot, with a red, a green and a blue byte for each pixel."""
    with open(path, "rb") as file:
        png = file.read()
    assert struct.unpack(">IIBB", png[16:26]) == (WIDTH, HEIGHT, 8, 2)
    at, packed = 8, b""
    while at < len(png):
        size, kind = struct.unpack(">I4s", png[at:at + 8])
        packed += png[at + 8:at + 8 + size] if kind == b"IDAT" else b""
        at += size + 12

    data, stride = zlib.decompress(packed), 3 * WIDTH + 1
    rows = [bytes(3 * WIDTH)]
    for start in range(0, len(data), stride):
        method, row, above = data[start], bytearray(data[start + 1:start + stride]), rows[-1]
        if method in (2, 4) and not any(row):  # Most rows are the same as the one above.
            rows.append(above)
            continue
        for at, up in enumerate(above):
            left, corner = (row[at - 3], above[at - 3]) if at >= 3 else (0, 0)
            guess = (0, left, up, (left + up) // 2)[method] if method < 4 else min(
                left, up, corner, key=lambda near: abs(left + up - corner - near))
            row[at] = (row[at] + guess) % 256
        rows.append(row)
    return rows[1:]


def channels(color):
    return list(bytes.fromhex(color[1:]))


class View:
    """The top of the picture for these lines, with no boxes merged."""

    def __init__(self, before, after):
        program.run(before, after, "--min-width", 0, "-o", "graph.svg")
        # Hover text isn't painted, and Chromium takes time in the square of how much there is.
        with open("graph.svg") as whole, open("bare.svg", "w") as bare:
            bare.write(re.sub("<title>[^<]*</title>", "", whole.read()))
        subprocess.run([BROWSER, "--headless", "--no-sandbox", "--disable-gpu", "--hide-scrollbars",
                        f"--user-data-dir={os.path.abspath('browser')}",
                        f"--window-size={WIDTH},{HEIGHT}", "--screenshot=graph.png", "bare.svg"],
                       capture_output=True, check=True, timeout=300)
        self.rows = read_png("graph.png")
        self.boxes = picture.groups(picture.read("graph.svg"), "box")
        self.bottom = max(int(rect_of(box).get("y")) for box in self.boxes)

    def color(self, row, left, right):
        """The average from `left` to `right` in a row of boxes, just above where labels go."""
        top = self.bottom - row * ROW_HEIGHT
        line = self.rows[top + 2]
        return [sum(line[3 * left + at:3 * right:3]) / (right - left) for at in range(3)]


def check_spread_regression(callers, samples):
    """The graph's right quarter is a gray row with a red row on it, in every column of pixels."""
    before = ["main;idle 3000"]
    view = View(before, before + [f"main;page{at};malloc {samples}" for at in range(1, callers + 1)])
    # The new calls have none of the first run and half of the second, and so a quarter of the width.
    # The column at each end is left out, since a wide box's white outline may reach into it.
    columns = range(GRAPH_RIGHT - GRAPH_WIDTH // 4 + 1, GRAPH_RIGHT - 1)
    for row, fill in ((2, GRAY), (3, REDS[-1])):
        for x in columns:
            seen = view.color(row, x, x + 1)
            for channel, wanted in zip(seen, channels(fill)):
                assert abs(channel - wanted) <= 0.1 * (255 - wanted), (callers, row, x, seen)


def crowd(callers, idle, mix):
    """Each caller has one callee, or its own samples, with the counts before and after of one of
    `mix`. The more samples are `idle`, the thinner they are."""
    rng = random.Random(callers)
    before, after = [f"main;idle {idle}"], [f"main;idle {idle}"]
    for at in range(callers):
        for callee, was, now in rng.choice(mix):
            before.append(f"main;page{at}{callee} {was}")
            after.append(f"main;page{at}{callee} {now}")
    return View(before, after)


def total_of(box):
    _name, total, _own = tooltip(box)
    return total


def check_ink(view):
    """Each stretch of a row is about as far from white as its boxes' colors and widths make it."""
    stretch = 20
    totals, inks = total_of(view.boxes[0]), {}
    for box in view.boxes:
        rect = rect_of(box)
        row, left = (view.bottom - int(rect.get("y"))) // ROW_HEIGHT, float(rect.get("x"))
        # The width comes from the average of the box's two shares, since it may be written as 0.00.
        shares = [count / total for count, total in zip(total_of(box), totals)]
        right = left + sum(shares) / 2 * GRAPH_WIDTH
        for start in range(int(left) // stretch * stretch, int(right) + 1, stretch):
            part = (min(right, start + stretch) - max(left, start)) / stretch
            ink = inks.setdefault((row, start), [0, 0, 0])
            for at, channel in enumerate(channels(rect.get("fill"))):
                ink[at] += part * (255 - channel)

    for (row, start), ink in inks.items():
        seen = [255 - channel for channel in view.color(row, start, start + stretch)]
        for has, wanted in zip(seen, ink):
            assert 0.7 * wanted - 5 <= has <= 2 * wanted + 5, (len(view.boxes), row, start, seen, ink)


check_spread_regression(3000, 1)
check_spread_regression(300, 10)

# From boxes that are a few pixels wide to those whose width is written as 0.00.
GREW, SHRANK, OWN = [(";malloc", 0, 10)], [(";cache", 9, 1)], [("", 5, 5)]
for callers, idle in ((60, 1100), (100, 1500), (200, 3000), (290, 4350), (2000, 30_000),
                      (15_000, 1_400_000)):
    for mix in ([GREW], [GREW, SHRANK, OWN], [GREW] + 9 * [OWN]):
        check_ink(crowd(callers, idle, mix))

# Vanished calls aren't blank either, nor do they cover up the new calls between them. The crowd
# is to the right of `idle`, and so fills this stretch near the end of the top row.
NEAR_END = (3, GRAPH_RIGHT - 30, GRAPH_RIGHT - 10)
for callers, idle in ((2000, 30_000), (15_000, 1_400_000)):
    assert max(crowd(callers, idle, [[(";old", 10, 0)]]).color(*NEAR_END)) < 230
    red, _, blue = crowd(callers, idle, [[(";old", 10, 0), (";new", 0, 10)]]).color(*NEAR_END)
    assert red - blue > 40, (callers, red, blue)
