#!/usr/bin/env python3
"""Checks that, given the work, no text in the narrowest picture overlaps or runs off the edge."""
import itertools
import unicodedata
import xml.etree.ElementTree as ElementTree

from support import program
from support.picture import SVG

WIDTH, MOST = 900, 2**63 - 1
FONT_SIZES = {"title": 18, "heading": 14}
ADVANCE = 0.603  # The width of a column, in font sizes.


def text_area(text):
    """Returns its left, top, right and bottom, and then what it says."""
    content, size = "".join(text.itertext()), FONT_SIZES.get(text.get("class"), 12)
    columns = sum(1 + (unicodedata.east_asian_width(char) == "W") for char in content)
    width, x, y = columns * ADVANCE * size, float(text.get("x")), float(text.get("y"))
    left = x - width if text.get("class") == "number" else x
    return left, y - size, left + width, y + size / 4, content


def rect_area(rect):
    x, y, width, height = (float(rect.get(name)) for name in ("x", "y", "width", "height"))
    return x, y, x + width, y + height, "a rectangle"


def check(before, after, *options):
    svg = ElementTree.fromstring(program.run(before, after, "--width", WIDTH, *options))
    parents = {child: parent for parent in svg.iter() for child in parent}
    texts = [(text, text_area(text)) for text in svg.iter(SVG + "text")]
    rects = [(rect, rect_area(rect)) for rect in svg.iter(SVG + "rect") if rect.get("x")]
    for text, (left, top, right, bottom, content) in texts:
        assert 0 <= left and right <= WIDTH and bottom <= int(svg.get("height")), (options, content)
        for other, area in texts + rects:
            is_own_box = parents[other] is parents[text] and "box" in parents[text].get("class", "")
            is_apart = right <= area[0] or area[2] <= left or bottom <= area[1] or area[3] <= top
            assert other is text or is_own_box or is_apart, (options, content, area[4])


# A name of each length around the one that fills the line, with a function that's now at 5,000%.
for name in ["n" * size for size in [*range(1, 90), 5000]] + ["名" * 9, "名" * 99]:
    before, after = [f"{name} 100", "hot 100", "gone 800"], [f"{name} 100", "hot 50000"]
    check(before, after, "--unchanged", name)

# Percentages of every length, and the longest counts.
for digits, samples in itertools.product(range(19), [1, MOST // 3]):
    before = ["a;hot 1", f"gone {samples}"]
    after = [f"a;hot {MOST // 2}", f"warm {MOST // 3}"]
    for work in (f"{10**digits}:1", f"{MOST}:{10**digits}", f"{10**digits}:{MOST}"):
        check(before, after, "--work", work, "--top", "1")

long_name = "n" * 200
check([f"{long_name} {MOST}"], [f"{long_name} {MOST - 1}", "b 1"], "--unchanged", long_name)
check([f"a {MOST}"], [f"a {MOST}"], "--work", f"{MOST}:1")
