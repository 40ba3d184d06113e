#!/usr/bin/env python3
"""Runs the built program on random profiles, reads its SVG back as a viewer would, and compares
that with a slow model in exact fractions."""
import os
import random
import re
import subprocess
import xml.etree.ElementTree as ElementTree
from collections import Counter
from fractions import Fraction

SVG = "{http://www.w3.org/2000/svg}"
NAMES = ["a", "a2", "b", "f<T>(x, y) & z"]
MARGIN, GRAPH_WIDTH, ROW_HEIGHT = 20, 1160, 20
GRAY = "#e4e2de"


def fold(stack):
    """Drops the second copy of the repeat that ends first, until there are none."""
    for end in range(len(stack) + 1):
        for period in range(1, end // 2 + 1):
            if stack[end - 2 * period:end - period] == stack[end - period:end]:
                return fold(stack[:end - period] + stack[end:])
    return stack


class Model:
    def __init__(self, before, after):
        self.runs = [[(fold(stack), count) for stack, count in run] for run in (before, after)]
        self.totals = self.samples(lambda stack: True)
        self.paths = {stack[:depth] for run in self.runs for stack, count in run if count
                      for depth in range(1, len(stack) + 1)}

    def samples(self, wanted):
        return tuple(sum(count for stack, count in run if wanted(stack)) for run in self.runs)

    def below(self, path):
        return self.samples(lambda stack: stack[:len(path)] == path)

    def shares(self, counts):
        return [Fraction(count, total) for count, total in zip(counts, self.totals)]

    def change(self, counts):
        before, after = self.shares(counts)
        return after - before

    def width(self, counts):
        return sum(self.shares(counts)) / 2 * GRAPH_WIDTH

    def boxes(self, min_width, path=(), x=MARGIN):
        """Yields (row, x, name, own, total) for the box at `path` and all that rest on it."""
        own = self.samples(lambda stack: stack == path)
        yield len(path), x, path[-1] if path else "all", own, self.below(path)
        tiny = []
        for child in sorted(each for each in self.paths if each[:-1] == path):
            counts = self.below(child)
            if self.width(counts) < min_width:
                tiny.append(counts)
            else:
                yield from self.boxes(min_width, child, x)
                x += self.width(counts)
        if tiny:
            merged = tuple(map(sum, zip(*tiny)))
            name = "(1 small call)" if len(tiny) == 1 else f"({len(tiny)} small calls)"
            yield len(path) + 1, x, name, merged, merged

    def culprits(self):
        own = [(name, self.samples(lambda stack: stack[-1] == name)) for name in sorted(NAMES)]
        grown = [(name, counts) for name, counts in own if self.change(counts) > 0]
        return sorted(grown, key=lambda culprit: -self.change(culprit[1]))

    def vanished(self):
        gone = {path for path in self.paths if self.below(path)[1] == 0}
        return [(path[-1], self.below(path)) for path in gone if path[:-1] not in gone]


def groups(svg, kind):
    return [group for group in svg.iter(SVG + "g") if kind in group.get("class").split()]


def tooltip(group):
    """Returns the name, and then the pair of counts on each line."""
    name, *lines = group.find(SVG + "title").text.split("\n")
    pairs = [tuple(map(int, re.findall(r"(\d+) \(", line.replace(",", "")))) for line in lines]
    return (re.sub(r" \((new|vanished)\)$", "", name), *pairs)


def direction(fill):
    red, blue = int(fill[1:3], 16), int(fill[5:7], 16)
    return 0 if fill == GRAY else 1 if red > blue else -1


def check_boxes(svg, model, min_width):
    drawn = [(group.find(SVG + "rect"), group) for group in groups(svg, "box")]
    drawn.sort(key=lambda box: (-int(box[0].get("y")), float(box[0].get("x"))))
    expected = sorted(model.boxes(min_width))
    assert len(drawn) == len(expected)
    bottom = int(drawn[0][0].get("y"))
    for (rect, group), (row, x, name, own, total) in zip(drawn, expected):
        assert tooltip(group) == (name, total, own)
        assert int(rect.get("y")) == bottom - row * ROW_HEIGHT
        # Lengths are written to a hundredth of a pixel.
        assert abs(float(rect.get("x")) - x) < 0.0051
        assert abs(float(rect.get("width")) - model.width(total)) < 0.0051
        assert direction(rect.get("fill")) == (model.change(own) > 0) - (model.change(own) < 0)
        assert ("vanished" in group.get("class")) == (total[1] == 0)


def draw_and_check(before, after, min_width):
    for name, run in (("before", before), ("after", after)):
        with open(name, "w") as file:
            file.writelines(f"{';'.join(stack)} {count}\n" for stack, count in run)
    command = [os.environ["PROGRAM"], "before", "after", "-n", "99", "--min-width", str(min_width)]
    svg = ElementTree.fromstring(subprocess.run(command, capture_output=True, check=True).stdout)

    model = Model(before, after)
    check_boxes(svg, model, min_width)
    assert [tooltip(group) for group in groups(svg, "culprit")] == model.culprits()
    assert Counter(tooltip(group) for group in groups(svg, "lost")) == Counter(model.vanished())
    return svg


def random_run(rng):
    def stack():
        return tuple(rng.choices(NAMES, k=rng.randint(1, 7)))
    lines = [(stack(), rng.choice([0, 1, 2, 7, 30, 101])) for _ in range(rng.randint(0, 14))]
    return [(stack(), 1)] + lines


def check_seed(seed):
    rng = random.Random(seed)
    min_width = rng.choice([0, 7, 61, 307])
    before = random_run(rng)
    draw_and_check(before, random_run(rng) + rng.sample(before, len(before) // 2), min_width)

    # The same proportions, in another order and at a size that floats can't hold exactly.
    scale = rng.choice([1, 3, 10**15 + 37])
    longer = [(stack, count * scale) for stack, count in reversed(before)]
    svg = draw_and_check(before, longer, min_width)
    assert {group.find(SVG + "rect").get("fill") for group in groups(svg, "box")} == {GRAY}
    assert not groups(svg, "culprit") and not groups(svg, "lost")

    # One function gets slower, and nothing else changes.
    slow = before[0][0]
    svg = draw_and_check(before, before + [(slow, 500)], min_width)
    assert {tooltip(group)[0] for group in groups(svg, "culprit")} <= {slow[-1]}


for seed in range(150):
    try:
        check_seed(seed)
    except Exception:
        print(f"failed with seed {seed}")
        raise
