#!/usr/bin/env python3
"""Runs the built program on random profiles, and compares all that it makes with a slow model. It
also checks the rules on change and blame directly, in case the model shares a mistake."""
import random

from support import picture, program
from support.checks import check_boxes, check_lists
from support.inputs import (NAMES, random_run, recursive_run, round_run, run_with_halves, scaled,
                            wrapped)
from support.model import Model
from support.picture import GRAY, REDS, groups, rect_of, tooltip


def draw_and_check(before, after, min_width, top=99, work=None, unchanged=None, hidden=()):
    options = ["-o", "graph.svg", "-n", top, "--min-width", min_width]
    if work:
        options += ["--work", "{}:{}".format(*work)]
    if unchanged:
        options += ["--unchanged", unchanged]
    for name in hidden:
        options += ["--hide", name]
    lines = ([f"{';'.join(stack)} {count}" for stack, count in run] for run in (before, after))
    printed = program.run(*lines, *options)
    svg = picture.read("graph.svg")

    model = Model(before, after, work, unchanged, hidden)
    check_boxes(svg, model, min_width, top)
    check_lists(svg, printed, model, top)
    return svg


def check_no_change(svg):
    looks = {(box.get("class"), rect_of(box).get("fill")) for box in groups(svg, "box")}
    assert looks == {("box", GRAY)}
    assert not groups(svg, "culprit") and not groups(svg, "lost")


def check_blame(svg, slower):
    """Only the functions that got `slower` are ranked or red. A merged box names no function."""
    red = {tooltip(box)[0] for box in groups(svg, "box") if rect_of(box).get("fill") in REDS}
    assert {name for name in red if "small call" not in name} <= slower
    assert {tooltip(row)[0] for row in groups(svg, "culprit")} <= slower


def try_shares(rng):
    min_width = rng.choice([0, 7, 61, 307])
    before = random_run(rng)
    after = random_run(rng) + rng.sample(before, len(before) // 2)
    draw_and_check(before, after, min_width)
    draw_and_check(before, after, min_width, top=rng.randint(0, 2))
    draw_and_check(round_run(rng), round_run(rng), 116 * rng.randint(0, 4), top=rng.randint(1, 3))

    # The same proportions, at a size that floats may not hold exactly.
    scale = rng.choice([1, 3, 10**15 + 37])
    check_no_change(draw_and_check(before, scaled(before, scale), min_width))

    # One function gets slower, and nothing else changes.
    slow = before[0][0]
    check_blame(draw_and_check(before, before + [(slow, 500)], min_width), {slow[-1]})

    cycle = tuple(rng.choices(NAMES, k=rng.randint(2, 5)))
    draw_and_check(recursive_run(rng, cycle), recursive_run(rng, cycle), min_width)


def try_work(rng):
    min_width, top = rng.choice([0, 7, 61, 307]), rng.choice([0, 1, 2, 99])
    before = random_run(rng)
    after = random_run(rng) + rng.sample(before, len(before) // 2) + before[:1]
    work = rng.choices([1, 2, 3, 1000, 1200, 10**6, 2**63 - 2, 2**63 - 1], k=2)
    unchanged = rng.choice(before[0][0])
    draw_and_check(before, after, min_width, top, work)
    draw_and_check(before, after, min_width, top, unchanged=unchanged)
    small_work = (rng.randint(1, 4), rng.randint(1, 4))
    draw_and_check(round_run(rng), round_run(rng), 116 * rng.randint(0, 4), top, small_work)

    # The same proportions show no change, whatever the work.
    scale = rng.choice([1, 3, 10**15 + 37])
    for option in ({"work": work}, {"work": (1, scale)}, {"unchanged": unchanged}):
        check_no_change(draw_and_check(before, scaled(before, scale), min_width, **option))

    # One function gets faster or slower, and the others take as long as they did for each unit.
    changed, factor = rng.choice(NAMES), rng.choice([1, 2, 4, 50])
    after = [(stack, count * (factor if stack[-1] == changed else 3)) for stack, count in before]
    check_blame(draw_and_check(before, after, 0, work=(1, 3)), {changed} if factor > 3 else set())


def try_hiding(rng):
    min_width, top = rng.choice([0, 7, 61, 307]), rng.choice([0, 1, 2, 99])
    before = random_run(rng)
    after = random_run(rng) + rng.sample(before, len(before) // 2) + before[:1]
    unchanged = rng.choice(before[0][0])
    option = rng.choice([{}, {"work": (2, 3)}, {"unchanged": unchanged}])
    hidden = rng.choices([name for name in NAMES + ["A", "absent"] if name != unchanged], k=2)
    draw_and_check(before, after, min_width, top, hidden=hidden, **option)
    draw_and_check(before, after, min_width, top, hidden=NAMES)

    # Profiles that differ only in passing through hidden wrappers show no change.
    check_no_change(draw_and_check(wrapped(rng, before), wrapped(rng, before * 3), min_width,
                                   hidden=["traced", "retry"], **option))

    # A hidden function gets slower, and none of its callers is blamed.
    slow = before[0][0]
    check_blame(draw_and_check(before, before + [(slow, 500)], 0, hidden=[slow[-1]]), {slow[-1]})


def try_halves(rng):
    before, after = run_with_halves(rng), run_with_halves(rng)
    draw_and_check(before, after, 0)
    draw_and_check(before, after, 0, top=1, work=(rng.choice([1, 3, 101]), 1))

    # A percentage that's at or near a half in the last digit that the picture's list has room for.
    half = rng.choice([10_000, 54_321, 9_999_999]) * 1000 + 500
    half_of_digit = rng.choice([1005, 1235, 9995]) * 10 ** rng.randint(7, 14)
    samples = rng.choice([9_999_995, half, half_of_digit]) + rng.choice([-400, -1, 0, 1])
    draw_and_check([(("a",), 100_000)], [(("b",), samples)], 0, work=(1, 1))


for seed in range(150):
    for trial in (try_shares, try_work, try_hiding, try_halves):
        try:
            trial(random.Random(seed))
        except Exception:
            print(f"{trial.__name__} failed with seed {seed}")
            raise
