#!/usr/bin/env python3
"""Runs the built program on random profiles, reads its SVG and its printed lists back as a viewer
would, and compares them with a slow model in exact fractions."""
import random
import re
from fractions import Fraction

from support import picture, program
from support.picture import (BLUES, CHAR_WIDTH, GRAPH_WIDTH, GRAY, MARGIN, REDS, ROW_HEIGHT, SVG,
                             groups, hover_lines, hover_numbers, rect_of, texts, tooltip)

NAMES = ["a", "a2", "b", "f<T>(x, y) & z"]


def fold(stack):
    """Drops the second copy of the repeat that ends first, until there are none."""
    for end in range(len(stack) + 1):
        for period in range(1, end // 2 + 1):
            if stack[end - 2 * period:end - period] == stack[end - period:end]:
                return fold(stack[:end - period] + stack[end:])
    return stack


def hide(run, hidden):
    """A function that's running keeps its samples, so that its caller can't be blamed for them."""
    return [(tuple(name for name in stack[:-1] if name not in hidden) + stack[-1:], count)
            for stack, count in run]


class Model:
    def __init__(self, before, after, work=None, unchanged=None, hidden=()):
        # The run lengths and the work are those of the profiles as they're written.
        self.totals = tuple(sum(count for _, count in run) for run in (before, after))
        self.unchanged = unchanged
        if unchanged:
            work = tuple(sum(count for stack, count in run if unchanged in stack)
                         for run in (before, after))

        self.hidden = hidden
        before, after = hide(before, hidden), hide(after, hidden)
        self.runs = [[(fold(stack), count) for stack, count in run] for run in (before, after)]
        self.paths = {stack[:depth] for run in self.runs for stack, count in run if count
                      for depth in range(1, len(stack) + 1)}
        # The chains of calls that each run made, including those that folding goes on to drop.
        self.made = [{fold(stack[:depth]) for stack, count in run if count
                      for depth in range(len(stack) + 1)} for run in (before, after)]

        self.stated_work = self.work = work
        self.overall = self.change(self.totals)
        stacks = (self.shares(self.samples(lambda stack: stack == path)) for path in self.paths)
        self.changed_alike = self.overall != 0 and all(was == now for was, now in stacks)
        if self.changed_alike:
            self.work = None

    def samples(self, wanted):
        return tuple(sum(count for stack, count in run if wanted(stack)) for run in self.runs)

    def below(self, path):
        return self.samples(lambda stack: stack[:len(path)] == path)

    def shares(self, counts):
        return [Fraction(count, total) for count, total in zip(counts, self.totals)]

    def parts(self, counts):
        """What the percentages show: a share of each run, or of the time that the work took before."""
        if not self.work:
            return self.shares(counts)
        return [Fraction(counts[0], self.totals[0]),
                counts[1] * Fraction(*self.work) / self.totals[0]]

    def change(self, counts):
        before, after = self.parts(counts)
        return after - before

    def width(self, counts):
        return sum(self.shares(counts)) / 2 * GRAPH_WIDTH

    def fill(self, own, total):
        if self.change(own) == 0:
            return GRAY
        percent = 100 * abs(self.change(own)) / max(self.parts(total))
        return (REDS if self.change(own) > 0 else BLUES)[sum(percent >= at for at in (10, 30, 55))]

    def may_be_noise(self, counts):
        (b, a), totals = counts, self.totals
        if self.work:
            B, A = self.work
            if not self.unchanged:
                return (a * B - b * A) ** 2 <= 9 * (a + b) * A * B
            totals = (b + B, a + A)
        pooled = Fraction(sum(counts), sum(totals))
        variance = pooled * (1 - pooled) * sum(Fraction(1, total) for total in totals)
        return (Fraction(a, totals[1]) - Fraction(b, totals[0])) ** 2 <= 9 * variance

    def remark(self, paths):
        paths = [path[:-1] if path and path[-1] in self.hidden else path for path in paths]
        was_made, is_made = (any(path in made for path in paths) for made in self.made)
        return " (vanished)" if not is_made else " (new)" if not was_made else ""

    def boxes(self, min_width, path=(), x=MARGIN):
        """Yields (row, x, name, remark, own, total) for the box at `path` and all on top of it."""
        own = self.samples(lambda stack: stack == path)
        yield len(path), x, path[-1] if path else "all", self.remark([path]), own, self.below(path)
        tiny = []
        for child in sorted(each for each in self.paths if each[:-1] == path):
            counts = self.below(child)
            if self.width(counts) < min_width:
                tiny.append(child)
            else:
                yield from self.boxes(min_width, child, x)
                x += self.width(counts)
        if tiny:
            merged = tuple(map(sum, zip(*map(self.below, tiny))))
            name = "(1 small call)" if len(tiny) == 1 else f"({len(tiny)} small calls)"
            yield len(path) + 1, x, name, self.remark(tiny), merged, merged

    def culprits(self):
        """Returns a (name, counts, callers) for each, as `vanished` does."""
        own = [(name, self.samples(lambda stack: stack[-1] == name)) for name in sorted(NAMES)]
        grown = [(name, counts, self.grew_most_under(name))
                 for name, counts in own if self.change(counts) > 0]
        return sorted(grown, key=lambda culprit: -self.change(culprit[1]))

    def sums(self, top):
        grown = [self.change(counts) for _, counts, _ in self.culprits()]
        changes = [self.change(self.samples(lambda stack: stack[-1] == name)) for name in NAMES]
        return sum(grown[:top]), sum(grown[top:]), sum(change for change in changes if change < 0)

    def grew_most_under(self, name):
        paths = sorted(path for path in self.paths if path[-1] == name)
        return max(paths, key=lambda path: self.change(self.samples(lambda s: s == path)))[:-1]

    def vanished(self):
        gone = self.paths - self.made[1]
        calls = [(path[-1], self.below(path), path[:-1])
                 for path in sorted(gone) if path[:-1] not in gone and path[-1] not in self.hidden]
        return sorted(calls, key=lambda call: -call[1][0])


def check_label(group, name, rank, width):
    """A label has the rank whenever that fits, and then as much of the name as does."""
    label = "".join(texts(group))
    columns = (width - 5) // CHAR_WIDTH
    mark = f"#{rank}" if rank else ""
    whole = f"{mark} {name}".strip()
    if columns < len(mark) + 3:
        assert label == (mark if columns >= len(mark) else "")
    else:
        assert label == (whole if len(whole) <= columns else whole[:int(columns) - 1] + "…")


def check_boxes(svg, model, min_width, top):
    ranks = {name: rank for rank, (name, *_) in enumerate(model.culprits()[:top], 1)}
    drawn = [(rect_of(group), group) for group in groups(svg, "box")]
    drawn.sort(key=lambda box: (-int(box[0].get("y")), float(box[0].get("x"))))
    expected = sorted(model.boxes(min_width))
    assert len(drawn) == len(expected)
    bottom = int(drawn[0][0].get("y"))
    for (rect, group), (row, x, name, remark, own, total) in zip(drawn, expected):
        assert tooltip(group) == (name, total, own)
        check_hover(group, model, total, own)
        assert int(rect.get("y")) == bottom - row * ROW_HEIGHT
        # Lengths are written to a hundredth of a pixel.
        assert abs(float(rect.get("x")) - x) < 0.0051
        assert abs(float(rect.get("width")) - model.width(total)) < 0.0051
        assert rect.get("fill") == model.fill(own, total)
        check_label(group, name, model.change(own) > 0 and ranks.get(name), model.width(total))
        assert hover_lines(group)[0] == name + remark
        assert ("vanished" in group.get("class")) == (remark == " (vanished)")


def rounded(number):
    """To a whole number, with halves away from zero. It's never given one that's negative."""
    return int(number + Fraction(1, 2))


def check_number(text, unit, share):
    """A share is written to a hundredth of a percent, and is never rounded to nothing."""
    if share == 0:
        assert text == "0%"
    elif share < Fraction(1, 10_000):
        assert text == "<0.01" + unit
    else:
        assert text == "{}.{:02}".format(*divmod(rounded(10_000 * share), 100)) + unit, (text, share)


def check_change(text, change):
    if change == 0:
        assert text == "no change"
    else:
        assert text[0] == ("+" if change > 0 else "-")
        check_number(text[1:], " pts", abs(change))


def check_hover(group, model, *all_counts):
    """Returns the numbers on the last line."""
    for line, counts in zip(hover_lines(group)[1:], all_counts):
        numbers = hover_numbers(line)
        check_change(numbers[0], model.change(counts))
        for number, part in zip(numbers[1:], model.parts(counts)):
            check_number(number, "%", part)
    return numbers


def check_brief(cell, full, share):
    """The picture's list rounds a number from 10,000, and gives it an exponent from 10,000,000."""
    sign, number, unit = re.fullmatch(r"([-+<]*)([\d.]+)(.*)", full).groups()
    percent = 100 * abs(share)
    if rounded(percent) >= 10**7:
        power = next(power for power in range(5, 99) if rounded(percent / 10**power) < 1000)
        number = "{}.{:02}e{}".format(*divmod(rounded(percent / 10**power), 100), power + 2)
    elif rounded(100 * percent) >= 10**6:
        number = rounded(percent)
    assert cell == f"{sign}{number}{unit}", (cell, share)


def chain(callers):
    return " > ".join(["…"] * (len(callers) > 4) + list(callers[-4:])) or "(top level)"


def check_drawn_row(cells, numbers, model, counts, name, callers):
    for cell, number, share in zip(cells, numbers, [model.change(counts), *model.parts(counts)]):
        check_brief(cell, number, share)
    room = 53  # The columns that the callers have. A longer chain keeps its end.
    under = chain(callers)
    assert cells[3:] == [name, under if len(under) <= room else "…" + under[1 - room:]]


def heading(title, size, top):
    return title + (f" ({top} of {size})" if size > top else "")


def check_work(line, model):
    source = f" (samples in {model.unchanged})" if model.unchanged else ""
    start = "Work: {:,} before, {:,} after".format(*model.stated_work) + source
    ending = re.fullmatch(re.escape(start) + r"\. The same work takes (.*) time\.", line)[1]
    if model.overall == 0:
        assert ending == "the same"
    else:
        number, direction = ending.split()
        assert direction == ("more" if model.overall > 0 else "less")
        check_number(number, "%", abs(model.overall))


def check_sums(line, model, top):
    assert sum(model.sums(top)) == model.overall
    sums = re.fullmatch(r"Listed: (.*)\. Other growth: (.*)\. Savings: (.*)\.", line).groups()
    for text, change in zip(sums, model.sums(top)):
        check_change(text, change)


def check_lists(svg, printed, model, top):
    """The picture and the summary have the same lists, and the summary has nothing else."""
    culprits, vanished = model.culprits(), model.vanished()
    own = "time" if model.stated_work else "share"
    headings = ["Everything changed alike, so no function is ranked" if model.changed_alike
                else heading(f"Likely culprits, by growth in their own {own}", len(culprits), top)
                if culprits else f"No function's own {own} grew"]
    if vanished:
        headings.append(heading("Vanished calls", len(vanished), top))
    assert headings == [text.text for text in svg.findall(SVG + "text[@class='heading']")]

    before, after = model.totals
    lengths = f"{before:,} sample{'s' * (before != 1)} before, {after:,} after"
    lines = [[lengths], [""], headings[:1]]
    notes = " ".join(texts(svg))
    assert f"Own {own}: shrank" in notes
    assert ("100% is the time that a unit of work took before." in notes) == bool(model.work)
    assert ("Listed: " in notes) == bool(model.work)
    if model.stated_work:
        line = printed.splitlines()[1]
        check_work(line, model)
        assert f"{lengths}. {line} 100% is " in notes
        lines.insert(1, [line])

    drawn = groups(svg, "culprit")
    assert [tooltip(group) for group in drawn] == [culprit[:2] for culprit in culprits[:top]]
    if drawn:
        lines.append(["#", "change", "before", "after", "function", "grew most under"])
    for rank, (group, (name, counts, callers)) in enumerate(zip(drawn, culprits), 1):
        name += " (may be noise)" * model.may_be_noise(counts)
        mark, *cells = texts(group)
        assert mark == f"#{rank}"
        numbers = check_hover(group, model, counts)
        check_drawn_row(cells, numbers, model, counts, name, callers)
        lines.append([str(rank), *numbers, name, chain(callers)])

    if model.work:
        line = printed.splitlines()[len(lines)]
        check_sums(line, model, top)
        assert line in notes
        lines.append([line])

    drawn = groups(svg, "lost")
    assert [tooltip(group) for group in drawn] == [call[:2] for call in vanished[:top]]
    if vanished:
        lines += [[""], headings[1:]]
    if drawn:
        lines.append(["before", "function", "was under"])
    for group, (name, counts, callers) in zip(drawn, vanished):
        name += " (may be noise)" * model.may_be_noise(counts)
        cells = texts(group)
        check_drawn_row(cells, check_hover(group, model, counts), model, counts, name, callers)
        lines.append([cells[1], name, chain(callers)])

    assert [re.split("  +", line.strip()) for line in printed.splitlines()] == lines


def draw_and_check(before, after, min_width, top=99, work=None, unchanged=None, hidden=()):
    options = ["-o", "graph.svg", "-n", top, "--min-width", min_width]
    if work:
        options += ["--work", "{}:{}".format(*work)]
    if unchanged:
        options += ["--unchanged", unchanged]
    for name in hidden:
        options += ["--hide", name]
    lines = ([f"{';'.join(stack)} {count}" for stack, count in run] for run in (before, after))
    printed = program.run(*lines, *options)
    svg = picture.read("graph.svg")

    model = Model(before, after, work, unchanged, hidden)
    check_boxes(svg, model, min_width, top)
    check_lists(svg, printed, model, top)
    return svg


def round_run(rng):
    """Few stacks and a round total, so that functions tie, and boxes land right on a threshold."""
    stacks = [("a",), ("b",), ("a", "b"), ("a", "a2"), ("b", "a"), ("a2",)]
    return [(stack, 1) for stack in rng.choices(stacks, k=rng.choice([5, 10, 20]))]


def random_run(rng):
    def stack():
        return tuple(rng.choices(NAMES, k=rng.randint(1, 7)))
    lines = [(stack(), rng.choice([0, 1, 2, 7, 30, 101])) for _ in range(rng.randint(0, 14))]
    return [(stack(), 1)] + lines


def recursive_run(rng, cycle):
    """Each stack goes some way around the same cycle of calls, and may then leave it."""
    def stack():
        laps = (cycle * 3)[:rng.randint(1, 3 * len(cycle))]
        return laps + tuple(rng.sample(NAMES, rng.randint(0, 1)))
    return [(stack(), 1)] + [(stack(), rng.choice([0, 1, 30])) for _ in range(rng.randint(0, 3))]


def check_seed(seed):
    rng = random.Random(seed)
    min_width = rng.choice([0, 7, 61, 307])
    before = random_run(rng)
    after = random_run(rng) + rng.sample(before, len(before) // 2)
    draw_and_check(before, after, min_width)
    draw_and_check(before, after, min_width, top=rng.randint(0, 2))
    draw_and_check(round_run(rng), round_run(rng), 116 * rng.randint(0, 4), top=rng.randint(1, 3))

    # The same proportions, in another order and at a size that floats can't hold exactly.
    scale = rng.choice([1, 3, 10**15 + 37])
    longer = [(stack, count * scale) for stack, count in reversed(before)]
    svg = draw_and_check(before, longer, min_width)
    assert {rect_of(group).get("fill") for group in groups(svg, "box")} == {GRAY}
    assert not groups(svg, "culprit") and not groups(svg, "lost")

    # One function gets slower, and nothing else changes.
    slow = before[0][0]
    svg = draw_and_check(before, before + [(slow, 500)], min_width)
    assert {tooltip(group)[0] for group in groups(svg, "culprit")} <= {slow[-1]}

    cycle = tuple(rng.choices(NAMES, k=rng.randint(2, 5)))
    draw_and_check(recursive_run(rng, cycle), recursive_run(rng, cycle), min_width)


def check_seed_with_work(seed):
    rng = random.Random(seed)
    min_width, top = rng.choice([0, 7, 61, 307]), rng.choice([0, 1, 2, 99])
    before = random_run(rng)
    after = random_run(rng) + rng.sample(before, len(before) // 2) + before[:1]
    work = rng.choices([1, 2, 3, 1000, 1200, 10**6, 2**63 - 2, 2**63 - 1], k=2)
    unchanged = rng.choice(before[0][0])
    draw_and_check(before, after, min_width, top, work)
    draw_and_check(before, after, min_width, top, unchanged=unchanged)
    small_work = (rng.randint(1, 4), rng.randint(1, 4))
    draw_and_check(round_run(rng), round_run(rng), 116 * rng.randint(0, 4), top, small_work)

    # The same proportions show no change, whatever the work.
    scale = rng.choice([1, 3, 10**15 + 37])
    longer = [(stack, count * scale) for stack, count in reversed(before)]
    for option in ({"work": work}, {"work": (1, scale)}, {"unchanged": unchanged}):
        svg = draw_and_check(before, longer, min_width, **option)
        assert {rect_of(group).get("fill") for group in groups(svg, "box")} == {GRAY}
        assert not groups(svg, "culprit")

    # One function gets faster or slower, and the others take as long as they did for each unit.
    changed, factor = rng.choice(NAMES), rng.choice([1, 2, 4, 50])
    after = [(stack, count * (factor if stack[-1] == changed else 3)) for stack, count in before]
    svg = draw_and_check(before, after, 0, work=(1, 3))
    red = [group for group in groups(svg, "box") if rect_of(group).get("fill") in REDS]
    blamed = {tooltip(group)[0] for group in red + groups(svg, "culprit")}
    assert blamed <= ({changed} if factor > 3 else set())


def wrapped(rng, run):
    """The same samples, with wrappers below some of their calls."""
    def wrappers():
        return rng.choices(["traced", "retry"], k=rng.choice([0, 0, 1, 2]))
    return [(tuple(each for name in stack for each in [*wrappers(), name]), count)
            for stack, count in run]


def check_seed_with_hiding(seed):
    rng = random.Random(seed)
    min_width, top = rng.choice([0, 7, 61, 307]), rng.choice([0, 1, 2, 99])
    before = random_run(rng)
    after = random_run(rng) + rng.sample(before, len(before) // 2) + before[:1]
    unchanged = rng.choice(before[0][0])
    option = rng.choice([{}, {"work": (2, 3)}, {"unchanged": unchanged}])
    hidden = rng.choices([name for name in NAMES + ["A", "absent"] if name != unchanged], k=2)
    draw_and_check(before, after, min_width, top, hidden=hidden, **option)
    draw_and_check(before, after, min_width, top, hidden=NAMES)

    # Profiles that differ only in passing through hidden wrappers show no change.
    svg = draw_and_check(wrapped(rng, before), wrapped(rng, before * 3), min_width,
                         hidden=["traced", "retry"], **option)
    assert {rect_of(group).get("fill") for group in groups(svg, "box")} == {GRAY}
    assert not groups(svg, "culprit") and not groups(svg, "lost")
    assert all(group.get("class") == "box" for group in groups(svg, "box"))

    # A hidden function gets slower, and none of its callers is blamed.
    slow = before[0][0]
    svg = draw_and_check(before, before + [(slow, 500)], 0, hidden=[slow[-1]])
    red = [group for group in groups(svg, "box") if rect_of(group).get("fill") in REDS]
    assert {tooltip(group)[0] for group in red + groups(svg, "culprit")} <= {slow[-1]}


def run_with_halves(rng):
    """Half of these shares end in half of a hundredth of a percent, or else just miss that."""
    total, scale = rng.choice([800, 4000, 20_000]), rng.choice([1, 10**13])
    cuts = [cut * scale + rng.choice([-1, 0, 0, 1]) for cut in rng.sample(range(1, total), 3)]
    cuts = [0, *sorted(cuts), total * scale]
    return [((rng.choice(NAMES), name), end - start)
            for name, start, end in zip(NAMES, cuts, cuts[1:])]


def check_seed_with_halves(seed):
    rng = random.Random(seed)
    before, after = run_with_halves(rng), run_with_halves(rng)
    draw_and_check(before, after, 0)
    draw_and_check(before, after, 0, top=1, work=(rng.choice([1, 3, 101]), 1))

    # A percentage that's at or near a half in the last digit that the picture's list has room for.
    half = rng.choice([10_000, 54_321, 9_999_999]) * 1000 + 500
    half_of_digit = rng.choice([1005, 1235, 9995]) * 10 ** rng.randint(7, 14)
    samples = rng.choice([9_999_995, half, half_of_digit]) + rng.choice([-400, -1, 0, 1])
    draw_and_check([(("a",), 100_000)], [(("b",), samples)], 0, work=(1, 1))


for seed in range(150):
    try:
        check_seed(seed)
        check_seed_with_work(seed)
        check_seed_with_hiding(seed)
        check_seed_with_halves(seed)
    except Exception:
        print(f"failed with seed {seed}")
        raise
