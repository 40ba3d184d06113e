"""Compares the picture and the printed lists with what the model expects."""
import re
from fractions import Fraction

from .picture import (CHAR_WIDTH, ROW_HEIGHT, SVG, groups, hover_lines, hover_numbers, rect_of, texts,
                      tooltip)


def check_label(group, name, rank, width):
    """A label has the rank whenever that fits, and then as much of the name as does."""
    label = "".join(texts(group))
    columns = (width - 5) // CHAR_WIDTH
    mark = f"#{rank}" if rank else ""
    whole = f"{mark} {name}".strip()
    if columns < len(mark) + 3:
        assert label == (mark if columns >= len(mark) else "")
    else:
        assert label == (whole if len(whole) <= columns else whole[:int(columns) - 1] + "…")


def check_boxes(svg, model, min_width, top):
    ranks = {name: rank for rank, (name, *_) in enumerate(model.culprits()[:top], 1)}
    drawn = [(rect_of(group), group) for group in groups(svg, "box")]
    drawn.sort(key=lambda box: (-int(box[0].get("y")), float(box[0].get("x"))))
    expected = sorted(model.boxes(min_width))
    assert len(drawn) == len(expected)
    bottom = int(drawn[0][0].get("y"))
    for (rect, group), (row, x, name, remark, own, total) in zip(drawn, expected):
        assert tooltip(group) == (name, total, own)
        check_hover(group, model, total, own)
        assert int(rect.get("y")) == bottom - row * ROW_HEIGHT
        # Lengths are written to a hundredth of a pixel.
        assert abs(float(rect.get("x")) - x) < 0.0051
        assert abs(float(rect.get("width")) - model.width(total)) < 0.0051
        assert rect.get("fill") == model.fill(own, total)
        check_label(group, name, model.change(own) > 0 and ranks.get(name), model.width(total))
        assert hover_lines(group)[0] == name + remark
        assert ("vanished" in group.get("class")) == (remark == " (vanished)")


def rounded(number):
    """To a whole number, with halves away from zero. It's never given one that's negative."""
    return int(number + Fraction(1, 2))


def check_number(text, unit, share):
    """A share is written to a hundredth of a percent, and is never rounded to nothing."""
    if share == 0:
        assert text == "0%"
    elif share < Fraction(1, 10_000):
        assert text == "<0.01" + unit
    else:
        assert text == "{}.{:02}".format(*divmod(rounded(10_000 * share), 100)) + unit, (text, share)


def check_change(text, change):
    if change == 0:
        assert text == "no change"
    else:
        assert text[0] == ("+" if change > 0 else "-")
        check_number(text[1:], " pts", abs(change))


def check_hover(group, model, *all_counts):
    """Returns the numbers on the last line."""
    for line, counts in zip(hover_lines(group)[1:], all_counts):
        numbers = hover_numbers(line)
        check_change(numbers[0], model.change(counts))
        for number, part in zip(numbers[1:], model.parts(counts)):
            check_number(number, "%", part)
    return numbers


def check_brief(cell, full, share):
    """The picture's list rounds a number from 10,000, and gives it an exponent from 10,000,000."""
    sign, number, unit = re.fullmatch(r"([-+<]*)([\d.]+)(.*)", full).groups()
    percent = 100 * abs(share)
    if rounded(percent) >= 10**7:
        power = next(power for power in range(5, 99) if rounded(percent / 10**power) < 1000)
        number = "{}.{:02}e{}".format(*divmod(rounded(percent / 10**power), 100), power + 2)
    elif rounded(100 * percent) >= 10**6:
        number = rounded(percent)
    assert cell == f"{sign}{number}{unit}", (cell, share)


def chain(callers):
    return " > ".join(["…"] * (len(callers) > 4) + list(callers[-4:])) or "(top level)"


def check_drawn_row(cells, numbers, model, counts, name, callers):
    for cell, number, share in zip(cells, numbers, [model.change(counts), *model.parts(counts)]):
        check_brief(cell, number, share)
    room = 53  # The columns that the callers have. A longer chain keeps its end.
    under = chain(callers)
    assert cells[3:] == [name, under if len(under) <= room else "…" + under[1 - room:]]


def heading(title, size, top):
    return title + (f" ({top} of {size})" if size > top else "")


def check_work(line, model):
    source = f" (samples in {model.unchanged})" if model.unchanged else ""
    start = "Work: {:,} before, {:,} after".format(*model.stated_work) + source
    ending = re.fullmatch(re.escape(start) + r"\. The same work takes (.*) time\.", line)[1]
    if model.overall == 0:
        assert ending == "the same"
    else:
        number, direction = ending.split()
        assert direction == ("more" if model.overall > 0 else "less")
        check_number(number, "%", abs(model.overall))


def check_sums(line, model, top):
    assert sum(model.sums(top)) == model.overall
    sums = re.fullmatch(r"Listed: (.*)\. Other growth: (.*)\. Savings: (.*)\.", line).groups()
    for text, change in zip(sums, model.sums(top)):
        check_change(text, change)


def check_lists(svg, printed, model, top):
    """The picture and the summary have the same lists, and the summary has nothing else."""
    culprits, vanished = model.culprits(), model.vanished()
    own = "time" if model.stated_work else "share"
    headings = ["Everything changed alike, so no function is ranked" if model.changed_alike
                else heading(f"Likely culprits, by growth in their own {own}", len(culprits), top)
                if culprits else f"No function's own {own} grew"]
    if vanished:
        headings.append(heading("Vanished calls", len(vanished), top))
    assert headings == [text.text for text in svg.findall(SVG + "text[@class='heading']")]

    before, after = model.totals
    lengths = f"{before:,} sample{'s' * (before != 1)} before, {after:,} after"
    lines = [[lengths], [""], headings[:1]]
    notes = " ".join(texts(svg))
    assert f"Own {own}: shrank" in notes
    assert ("100% is the time that a unit of work took before." in notes) == bool(model.work)
    assert ("Listed: " in notes) == bool(model.work)
    if model.stated_work:
        line = printed.splitlines()[1]
        check_work(line, model)
        assert f"{lengths}. {line} 100% is " in notes
        lines.insert(1, [line])

    drawn = groups(svg, "culprit")
    assert [tooltip(group) for group in drawn] == [culprit[:2] for culprit in culprits[:top]]
    if drawn:
        lines.append(["#", "change", "before", "after", "function", "grew most under"])
    for rank, (group, (name, counts, callers)) in enumerate(zip(drawn, culprits), 1):
        name += " (may be noise)" * model.may_be_noise(counts)
        mark, *cells = texts(group)
        assert mark == f"#{rank}"
        numbers = check_hover(group, model, counts)
        check_drawn_row(cells, numbers, model, counts, name, callers)
        lines.append([str(rank), *numbers, name, chain(callers)])

    if model.work:
        line = printed.splitlines()[len(lines)]
        check_sums(line, model, top)
        assert line in notes
        lines.append([line])

    drawn = groups(svg, "lost")
    assert [tooltip(group) for group in drawn] == [call[:2] for call in vanished[:top]]
    if vanished:
        lines += [[""], headings[1:]]
    if drawn:
        lines.append(["before", "function", "was under"])
    for group, (name, counts, callers) in zip(drawn, vanished):
        name += " (may be noise)" * model.may_be_noise(counts)
        cells = texts(group)
        check_drawn_row(cells, check_hover(group, model, counts), model, counts, name, callers)
        lines.append([cells[1], name, chain(callers)])

    assert [re.split("  +", line.strip()) for line in printed.splitlines()] == lines
