"""A slow model of the program, in exact fractions. A run is a list of (stack, count) pairs."""
from fractions import Fraction

from .picture import BLUES, GRAPH_WIDTH, GRAY, MARGIN, REDS


def fold(stack):
    """Drops the second copy of the repeat that ends first, until there are none."""
    for end in range(len(stack) + 1):
        for period in range(1, end // 2 + 1):
            if stack[end - 2 * period:end - period] == stack[end - period:end]:
                return fold(stack[:end - period] + stack[end:])
    return stack


def hide(run, hidden):
    """A function that's running keeps its samples, so that its caller can't be blamed for them."""
    return [(tuple(name for name in stack[:-1] if name not in hidden) + stack[-1:], count)
            for stack, count in run]


class Model:
    def __init__(self, before, after, work=None, unchanged=None, hidden=()):
        # The run lengths and the work are those of the profiles as they're written.
        self.totals = tuple(sum(count for _, count in run) for run in (before, after))
        self.unchanged = unchanged
        if unchanged:
            work = tuple(sum(count for stack, count in run if unchanged in stack)
                         for run in (before, after))

        self.hidden = hidden
        before, after = hide(before, hidden), hide(after, hidden)
        self.runs = [[(fold(stack), count) for stack, count in run] for run in (before, after)]
        self.paths = {stack[:depth] for run in self.runs for stack, count in run if count
                      for depth in range(1, len(stack) + 1)}
        self.names = sorted({path[-1] for path in self.paths})
        # The chains of calls that each run made, including those that folding goes on to drop.
        self.made = [{fold(stack[:depth]) for stack, count in run if count
                      for depth in range(len(stack) + 1)} for run in (before, after)]

        self.stated_work = self.work = work
        self.overall = self.change(self.totals)
        stacks = (self.shares(self.samples(lambda stack: stack == path)) for path in self.paths)
        self.changed_alike = self.overall != 0 and all(was == now for was, now in stacks)
        if self.changed_alike:
            self.work = None

    def samples(self, wanted):
        return tuple(sum(count for stack, count in run if wanted(stack)) for run in self.runs)

    def own(self, name):
        return self.samples(lambda stack: stack[-1] == name)

    def below(self, path):
        return self.samples(lambda stack: stack[:len(path)] == path)

    def shares(self, counts):
        return [Fraction(count, total) for count, total in zip(counts, self.totals)]

    def parts(self, counts):
        """What the percentages show: a share of each run, or of the time that the work took before."""
        if not self.work:
            return self.shares(counts)
        return [Fraction(counts[0], self.totals[0]),
                counts[1] * Fraction(*self.work) / self.totals[0]]

    def change(self, counts):
        before, after = self.parts(counts)
        return after - before

    def width(self, counts):
        return sum(self.shares(counts)) / 2 * GRAPH_WIDTH

    def fill(self, own, total):
        if self.change(own) == 0:
            return GRAY
        percent = 100 * abs(self.change(own)) / max(self.parts(total))
        return (REDS if self.change(own) > 0 else BLUES)[sum(percent >= at for at in (10, 30, 55))]

    def may_be_noise(self, counts):
        (b, a), totals = counts, self.totals
        if self.work:
            B, A = self.work
            if not self.unchanged:
                return (a * B - b * A) ** 2 <= 9 * (a + b) * A * B
            totals = (b + B, a + A)
        pooled = Fraction(sum(counts), sum(totals))
        variance = pooled * (1 - pooled) * sum(Fraction(1, total) for total in totals)
        return (Fraction(a, totals[1]) - Fraction(b, totals[0])) ** 2 <= 9 * variance

    def remark(self, paths):
        paths = [path[:-1] if path and path[-1] in self.hidden else path for path in paths]
        was_made, is_made = (any(path in made for path in paths) for made in self.made)
        return " (vanished)" if not is_made else " (new)" if not was_made else ""

    def boxes(self, min_width, path=(), x=MARGIN):
        """Yields (row, x, name, remark, own, total) for the box at `path` and all on top of it."""
        own = self.samples(lambda stack: stack == path)
        yield len(path), x, path[-1] if path else "all", self.remark([path]), own, self.below(path)
        tiny = []
        for child in sorted(each for each in self.paths if each[:-1] == path):
            counts = self.below(child)
            if self.width(counts) < min_width:
                tiny.append(child)
            else:
                yield from self.boxes(min_width, child, x)
                x += self.width(counts)
        if tiny:
            merged = tuple(map(sum, zip(*map(self.below, tiny))))
            name = "(1 small call)" if len(tiny) == 1 else f"({len(tiny)} small calls)"
            yield len(path) + 1, x, name, self.remark(tiny), merged, merged

    def culprits(self):
        """Returns a (name, counts, callers) for each, as `vanished` does."""
        grown = [(name, self.own(name), self.grew_most_under(name))
                 for name in self.names if self.change(self.own(name)) > 0]
        return sorted(grown, key=lambda culprit: -self.change(culprit[1]))

    def sums(self, top):
        grown = [self.change(counts) for _, counts, _ in self.culprits()]
        changes = [self.change(self.own(name)) for name in self.names]
        return sum(grown[:top]), sum(grown[top:]), sum(change for change in changes if change < 0)

    def grew_most_under(self, name):
        paths = sorted(path for path in self.paths if path[-1] == name)
        return max(paths, key=lambda path: self.change(self.samples(lambda s: s == path)))[:-1]

    def vanished(self):
        gone = self.paths - self.made[1]
        calls = [(path[-1], self.below(path), path[:-1])
                 for path in sorted(gone) if path[:-1] not in gone and path[-1] not in self.hidden]
        return sorted(calls, key=lambda call: -call[1][0])
