"""Draws random runs. A run is a list of (stack, count) pairs, and a stack is a tuple of names."""

# With so few names, stacks often share their beginnings and have recursion.
NAMES = ["a", "a2", "b", "f<T>(x, y) & z"]


def random_run(rng):
    def stack():
        return tuple(rng.choices(NAMES, k=rng.randint(1, 7)))
    lines = [(stack(), rng.choice([0, 1, 2, 7, 30, 101])) for _ in range(rng.randint(0, 14))]
    return [(stack(), 1)] + lines


def round_run(rng):
    """Few stacks and a round total, so that functions tie, and boxes land right on a threshold."""
    stacks = [("a",), ("b",), ("a", "b"), ("a", "a2"), ("b", "a"), ("a2",)]
    return [(stack, 1) for stack in rng.choices(stacks, k=rng.choice([5, 10, 20]))]


def recursive_run(rng, cycle):
    """Each stack goes some way around the same cycle of calls, and may then leave it."""
    def stack():
        laps = (cycle * 3)[:rng.randint(1, 3 * len(cycle))]
        return laps + tuple(rng.sample(NAMES, rng.randint(0, 1)))
    return [(stack(), 1)] + [(stack(), rng.choice([0, 1, 30])) for _ in range(rng.randint(0, 3))]


def run_with_halves(rng):
    """Half of these shares end in half of a hundredth of a percent, or else just miss that."""
    total, scale = rng.choice([800, 4000, 20_000]), rng.choice([1, 10**13])
    cuts = [cut * scale + rng.choice([-1, 0, 0, 1]) for cut in rng.sample(range(1, total), 3)]
    cuts = [0, *sorted(cuts), total * scale]
    return [((rng.choice(NAMES), name), end - start)
            for name, start, end in zip(NAMES, cuts, cuts[1:])]


def wrapped(rng, run):
    """The same samples, with wrappers below some of their calls."""
    def wrappers():
        return rng.choices(["traced", "retry"], k=rng.choice([0, 0, 1, 2]))
    return [(tuple(each for name in stack for each in [*wrappers(), name]), count)
            for stack, count in run]


def scaled(run, scale):
    """The same proportions, in another order."""
    return [(stack, count * scale) for stack, count in reversed(run)]
