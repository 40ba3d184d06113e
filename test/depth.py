#!/usr/bin/env python3
"""Checks that the time goes by how many frames a profile has, and not by how deep its stacks are."""
import random
import resource

from support import program

FRAMES, SHALLOW, DEEP = 100_000, 100, 50_000


def all_different(depth):
    return [f"f{at}" for at in range(depth)]


def interpreter(depth):
    rng = random.Random(depth)
    return [f"eval_{rng.randrange(8)}" if at % 2 else "eval" for at in range(depth)]


def nearly_repeating(depth):
    """Three functions that come close to repeating at every length, and never do (Thue's word)."""
    parity = [bin(at).count("1") % 2 for at in range(depth + 1)]
    return ["abc"[parity[at + 1] - parity[at]] for at in range(depth)]


def recursion_on_top(depth):
    return all_different(depth // 2) + ["abcde"[at % 5] for at in range(depth // 2)]


def recursion_all_along(depth):
    return [f"f{at // 10}_{at % 3}" for at in range(depth)]


def one_long_repeat(depth):
    return all_different(depth // 2) * 2


def just_short_of_repeating(depth):
    return (all_different(depth // 2) * 2)[:-1]


def just_short_at_every_length(depth):
    """Like abacaba, where any of several calls would finish a repeat (Zimin's word)."""
    return [f"f{(at & -at).bit_length()}" for at in range(1, 2 ** (depth.bit_length() - 1))]


def with_laps(base, longest):
    """Recursion goes around the top of `base` again and again, so the folded stack keeps rising
    and falling. Each lap's length is drawn, and is at most `longest`."""
    def shape(depth):
        rng, below = random.Random(longest), base(depth // 2)
        stack = list(below)
        while len(stack) < depth:
            stack += below[-rng.randint(1, min(longest, len(below))):]
        return stack[:depth]
    shape.__name__ = f"{base.__name__}, with laps of up to {longest}"
    return shape


def cpu_seconds(shape, depth):
    """Every line has its own boxes, so there's as much to draw at any depth."""
    stack = shape(depth)
    before, after = ([f"main{line};{';'.join(frames)} 1" for line in range(FRAMES // depth)]
                     for frames in (stack[:-1], stack))
    start = sum(resource.getrusage(resource.RUSAGE_CHILDREN)[:2])
    program.run(before, after, "--min-width", 0, keep_output=False)
    return sum(resource.getrusage(resource.RUSAGE_CHILDREN)[:2]) - start


shapes = [all_different, interpreter, nearly_repeating, recursion_on_top, recursion_all_along,
          one_long_repeat]
for base in (all_different, nearly_repeating, just_short_of_repeating, just_short_at_every_length):
    shapes += [with_laps(base, longest) for longest in (1, 3, 20, 1000)]

failed = False
for shape in shapes:
    shallow, deep = cpu_seconds(shape, SHALLOW), cpu_seconds(shape, DEEP)
    print(f"{shape.__name__}: {shallow:.2f} s in shallow stacks, and {deep:.2f} s in deep ones")
    failed |= deep > 5 * shallow
exit(failed)
