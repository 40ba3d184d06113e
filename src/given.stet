// SPEC.md's rules speak of the profiles as they're given, where a stack may be on many lines and
// nothing is hidden or folded yet. This states their conditions that way, and carries them through
// hiding and folding. Only claims use it.
import ./comparison { Comparison }
import ./counts { Side, Work }
import ./hiding { shortened }
import ./recursion { passes_through_its_fold }
import ./stacks { Stack, after_in, are_steady, before_in, folding_to, is_sampled, never_rose_in }

spec fn nothing() -> Set<Text> { Set() }

// Whether two lines have the same stack, apart from passing through the `ignored` functions.
spec fn are_alike(line: Stack, other: Stack, ignored: Set<Text>) -> Bool {
  shortened(line.frames, ignored) == shortened(other.frames, ignored)
}

spec fn lines_like(lines: [Stack], other: Stack, ignored: Set<Text>) -> List<Stack> {
  lines.filter(line => are_alike(line, other, ignored))
}

// The change in these lines' samples, in the units of `Work.growth`.
spec fn growth_in(lines: [Stack], work: Work) -> Int {
  after_in(lines) * work.before - before_in(lines) * work.after
}

spec fn has_same_shares(comparison: Comparison, ignored: Set<Text>) -> Bool {
  every line in comparison.given {
    growth_in(lines_like(comparison.given, line, ignored), comparison.totals.as_work()) == 0
  }
}

// Whether each stack is the same share of both profiles, in any of three ways: as it's written,
// apart from passing through hidden functions, or once it's folded too.
pub spec fn has_same_proportions(comparison: Comparison) -> Bool {
  has_same_shares(comparison, nothing())
    or has_same_shares(comparison, comparison.hidden)
    or are_steady(comparison.stacks, comparison.totals.as_work())
}

spec fn never_rose_as_written(comparison: Comparison, name: Text) -> Bool {
  every line in comparison.given {
    if line.frames.last() == name {
      growth_in(lines_like(comparison.given, line, nothing()), comparison.stated_work()) <= 0
    }
  }
}

// Whether no stack that ends in function `name` grew, either as it's written or once it's folded.
// Those in which `name` calls something else may have grown by any amount.
pub spec fn never_rose_itself(comparison: Comparison, name: Text) -> Bool {
  never_rose_as_written(comparison, name)
    or never_rose_in(comparison.stacks, name, comparison.measure.work)
}

// A run made a call just if a folded stack that begins with it has samples, or folding dropped it.
pub proof fn sampled_or_dropped(comparison: Comparison, side: Side, chain: List<Text>) {
  spec hidden = comparison.hidden
  spec is_in_a_stack = any stack in comparison.stacks {
    stack.counts.of_run(side) > 0 and chain.is_prefix_of(stack.frames)
  }

  claim comparison.is_sampled(side, chain) == (is_in_a_stack or comparison.dropped.has(side, chain))

  prove every stack in comparison.stacks {
    if stack.counts.of_run(side) > 0 and chain.is_prefix_of(stack.frames) {
      comparison.is_sampled(side, chain)
    }
  } by {
    if stack.counts.of_run(side) > 0 and chain.is_prefix_of(stack.frames) {
      lines_behind(comparison.given, hidden, side, stack.frames)
      prove every line in comparison.given { line.reaches(hidden, line.folded(hidden)) } by {
        passes_through_its_fold(shortened(line.frames, hidden))
      }

      callers_are_sampled(comparison.given, hidden, side, stack.frames, chain)
    }
  }

  // The other way around, a chain that folding kept is in the stack that its line folds to.
  prove every line in comparison.given {
    if line.counts.of_run(side) > 0 and chain.is_prefix_of(line.folded(hidden)) { is_in_a_stack }
  } by {
    // That stack has the line's samples.
    lines_behind(comparison.given, hidden, side, line.folded(hidden))
  }
}

// A folded stack has samples just if one of the lines that fold to it does.
proof fn lines_behind(lines: [Stack], hidden: Set<Text>, side: Side, frames: [Text]) {
  spec folded = folding_to(lines, hidden, frames)
  claim ((if side is :before { before_in(folded) } else { after_in(folded) }) > 0)
    == any line in lines {
      line.counts.of_run(side) > 0 and line.folded(hidden) == frames
    }
}

pub proof fn callers_are_sampled(
  lines: [Stack],
  hidden: Set<Text>,
  side: Side,
  chain: [Text],
  callers: [Text],
) {
  require callers.is_prefix_of(chain)
  claim if is_sampled(lines, hidden, side, chain) { is_sampled(lines, hidden, side, callers) }

  prove every line in lines {
    if line.reaches(hidden, chain) { line.reaches(hidden, callers) }
  } by {
    if line.reaches(hidden, chain) {
      recursion.passes_through_callers(shortened(line.frames, hidden), chain, callers)
    }
  }
}

pub proof fn folding_invents_no_change(comparison: Comparison) {
  spec lengths = comparison.totals.as_work()
  claim if has_same_proportions(comparison) {
    are_steady(comparison.stacks, lengths)
      and are_steady(comparison.stacks, comparison.measure.work)
  }

  if has_same_shares(comparison, nothing()) or has_same_shares(comparison, comparison.hidden) {
    ignored = if has_same_shares(comparison, nothing()) { nothing() } else { comparison.hidden }
    prove every stack in comparison.stacks { lengths.is_steady(stack.counts) } by {
      lines_add_up(comparison.given, comparison.hidden, ignored, lengths, stack.frames, 1)
      lines_add_up(comparison.given, comparison.hidden, ignored, lengths, stack.frames, -1)
    }
  }
}

pub proof fn folding_invents_no_rise(comparison: Comparison, name: Text) {
  spec work = comparison.measure.work
  claim if never_rose_itself(comparison, name) { never_rose_in(comparison.stacks, name, work) }

  // If everything changed alike, the measure is shares, and none of those rose.
  if never_rose_as_written(comparison, name) and not comparison.changed_alike() {
    prove every stack in comparison.stacks {
      if stack.frames.last() == name { not stack.rose(work) }
    } by {
      lines_add_up(comparison.given, comparison.hidden, nothing(), work, stack.frames, 1)
    }
  }
}

spec fn moved(lines: [Stack], work: Work, direction: Int) -> Bool {
  if direction > 0 { growth_in(lines, work) > 0 } else { growth_in(lines, work) < 0 }
}

// A folded stack can only move in a direction that one of the stacks that fold to it did.
proof fn lines_add_up(
  lines: [Stack],
  hidden: Set<Text>,
  ignored: Set<Text>,
  work: Work,
  frames: [Text],
  direction: Int,
) {
  require ignored.size == 0 or identical(ignored, hidden)
  require every line in lines {
    line.folded(hidden) != frames or not moved(lines_like(lines, line, ignored), work, direction)
  }

  decreases lines.size
  claim not moved(folding_to(lines, hidden, frames), work, direction)

  if lines.size == 0 { return }
  first = lines[0]
  rest = lines_unlike(lines, first, ignored)
  prove every line in rest {
    line.folded(hidden) != frames or not moved(lines_like(rest, line, ignored), work, direction)
  } by {
    prove lines.has(line) and not are_alike(line, first, ignored)
    others_are_kept(lines, ignored, first, line)
  }

  lines_add_up(rest, hidden, ignored, work, frames, direction)
  one_stack_apart(lines, hidden, ignored, first, frames)
}

spec fn lines_unlike(lines: [Stack], other: Stack, ignored: Set<Text>) -> List<Stack> {
  lines.filter(line => not are_alike(line, other, ignored))
}

proof fn others_are_kept(lines: [Stack], ignored: Set<Text>, removed: Stack, other: Stack) {
  require not are_alike(other, removed, ignored)
  claim identical(
    lines_like(lines_unlike(lines, removed, ignored), other, ignored),
    lines_like(lines, other, ignored),
  )
}

proof fn one_stack_apart(
  lines: [Stack],
  hidden: Set<Text>,
  ignored: Set<Text>,
  removed: Stack,
  frames: [Text],
) {
  require ignored.size == 0 or identical(ignored, hidden)

  spec rest = folding_to(lines_unlike(lines, removed, ignored), hidden, frames)
  spec apart = if removed.folded(hidden) == frames {
    lines_like(lines, removed, ignored)
  } else {
    List<Stack>()
  }

  claim before_in(folding_to(lines, hidden, frames)) == before_in(rest) + before_in(apart)
  claim after_in(folding_to(lines, hidden, frames)) == after_in(rest) + after_in(apart)

  // The lines that are like the removed one all fold to the same stack.
  prove every line in lines {
    if are_alike(line, removed, ignored) { line.folded(hidden) == removed.folded(hidden) }
  }

  // So each sum can be split in two, one line at a time.
  sums_split(lines, hidden, ignored, removed, frames, line => line.counts.before)
  sums_split(lines, hidden, ignored, removed, frames, line => line.counts.after)
}

proof fn sums_split(
  lines: [Stack],
  hidden: Set<Text>,
  ignored: Set<Text>,
  removed: Stack,
  frames: [Text],
  count: fn(Stack) -> Int,
) {
  require every line in lines {
    if are_alike(line, removed, ignored) { line.folded(hidden) == removed.folded(hidden) }
  }

  claim folding_to(lines, hidden, frames).sum(count)
    == folding_to(lines_unlike(lines, removed, ignored), hidden, frames).sum(count)
      + if removed.folded(hidden) == frames {
        lines_like(lines, removed, ignored).sum(count)
      } else {
        0
      }

  if lines.size > 0 {
    sums_split(lines[..lines.size - 1], hidden, ignored, removed, frames, count)
  }
}
