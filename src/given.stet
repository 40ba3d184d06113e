// SPEC.md's rules speak of the profiles as they're given, where a stack may be on many lines and
// recursion isn't folded yet. This states their conditions that way, and carries them through
// folding. Only claims use it.
import ./counts { Side, Work }
import ./profiles { Comparison, Stack, after_in, are_steady, before_in, folding_to, is_sampled }
import ./recursion { fold_of, passes_through }

spec fn lines_with(lines: [Stack], frames: [Text]) -> List<Stack> {
  lines.filter(line => line.frames == frames)
}

// The change in these lines' samples, in the units of `Work.growth`.
spec fn growth_in(lines: [Stack], work: Work) -> Int {
  after_in(lines) * work.before - before_in(lines) * work.after
}

// Whether each stack, as it's written, is the same share of both profiles.
pub spec fn has_same_proportions(comparison: Comparison) -> Bool {
  every line in comparison.given {
    growth_in(lines_with(comparison.given, line.frames), comparison.totals.as_work()) == 0
  }
}

// Whether no stack that ends in function `name`, as it's written, grew per unit of work. Those
// in which `name` calls something else may have grown by any amount.
pub spec fn never_rose_itself(comparison: Comparison, name: Text) -> Bool {
  every line in comparison.given {
    if line.frames.last() == name {
      growth_in(lines_with(comparison.given, line.frames), comparison.requested.work) <= 0
    }
  }
}

// A run made a call just if a folded stack that begins with it has samples, or folding dropped it.
pub proof fn sampled_or_dropped(comparison: Comparison, side: Side, chain: List<Text>) {
  spec is_in_a_stack = any stack in comparison.stacks {
    stack.counts.of_run(side) > 0 and chain.is_prefix_of(stack.frames)
  }

  claim is_sampled(comparison.given, side, chain)
    == (is_in_a_stack or comparison.dropped.has(side, chain))

  prove every stack in comparison.stacks {
    if stack.counts.of_run(side) > 0 and chain.is_prefix_of(stack.frames) {
      is_sampled(comparison.given, side, chain)
    }
  } by {
    if stack.counts.of_run(side) > 0 and chain.is_prefix_of(stack.frames) {
      lines_behind(comparison.given, side, stack.frames)
      prove every line in comparison.given {
        passes_through(line.frames, fold_of(line.frames))
      } by {
        prove line.frames[..line.frames.size] == line.frames
      }

      prove is_sampled(comparison.given, side, stack.frames)
      callers_are_sampled(comparison.given, side, stack.frames, chain)
    }
  }

  // The other way around, a chain that folding kept is in the stack that its line folds to.
  prove every line in comparison.given {
    if line.counts.of_run(side) > 0 and chain.is_prefix_of(fold_of(line.frames)) { is_in_a_stack }
  } by {
    lines_behind(comparison.given, side, fold_of(line.frames))
  }
}

// A folded stack has samples just if one of the lines that fold to it does.
proof fn lines_behind(lines: [Stack], side: Side, frames: [Text]) {
  spec folded = folding_to(lines, frames)
  claim ((if side is :before { before_in(folded) } else { after_in(folded) }) > 0)
    == any line in lines {
      line.counts.of_run(side) > 0 and fold_of(line.frames) == frames
    }
}

pub proof fn callers_are_sampled(lines: [Stack], side: Side, chain: [Text], callers: [Text]) {
  require callers.is_prefix_of(chain)
  claim if is_sampled(lines, side, chain) { is_sampled(lines, side, callers) }

  prove every line in lines {
    if passes_through(line.frames, chain) { passes_through(line.frames, callers) }
  } by {
    if passes_through(line.frames, chain) {
      recursion.passes_through_callers(line.frames, chain, callers)
    }
  }
}

pub proof fn folding_invents_no_change(comparison: Comparison) {
  spec lengths = comparison.totals.as_work()
  claim if has_same_proportions(comparison) {
    are_steady(comparison.stacks, lengths)
      and are_steady(comparison.stacks, comparison.measure.work)
  }

  if has_same_proportions(comparison) {
    prove every stack in comparison.stacks { lengths.is_steady(stack.counts) } by {
      lines_add_up(comparison.given, lengths, stack.frames, 1)
      lines_add_up(comparison.given, lengths, stack.frames, -1)
    }
  }
}

pub proof fn folding_invents_no_rise(comparison: Comparison, name: Text) {
  spec work = comparison.measure.work
  claim if never_rose_itself(comparison, name) {
    every stack in comparison.stacks { stack.frames.last() != name or not stack.rose(work) }
  }

  // If the measure isn't the one that was requested, everything changed alike and nothing rose.
  if never_rose_itself(comparison, name) and comparison.measure == comparison.requested {
    prove every stack in comparison.stacks {
      if stack.frames.last() == name { not stack.rose(work) }
    } by {
      lines_add_up(comparison.given, work, stack.frames, 1)
    }
  }
}

spec fn moved(lines: [Stack], work: Work, direction: Int) -> Bool {
  if direction > 0 { growth_in(lines, work) > 0 } else { growth_in(lines, work) < 0 }
}

// A folded stack can only move in a direction that one of the stacks that fold to it did.
proof fn lines_add_up(lines: [Stack], work: Work, frames: [Text], direction: Int) {
  require every line in lines {
    fold_of(line.frames) != frames or not moved(lines_with(lines, line.frames), work, direction)
  }

  decreases lines.size
  claim not moved(folding_to(lines, frames), work, direction)

  if lines.size == 0 { return }
  first = lines[0].frames
  rest = without_stack(lines, first)
  prove every line in rest {
    fold_of(line.frames) != frames or not moved(lines_with(rest, line.frames), work, direction)
  } by {
    prove lines.has(line) and line.frames != first
    others_are_kept(lines, first, line.frames)
  }

  lines_add_up(rest, work, frames, direction)
  one_stack_apart(lines, first, frames)
}

spec fn without_stack(lines: [Stack], frames: [Text]) -> List<Stack> {
  lines.filter(line => line.frames != frames)
}

proof fn others_are_kept(lines: [Stack], removed: [Text], other: [Text]) {
  require removed != other
  claim identical(lines_with(without_stack(lines, removed), other), lines_with(lines, other))
}

proof fn one_stack_apart(lines: [Stack], removed: [Text], frames: [Text]) {
  spec rest = folding_to(without_stack(lines, removed), frames)
  spec apart = if fold_of(removed) == frames { lines_with(lines, removed) } else { List<Stack>() }
  claim before_in(folding_to(lines, frames)) == before_in(rest) + before_in(apart)
  claim after_in(folding_to(lines, frames)) == after_in(rest) + after_in(apart)
}
