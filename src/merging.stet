// What it means for the folded stacks to be merged from the lines of the profiles. Only claims use
// it.
import ./chains { Chains }
import ./counts { Counts, Side }
import ./stacks { Stack, after_in, before_in, folding_to, is_sampled }

// Whether `counts` are the samples of just the lines that fold to `frames`.
pub spec fn are_counts_of(
  counts: Counts,
  frames: [Text],
  lines: [Stack],
  hidden: Set<Text>,
) -> Bool {
  counts.before == before_in(folding_to(lines, hidden, frames))
    and counts.after == after_in(folding_to(lines, hidden, frames))
}

// Whether each stack has the samples of the lines that fold to it, and no line's are left out.
pub spec fn are_merged_from(stacks: [Stack], lines: [Stack], hidden: Set<Text>) -> Bool {
  stacks.all_distinct(stack => stack.frames)
    and (every stack in stacks {
      stack.counts != Counts {} and are_counts_of(stack.counts, stack.frames, lines, hidden)
    })
    and every line in lines {
      line.counts == Counts {} or any stack in stacks { stack.frames == line.folded(hidden) }
    }
}

// Whether `dropped` has each sampled chain that folding took out, and none that wasn't sampled.
pub spec fn were_dropped(dropped: Chains, lines: [Stack], hidden: Set<Text>) -> Bool {
  every side: Side {
    every chain: List<Text> {
      if dropped.has(side, chain) {
        is_sampled(lines, hidden, side, chain)
      } else {
        every line in lines {
          if line.counts.of_run(side) > 0 and line.reaches(hidden, chain) {
            chain.is_prefix_of(line.folded(hidden))
          }
        }
      }
    }
  }
}

// If a test of a stack gives the same answer once it's folded, then the stacks that it picks have
// the same samples as the lines that it picks.
pub proof fn merging_keeps_samples(
  stacks: [Stack],
  lines: [Stack],
  hidden: Set<Text>,
  picks: fn([Text]) -> Bool,
) {
  require are_merged_from(stacks, lines, hidden)
  require every line in lines { picks(line.folded(hidden)) == picks(line.frames) }
  claim stacks.sum(stack => if picks(stack.frames) { stack.counts.before } else { 0 })
    == lines.sum(line => if picks(line.frames) { line.counts.before } else { 0 })
  claim stacks.sum(stack => if picks(stack.frames) { stack.counts.after } else { 0 })
    == lines.sum(line => if picks(line.frames) { line.counts.after } else { 0 })

  stack_by_stack(stacks, lines, hidden, picks, :before)
  stack_by_stack(stacks, lines, hidden, picks, :after)
}

// The induction for that. Any of the stacks have the samples of the lines that fold to them.
proof fn stack_by_stack(
  stacks: [Stack],
  lines: [Stack],
  hidden: Set<Text>,
  picks: fn([Text]) -> Bool,
  side: Side,
) {
  require stacks.all_distinct(stack => stack.frames)
  require every stack in stacks { are_counts_of(stack.counts, stack.frames, lines, hidden) }
  decreases stacks.size
  claim stacks.sum(stack => if picks(stack.frames) { stack.counts.of_run(side) } else { 0 })
    == lines.sum(line => {
      frames = line.folded(hidden)
      is_counted = picks(frames) and stacks.any(stack => stack.frames == frames)
      if is_counted { line.counts.of_run(side) } else { 0 }
    })

  if stacks.size > 0 {
    stack_by_stack(stacks[..stacks.size - 1], lines, hidden, picks, side)
  }
}
