// Merges the two profiles into one list of stacks, each with its count in both runs.
import ./counts { Count, Counts, Side, Totals }
import ./folded { Frames }

pub data Stack { frames: Frames, counts: Counts }

// The function that was running, to which these samples belong.
pub fn Stack.running(self) -> Str { @frames[@frames.size - 1] }

pub spec fn Stack.rose(self, totals: Totals) -> Bool {
  totals.share_rose(@counts.before, @counts.after)
}

pub spec fn before_in(stacks: [Stack]) -> Int { stacks.sum(stack => stack.counts.before) }
pub spec fn after_in(stacks: [Stack]) -> Int { stacks.sum(stack => stack.counts.after) }

pub fn total_of(stacks: [Stack]) -> Counts {
  claim result.before == stacks.sum(stack => stack.counts.before)
  claim result.after == stacks.sum(stack => stack.counts.after)

  var total = Counts {}
  for stack in stacks { total = total.plus(stack.counts) }
  total
}

// Each stack appears once, and they're sorted, so those that begin alike are neighbors.
pub spec fn are_in_order(stacks: [Stack]) -> Bool {
  every later in 0..stacks.size {
    every earlier in 0..later { stacks[earlier].frames < stacks[later].frames }
  }
}

pub type Comparison { pub readonly stacks: List<Stack>, pub readonly totals: Totals }
  claim are_in_order(@stacks)
  claim every stack in @stacks { stack.counts != Counts {} }
  claim @totals.before == @stacks.sum(stack => stack.counts.before)
  claim @totals.after == @stacks.sum(stack => stack.counts.after)

pub data TooManySamples {}
pub data NoSamples { side: Side }

// The samples that have been read so far.
pub type Tally { by_stack: Map<List<Text>, Counts>, total: Counts }
  claim @total.before == @by_stack.values().sum(counts => counts.before)
  claim @total.after == @by_stack.values().sum(counts => counts.after)
  claim every frames, counts in @by_stack { frames.size > 0 and counts != Counts {} }

pub fn Tally.new() -> Tally { Tally { by_stack: Map(), total: Counts {} } }

spec fn Tally.samples(self, side: Side, frames: List<Text>) -> Int {
  counts = @by_stack.get(frames) else return 0
  if side is :before { counts.before } else { counts.after }
}

pub fn Tally.add(edit self, side: Side, frames: Frames, count: Count) {
  // The samples go to this stack in this run, and nowhere else.
  claim if succeeds {
    every run: Side {
      every stack: List<Text> {
        @samples(run, stack)
          == (old self).samples(run, stack)
            + if run == side and stack == frames { count } else { 0 }
      }
    }
  }

  claim fails
    == (count + (if side is :before { old @total.before } else { old @total.after })
      > Int.max_value())

  (so_far, added) = match side {
    :before => (@total.before, Counts { before: count })
    :after => (@total.after, Counts { after: count })
  }

  if count > Int.max_value() - so_far { fail TooManySamples {} }
  if count == 0 { return }

  edit counts = @by_stack.get_or_insert(frames, Counts {})
  counts = counts.plus(added)
  @total = @total.plus(added)
}

// A run with no samples has no proportions, so there's nothing to compare it by.
pub fn Tally.finish(take self) -> Comparison {
  claim fails == (old @total.before == 0 or old @total.after == 0)
  claim if succeeds {
    result.totals.before == old @total.before and result.totals.after == old @total.after
  }

  claim if succeeds {
    every stack in result.stacks { (old @by_stack).get(stack.frames) == stack.counts }
  }

  if @total.before == 0 { fail NoSamples { side: :before } }
  if @total.after == 0 { fail NoSamples { side: :after } }

  // The frames are most of the program's memory, so they're moved and not copied.
  var stacks = List<Stack>()
  for (frames, counts) in (take @by_stack).into_list() { stacks.push(Stack { frames, counts }) }
  prove stacks.all_distinct(stack => stack.frames)
  sort_stacks(edit stacks)
  Comparison { stacks, totals: Totals { before: @total.before, after: @total.after } }
}

fn sort_stacks(edit stacks: [Stack]) {
  proved require stacks.all_distinct(stack => stack.frames)
  claim is_permutation(stacks, old stacks)
  claim are_in_order(stacks)

  prove is_strict_weak_order(stacks, (a, b) => a.frames < b.frames)
  stacks.sort_with((a, b) => a.frames < b.frames)
  prove stacks.all_distinct(stack => stack.frames)
  prove stacks.sorted((a, b) => a.frames < b.frames)
}
