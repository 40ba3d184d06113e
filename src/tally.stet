// Adds up the lines of both profiles as they're read, by the stack that each one folds to.
import ./chains { Chains }
import ./comparison { Comparison }
import ./counts { Count, Counts, Side, Totals }
import ./hiding { shorten, shortened }
import ./measure { Basis }
import ./merging { are_counts_of, were_dropped }
import ./parsing { Frames }
import ./recursion { fold, fold_of }
import ./stacks { Stack, after_in, before_in, inside_after, inside_before, sort_stacks }

pub data TooManySamples {}
pub data NoSamples { side: Side }

// The samples that have been read so far, with the `hidden` functions taken out of their stacks.
pub type Tally {
  hidden: Set<Text>,
  by_stack: Map<List<Text>, Counts>,
  total: Counts,
  dropped: Chains,
  given: ProofOnly<List<Stack>>,
}
  claim @total.before == before_in(@given) and @total.after == after_in(@given)
  claim every frames, counts in @by_stack { frames.size > 0 and counts != Counts {} }
  claim every frames: List<Text> {
    are_counts_of(@by_stack.get(frames) else Counts {}, frames, @given, @hidden)
  }
  claim every line in @given {
    line.counts == Counts {} or @by_stack.has(line.folded(@hidden))
  }
  claim were_dropped(@dropped, @given, @hidden)

pub fn Tally.new(take hidden: Set<Text> = Set()) -> Tally {
  claim result.given.size == 0 and identical(result.hidden, old hidden)

  Tally { hidden, by_stack: Map(), total: Counts {}, dropped: Chains(), given: proof_only([]) }
}

spec fn Tally.counts_of(self, frames: List<Text>) -> Counts { @by_stack.get(frames) else Counts {} }

// Adds one line of a profile, as it's given.
pub fn Tally.add(edit self, side: Side, take frames: Frames, count: Count) {
  spec counts_given = if side is :before {
    Counts { before: count }
  } else {
    Counts { after: count }
  }

  claim if succeeds {
    @given == old @given + [Stack { frames: old frames, counts: counts_given }]
  }

  claim identical(@hidden, old @hidden)

  // The samples go to this stack, once it's shortened and folded, in this run, and nowhere else.
  claim if succeeds {
    every run: Side {
      every stack: List<Text> {
        @counts_of(stack).of_run(run)
          == (old self).counts_of(stack).of_run(run)
            + if run == side and stack == fold_of(shortened(old frames, @hidden)) {
              count
            } else {
              0
            }
      }
    }
  }

  claim fails == (count + (old @total).of_run(side) > Int.max_value())

  (so_far, added) = match side {
    :before => (@total.before, Counts { before: count })
    :after => (@total.after, Counts { after: count })
  }

  if count > Int.max_value() - so_far { fail TooManySamples {} }
  @given = proof_only(@given + [Stack { frames, counts: added }])
  if count == 0 { return }

  shown = shorten(frames, @hidden)
  folded = fold(shown)
  if folded.size < shown.size {
    @dropped.add(side, shown)
  } else {
    proof recursion.nothing_was_dropped(shown)
  }

  edit counts = @by_stack.get_or_insert(folded, Counts {})
  counts = counts.plus(added)
  @total = @total.plus(added)
}

// A run with no samples has no proportions, so there's nothing to compare it by.
pub fn Tally.finish(take self, basis: Basis = :shares) -> Comparison {
  require if basis is :unchanged(name) { not @hidden.has(name) }
  claim fails
    == (old @total.before == 0
      or old @total.after == 0
      or (basis is :unchanged(name)
        and (inside_before(old @given, name) == 0 or inside_after(old @given, name) == 0)))
  claim if succeeds {
    result.totals.before == old @total.before and result.totals.after == old @total.after
  }

  claim if succeeds {
    every stack in result.stacks { (old @by_stack).get(stack.frames) == stack.counts }
  }

  claim if succeeds {
    result.given == old @given
      and identical(result.hidden, old @hidden)
      and (result.workload?.basis else :shares) == basis
  }

  if @total.before == 0 { fail NoSamples { side: :before } }
  if @total.after == 0 { fail NoSamples { side: :after } }

  // The frames are most of the program's memory, so they're moved and not copied.
  var stacks = List<Stack>()
  for (frames, counts) in (take @by_stack).into_list() { stacks.push(Stack { frames, counts }) }

  // They were a Map's keys, which is why none comes twice.
  prove stacks.all_distinct(stack => stack.frames)
  sort_stacks(edit stacks)
  totals = Totals { before: @total.before, after: @total.after }
  Comparison(stacks, totals, take @hidden, take @dropped, @given, basis)
}
