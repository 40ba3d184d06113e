// Merges the two profiles into one list of folded stacks, each with its count in both runs.
import ./chains { Chains }
import ./counts { Count, Counts, Side, Totals, Work }
import ./hiding { shorten, shortened }
import ./measure { Basis, Measure }
import ./parsing { Frames }
import ./recursion { fold, fold_of }
import ./stacks {
  Stack, after_in, are_in_order, are_steady, before_in, folding_to, inside_after, inside_before,
  is_sampled, own_after, own_before, sort_stacks,
}
import ./workload { Workload, all_changed_alike, choose_measure, workload_of }

// Whether `dropped` has each sampled chain that folding took out, and none that wasn't sampled.
spec fn were_dropped(dropped: Chains, lines: [Stack], hidden: Set<Text>) -> Bool {
  every side: Side {
    every chain: List<Text> {
      if dropped.has(side, chain) {
        is_sampled(lines, hidden, side, chain)
      } else {
        every line in lines {
          if line.counts.of_run(side) > 0 and line.reaches(hidden, chain) {
            chain.is_prefix_of(line.folded(hidden))
          }
        }
      }
    }
  }
}

// `given` has the lines of both profiles as they were read, unfolded and unmerged, so that claims
// can start from those. It isn't kept at run time. `stacks` are what's left once the `hidden`
// functions are out of them, and `dropped` has the chains of calls that folding then took out.
//
// The boxes and the lists always go by `measure`. There's a `workload` if the user gave the work.
pub type Comparison {
  pub readonly stacks: List<Stack>,
  pub readonly totals: Totals,
  pub readonly workload: Workload?,
  pub readonly measure: Measure,
  pub readonly hidden: Set<Text>,
  pub readonly dropped: Chains,
  pub readonly given: ProofOnly<List<Stack>>,
}
  claim are_in_order(@stacks)
  claim every stack in @stacks { stack.counts != Counts {} }
  claim @totals.before == @stacks.sum(stack => stack.counts.before)
  claim @totals.after == @stacks.sum(stack => stack.counts.after)
  // No sample is lost or counted twice, and each stack has those of the lines that fold to it.
  claim @totals.before == before_in(@given) and @totals.after == after_in(@given)
  claim every stack in @stacks {
    stack.counts.before == before_in(folding_to(@given, @hidden, stack.frames))
      and stack.counts.after == after_in(folding_to(@given, @hidden, stack.frames))
  }
  // Neither hiding nor folding moves a sample to another function.
  claim every name: Text {
    own_before(@stacks, name) == own_before(@given, name)
      and own_after(@stacks, name) == own_after(@given, name)
  }
  claim every line in @given {
    line.counts == Counts {} or any stack in @stacks { stack.frames == line.folded(@hidden) }
  }
  claim were_dropped(@dropped, @given, @hidden)
  claim if @workload is some(workload) {
    workload.changed_alike == all_changed_alike(@stacks, @totals, workload.work)
      and match workload.basis {
        :shares => false
        :work(work) => workload.work == work
        :unchanged(name) => workload.work.before == inside_before(@given, name)
          and workload.work.after == inside_after(@given, name)
      }
  }
  claim @measure
    == if @workload is some(workload) and not workload.changed_alike {
      Measure { totals: @totals, work: workload.work, basis: workload.basis }
    } else {
      Measure.by_share(@totals)
    }

// The work that the user gave, even if everything changed alike, or else the runs' lengths.
pub spec fn Comparison.stated_work(self) -> Work { @workload?.work else @totals.as_work() }

// Whether there's a workload in which everything changed alike.
pub spec fn Comparison.changed_alike(self) -> Bool { @workload?.changed_alike else false }

pub spec fn Comparison.is_sampled(self, side: Side, chain: [Text]) -> Bool {
  is_sampled(@given, @hidden, side, chain)
}

pub data TooManySamples {}
pub data NoSamples { side: Side }

// The samples that have been read so far, with the `hidden` functions taken out of their stacks.
pub type Tally {
  hidden: Set<Text>,
  by_stack: Map<List<Text>, Counts>,
  total: Counts,
  dropped: Chains,
  given: ProofOnly<List<Stack>>,
}
  claim @total.before == @by_stack.values().sum(counts => counts.before)
  claim @total.after == @by_stack.values().sum(counts => counts.after)
  claim every frames, counts in @by_stack { frames.size > 0 and counts != Counts {} }
  claim @total.before == before_in(@given) and @total.after == after_in(@given)
  claim every frames: List<Text> {
    counts = @by_stack.get(frames) else Counts {}
    counts.before == before_in(folding_to(@given, @hidden, frames))
      and counts.after == after_in(folding_to(@given, @hidden, frames))
  }
  claim every name: Text {
    own_before(@given, name) == @by_stack.entry_list()
        .sum(entry => if entry.key.last() == name { entry.value.before } else { 0 })
      and own_after(@given, name)
        == @by_stack.entry_list()
          .sum(entry => if entry.key.last() == name { entry.value.after } else { 0 })
  }
  claim every name: Text {
    @hidden.has(name)
      or (inside_before(@given, name)
          == @by_stack.entry_list()
            .sum(entry => if entry.key.has(name) { entry.value.before } else { 0 })
        and inside_after(@given, name)
          == @by_stack.entry_list()
            .sum(entry => if entry.key.has(name) { entry.value.after } else { 0 }))
  }
  claim every line in @given {
    line.counts == Counts {} or @by_stack.has(line.folded(@hidden))
  }
  claim were_dropped(@dropped, @given, @hidden)

pub fn Tally.new(take hidden: Set<Text> = Set()) -> Tally {
  claim result.given.size == 0 and identical(result.hidden, old hidden)

  Tally { hidden, by_stack: Map(), total: Counts {}, dropped: Chains(), given: proof_only([]) }
}

spec fn Tally.samples(self, side: Side, frames: List<Text>) -> Int {
  counts = @by_stack.get(frames) else return 0
  if side is :before { counts.before } else { counts.after }
}

// Adds one line of a profile, as it's given.
pub fn Tally.add(edit self, side: Side, take frames: Frames, count: Count) {
  spec counts_given = if side is :before {
    Counts { before: count }
  } else {
    Counts { after: count }
  }

  claim if succeeds {
    @given == old @given + [Stack { frames: old frames, counts: counts_given }]
  }

  claim identical(@hidden, old @hidden)

  // The samples go to this stack, once it's shortened and folded, in this run, and nowhere else.
  claim if succeeds {
    every run: Side {
      every stack: List<Text> {
        @samples(run, stack)
          == (old self).samples(run, stack)
            + if run == side and stack == fold_of(shortened(old frames, @hidden)) {
              count
            } else {
              0
            }
      }
    }
  }

  claim fails
    == (count + (if side is :before { old @total.before } else { old @total.after })
      > Int.max_value())

  (so_far, added) = match side {
    :before => (@total.before, Counts { before: count })
    :after => (@total.after, Counts { after: count })
  }

  if count > Int.max_value() - so_far { fail TooManySamples {} }
  @given = proof_only(@given + [Stack { frames, counts: added }])
  if count == 0 { return }

  shown = shorten(frames, @hidden)
  folded = fold(shown)
  prove every name: Text {
    if not @hidden.has(name) { folded.has(name) == (old frames).has(name) }
  }

  if folded.size < shown.size {
    @dropped.add(side, shown)
  } else {
    proof recursion.nothing_was_dropped(shown)
  }

  edit counts = @by_stack.get_or_insert(folded, Counts {})
  counts = counts.plus(added)
  @total = @total.plus(added)
}

// A run with no samples has no proportions, so there's nothing to compare it by.
pub fn Tally.finish(take self, basis: Basis = :shares) -> Comparison {
  require if basis is :unchanged(name) { not @hidden.has(name) }
  claim fails
    == (old @total.before == 0
      or old @total.after == 0
      or (basis is :unchanged(name)
        and (inside_before(old @given, name) == 0 or inside_after(old @given, name) == 0)))
  claim if succeeds {
    result.totals.before == old @total.before and result.totals.after == old @total.after
  }

  claim if succeeds {
    every stack in result.stacks { (old @by_stack).get(stack.frames) == stack.counts }
  }

  claim if succeeds {
    result.given == old @given
      and identical(result.hidden, old @hidden)
      and (result.workload?.basis else :shares) == basis
  }

  if @total.before == 0 { fail NoSamples { side: :before } }
  if @total.after == 0 { fail NoSamples { side: :after } }

  // The frames are most of the program's memory, so they're moved and not copied.
  spec entries = @by_stack.entry_list()
  spec given = @given
  spec hidden = @hidden
  var stacks = List<Stack>()
  for (frames, counts) in (take @by_stack).into_list() { stacks.push(Stack { frames, counts }) }
  prove every name: Text {
    own_before(stacks, name) == own_before(given, name)
      and own_after(stacks, name) == own_after(given, name)
  } by {
    same_own_samples(stacks, entries, name)
  }

  prove every name: Text {
    hidden.has(name)
      or (inside_before(stacks, name) == inside_before(given, name)
        and inside_after(stacks, name) == inside_after(given, name))
  } by {
    same_samples_inside(stacks, entries, name)
  }

  // They were a Map's keys, which is why none comes twice.
  prove stacks.all_distinct(stack => stack.frames)
  sort_stacks(edit stacks)
  totals = Totals { before: @total.before, after: @total.after }
  workload = workload_of(stacks, totals, basis)
  Comparison {
    stacks,
    totals,
    workload,
    measure: choose_measure(totals, workload),
    hidden: take @hidden,
    dropped: take @dropped,
    given: @given,
  }
}

proof fn same_own_samples(stacks: [Stack], entries: [MapEntry<List<Text>, Counts>], name: Text) {
  require stacks.size == entries.size
  require every at, stack in stacks {
    stack.frames == entries[at].key and stack.counts == entries[at].value
  }

  claim own_before(stacks, name)
    == entries.sum(entry => if entry.key.last() == name { entry.value.before } else { 0 })
  claim own_after(stacks, name)
    == entries.sum(entry => if entry.key.last() == name { entry.value.after } else { 0 })
}

proof fn same_samples_inside(stacks: [Stack], entries: [MapEntry<List<Text>, Counts>], name: Text) {
  require stacks.size == entries.size
  require every at, stack in stacks {
    stack.frames == entries[at].key and stack.counts == entries[at].value
  }

  claim inside_before(stacks, name)
    == entries.sum(entry => if entry.key.has(name) { entry.value.before } else { 0 })
  claim inside_after(stacks, name)
    == entries.sum(entry => if entry.key.has(name) { entry.value.after } else { 0 })
}

// Stacks that kept their shares show no change, whatever work the runs did.
pub proof fn same_shares_are_steady(comparison: Comparison) {
  spec totals = comparison.totals
  spec work = comparison.measure.work
  claim if are_steady(comparison.stacks, totals.as_work()) { are_steady(comparison.stacks, work) }
}
