// Ranks the functions whose samples per unit of work grew.
//
// A function is judged by its own samples, which are those in which it was the one running, added
// up over all of its callers. Time in what it calls never counts against it.
import ./comparison { Comparison }
import ./counts { Counts, Work }
import ./given { has_same_proportions, never_rose_itself }
import ./stacks { Stack, after_in, before_in, never_rose_in, own_after, own_before }

pub data Culprit { name: Text, own: Counts }

pub spec fn own_samples_rose(comparison: Comparison, name: Str) -> Bool {
  comparison.measure.work.rose(
    own_before(comparison.stacks, name),
    own_after(comparison.stacks, name),
  )
}

// The growth in the function's own samples, in the units of `Work.growth`.
pub spec fn own_growth(comparison: Comparison, name: Str) -> Int {
  own_after(comparison.given, name) * comparison.measure.work.before
    - own_before(comparison.given, name) * comparison.measure.work.after
}

// The largest growth comes first, and ties go by name. So no function can come twice.
pub spec fn outranks(comparison: Comparison, first: Str, second: Str) -> Bool {
  own_growth(comparison, first) > own_growth(comparison, second)
    or (own_growth(comparison, first) == own_growth(comparison, second) and first < second)
}

pub spec fn combined_growth(culprits: [Culprit], work: Work) -> Int {
  culprits.sum(culprit => work.exact_growth(culprit.own))
}

// The changes of just the functions that shrank, added up.
spec fn savings_in(functions: [MapEntry<Text, Counts>], work: Work) -> Int {
  functions.sum(entry => min(work.exact_growth(entry.value), 0))
}

// How much longer the same work takes, in the units of `Work.growth`.
pub spec fn overall_growth(comparison: Comparison) -> Int {
  after_in(comparison.given) * comparison.measure.work.before
    - before_in(comparison.given) * comparison.measure.work.after
}

pub fn rank(comparison: Comparison) -> List<Culprit> {
  // The ranking has just the functions whose own samples rose, with their exact counts, in order.
  claim every name: Text {
    result.any(culprit => culprit.name == name) == own_samples_rose(comparison, name)
  }

  claim every culprit in result {
    culprit.own.before == own_before(comparison.given, culprit.name)
      and culprit.own.after == own_after(comparison.given, culprit.name)
  }

  claim every later in 0..result.size {
    every earlier in 0..later {
      outranks(comparison, result[earlier].name, result[later].name)
    }
  }

  // A caller is never blamed for growth that belongs wholly to what it calls.
  claim every culprit in result { not never_rose_itself(comparison, culprit.name) } by {
    given.folding_invents_no_rise(comparison, culprit.name)
    no_rise_adds_up(comparison.stacks, comparison.measure.work, culprit.name)
  }

  // Profiles with identical proportions show no change.
  claim if has_same_proportions(comparison) { result.size == 0 } by {
    given.folding_invents_no_change(comparison)
    if result.size > 0 {
      no_rise_adds_up(comparison.stacks, comparison.measure.work, result[0].name)
    }
  }

  // Whatever the others did, a function isn't ranked unless it takes longer for the work given.
  claim every culprit in result {
    comparison.stated_work().rose(culprit.own.before, culprit.own.after)
  } by {
    no_rise_adds_up(comparison.stacks, comparison.measure.work, culprit.name)
  }

  // This is only a step toward the rule that the three sums add up, which is on `Report.new`.
  claim combined_growth(result, comparison.measure.work)
      + savings_in(own_samples(comparison.stacks).entry_list(), comparison.measure.work)
    == overall_growth(comparison)

  work = comparison.measure.work
  var culprits = List<Culprit>()
  by_name = own_samples(comparison.stacks)
  proof growth_and_savings_add_up(by_name.entry_list(), work)
  for name, own in by_name {
    invariant culprits.all_distinct(culprit => culprit.name)
    invariant every culprit in culprits {
      not _rest.has(culprit.name)
        and by_name.get(culprit.name) == culprit.own
        and work.growth(culprit.own) > 0
    }

    invariant every done, counts in by_name {
      if not _rest.has(done) and work.growth(counts) > 0 {
        culprits.any(culprit => culprit.name == done)
      }
    }

    invariant combined_growth(culprits, work)
        + _rest.entry_list().sum(entry => max(work.exact_growth(entry.value), 0))
      == by_name.entry_list().sum(entry => max(work.exact_growth(entry.value), 0))

    if work.growth(own) > 0 { culprits.push(Culprit { name, own }) }
  }

  prove every name: Text {
    if own_samples_rose(comparison, name) { culprits.any(culprit => culprit.name == name) }
  } by {
    prove by_name.get(name) is some(own) and work.growth(own) > 0
  }

  prove culprits.all_distinct(culprit => culprit.name)
  culprits.sort_by(culprit => (-work.growth(culprit.own), culprit.name[..]))
  prove culprits.all_distinct(culprit => culprit.name)
  prove every culprit in culprits {
    work.growth(culprit.own) == own_growth(comparison, culprit.name)
  }

  culprits
}

// The overall change in three parts, in the units of `Work.growth`.
pub data Sums { listed: i128, other: i128, savings: i128 }

// `ranking` has all of the culprits, of which the first `top` are listed.
pub fn add_up(comparison: Comparison, ranking: [Culprit], top: Size) -> Sums {
  claim result.listed == combined_growth(ranking.first_items(top), comparison.measure.work)
  claim result.other == combined_growth(ranking[min(top, ranking.size)..], comparison.measure.work)
  claim result.savings
    == savings_in(own_samples(comparison.stacks).entry_list(), comparison.measure.work)
  claim result.listed + result.other == combined_growth(ranking, comparison.measure.work)

  work = comparison.measure.work
  listed = ranking.first_items(top)
  var savings: i128 = 0
  by_name = own_samples(comparison.stacks)
  for _, own in by_name {
    invariant savings + savings_in(_rest.entry_list(), work)
      == savings_in(by_name.entry_list(), work)

    savings += min(work.growth(own), 0)
  }

  Sums { listed: growth_of(listed, work), other: growth_of(ranking[listed.size..], work), savings }
}

fn growth_of(culprits: [Culprit], work: Work) -> i128 {
  claim result == combined_growth(culprits, work)

  var total: i128 = 0
  for culprit in culprits { total += work.growth(culprit.own) }
  total
}

fn own_samples(stacks: [Stack]) -> Map<Text, Counts> {
  claim every name: Text {
    own = result.get(name) else Counts {}
    own.before == own_before(stacks, name) and own.after == own_after(stacks, name)
  }

  claim result.entry_list().sum(entry => entry.value.before) == before_in(stacks)
  claim result.entry_list().sum(entry => entry.value.after) == after_in(stacks)

  var by_name = Map<Text, Counts>()
  for done, stack in stacks {
    invariant by_name.entry_list().sum(entry => entry.value.before) == before_in(stacks[..done])
    invariant by_name.entry_list().sum(entry => entry.value.after) == after_in(stacks[..done])
    invariant every name: Text {
      own = by_name.get(name) else Counts {}
      own.before == own_before(stacks[..done], name)
        and own.after == own_after(stacks[..done], name)
    }

    edit own = by_name.get_or_insert(stack.running(), Counts {})
    own = own.plus(stack.counts)
  }

  by_name
}

// A function's own samples can't rise unless those of one of its stacks do.
pub proof fn no_rise_adds_up(stacks: [Stack], work: Work, name: Text) {
  claim if never_rose_in(stacks, name, work) {
    not work.rose(own_before(stacks, name), own_after(stacks, name))
  }

  if stacks.size > 0 { no_rise_adds_up(stacks[..stacks.size - 1], work, name) }
}

proof fn growth_and_savings_add_up(entries: [MapEntry<Text, Counts>], work: Work) {
  claim entries.sum(entry => max(work.exact_growth(entry.value), 0))
      + entries.sum(entry => min(work.exact_growth(entry.value), 0))
    == entries.sum(entry => entry.value.after) * work.before
      - entries.sum(entry => entry.value.before) * work.after

  if entries.size > 0 { growth_and_savings_add_up(entries[..entries.size - 1], work) }
}
