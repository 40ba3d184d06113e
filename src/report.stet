// Finds what goes in the lists of culprits and vanished calls. Other modules write it out.
import ./comparison { Comparison }
import ./counts { Counts, Work }
import ./culprits {
  Sums, add_up, combined_growth, no_rise_adds_up, outranks, overall_growth, own_samples_rose, rank,
}
import ./measure { Measure }
import ./stacks { Stack }
import ./vanished { vanished_calls }
import ./workload { Workload }

// A line of either list. A culprit has its own samples, and the `callers` under which it grew most.
// A vanished call's `counts` include those of all that it called.
pub data Finding { name: Text, counts: Counts, callers: List<Text>, may_be_noise: Bool }

fn Finding.new(name: Str, counts: Counts, callers: [Text], measure: Measure) -> Finding {
  Finding { name, counts, callers, may_be_noise: measure.may_be_noise(counts) }
}

// The counts include those that were left off the lists. The workload and the measure are the
// Comparison's.
pub type Report {
  pub readonly workload: Workload?,
  pub readonly measure: Measure,
  pub readonly culprits: List<Finding>,
  pub readonly culprit_count: Size,
  pub readonly sums: Sums?,
  pub readonly vanished: List<Finding>,
  pub readonly vanished_count: Size,
}
  claim @culprits.all_distinct(finding => finding.name)

// Whether function `name` is running in `stack`, and grew no more in any other.
spec fn grew_most_in(stack: Stack, name: Text, stacks: [Stack], work: Work) -> Bool {
  stack.frames.last() == name and every other in stacks {
    if other.frames.last() == name { work.growth(other.counts) <= work.growth(stack.counts) }
  }
}

// Keeps the first `top` culprits, and as many vanished calls.
pub fn Report.new(comparison: Comparison, top: Size) -> Report {
  spec ranking = rank(comparison)
  claim result.workload == comparison.workload and result.measure == comparison.measure
  claim result.culprit_count == ranking.size and result.culprits.size == min(top, ranking.size)
  claim every at, finding in result.culprits {
    finding.name == ranking[at].name and finding.counts == ranking[at].own
  }

  // A function that grew is only left off a list that's full of those which outrank it.
  claim every name: Text {
    if own_samples_rose(comparison, name)
        and not result.culprits.any(finding => finding.name == name) {
      result.culprits.size == top
        and every finding in result.culprits { outranks(comparison, finding.name, name) }
    }
  }

  // "Grew most under" names a stack that was sampled, and in which the culprit did grow.
  claim every finding in result.culprits {
    any stack in comparison.stacks {
      stack.frames == finding.callers + [finding.name]
        and stack.rose(comparison.measure.work)
        and grew_most_in(stack, finding.name, comparison.stacks, comparison.measure.work)
    }
  }

  // There are sums unless the measure is shares, and they add up to exactly the overall change.
  claim (result.sums is none) == (comparison.measure.basis is :shares)
  claim if result.sums is some(sums) {
    sums.listed == combined_growth(ranking.first_items(top), comparison.measure.work)
      and sums.other == combined_growth(ranking[result.culprits.size..], comparison.measure.work)
      and sums.listed + sums.other + sums.savings == overall_growth(comparison)
  }

  // The first `top` vanished calls are listed as they were found, and the rest are counted.
  spec calls = vanished_calls(comparison)
  claim result.vanished_count == calls.size and result.vanished.size == min(top, calls.size)
  claim every at, finding in result.vanished {
    finding.name == calls[at].name
      and finding.callers == calls[at].callers
      and finding.counts == Counts { before: calls[at].samples }
  }

  measure = comparison.measure
  ranked = rank(comparison)
  worst = worst_stacks(comparison)
  findings = ranked.first_items(top).map(culprit => {
    frames = comparison.stacks[worst[culprit.name]].frames
    Finding(culprit.name, culprit.own, frames[..frames.size - 1], measure)
  })

  // They keep the ranking's order.
  prove every later in 0..findings.size {
    every earlier in 0..later {
      outranks(comparison, findings[earlier].name, findings[later].name)
    }
  }

  // No function outranks itself, so none is listed twice.
  prove findings.all_distinct(finding => finding.name)

  prove every finding in findings {
    worst.get(finding.name) is some(at)
      and comparison.stacks[at].frames == finding.callers + [finding.name]
  }

  prove every finding in findings { comparison.stacks[worst[finding.name]].rose(measure.work) } by {
    a_culprit_rose_where_it_grew_most(
      comparison,
      finding.name,
      comparison.stacks[worst[finding.name]],
    )
  }

  gone = vanished_calls(comparison)
  vanished = gone.first_items(top).map(call => {
    Finding(call.name, Counts { before: call.samples }, call.callers, measure)
  })

  Report {
    workload: comparison.workload,
    measure,
    culprits: findings,
    culprit_count: ranked.size,
    sums: if measure.basis is :shares { none } else { add_up(comparison, ranked, top) },
    vanished,
    vanished_count: gone.size,
  }
}

// For each function, the position of the stack that grew most among those that it was running in.
fn worst_stacks(comparison: Comparison) -> Map<Text, Int> {
  claim every name, at in result {
    0 <= at < comparison.stacks.size
      and grew_most_in(comparison.stacks[at], name, comparison.stacks, comparison.measure.work)
  }

  stacks = comparison.stacks
  work = comparison.measure.work
  var worst = Map<Text, Int>()
  for at, stack in stacks {
    invariant every name, found in worst {
      0 <= found < at and grew_most_in(stacks[found], name, stacks[..at], work)
    }

    invariant every done in stacks[..at] { worst.has(done.running()) }

    edit worst_at = worst.get_or_insert(stack.running(), at)
    if work.growth(stack.counts) > work.growth(stacks[worst_at].counts) { worst_at = at }
  }

  worst
}

proof fn a_culprit_rose_where_it_grew_most(comparison: Comparison, name: Text, worst: Stack) {
  require own_samples_rose(comparison, name)
  require grew_most_in(worst, name, comparison.stacks, comparison.measure.work)
  claim worst.rose(comparison.measure.work)

  no_rise_adds_up(comparison.stacks, comparison.measure.work, name)
}

// Each listed culprit's place, counting from 1.
pub fn Report.ranks(self) -> Map<Text, Int> {
  claim every at, finding in @culprits { result.get(finding.name) == at + 1 }
  claim every name, place in result { @culprits.get(place - 1)?.name == name }

  var ranks = Map<Text, Int>()
  for at, finding in @culprits { ranks[finding.name] = at + 1 }
  ranks
}
