// What a comparison found, as it's told to the user.
import unicode
import ./comparison { Comparison }
import ./counts { Counts, Work }
import ./culprits { Culprit, Sums, outranks, own_samples_rose }
import ./measure { Measure }
import ./stacks { Stack }
import ./vanished { VanishedCall, vanished_calls }
import ./wording
import ./workload { Workload }

// `callers` leads to the place where the culprit grew most.
pub data Finding { culprit: Culprit, callers: List<Text>, may_be_noise: Bool }

// The counts include those that were left off the lists. The workload and the measure are the
// Comparison's.
pub type Report {
  pub readonly workload: Workload?,
  pub readonly measure: Measure,
  pub readonly findings: List<Finding>,
  pub readonly culprit_count: Size,
  pub readonly sums: Sums?,
  pub readonly vanished: List<VanishedCall>,
  pub readonly vanished_count: Size,
}
  claim @findings.all_distinct(finding => finding.culprit.name)

// Whether function `name` is running in `stack`, and grew no more in any other.
spec fn grew_most_in(stack: Stack, name: Text, stacks: [Stack], work: Work) -> Bool {
  stack.frames.last() == name and every other in stacks {
    if other.frames.last() == name { work.growth(other.counts) <= work.growth(stack.counts) }
  }
}

// Keeps the first `top` culprits, and as many vanished calls.
pub fn Report.new(comparison: Comparison, top: Size) -> Report {
  spec ranking = culprits.rank(comparison)
  claim result.workload == comparison.workload and result.measure == comparison.measure
  claim result.culprit_count == ranking.size and result.findings.size == min(top, ranking.size)
  claim every at, finding in result.findings { finding.culprit == ranking[at] }

  // A function that grew is only left off a list that's full of those which outrank it.
  claim every name: Text {
    if own_samples_rose(comparison, name)
        and not result.findings.any(finding => finding.culprit.name == name) {
      result.findings.size == top
        and every finding in result.findings { outranks(comparison, finding.culprit.name, name) }
    }
  }

  // "Grew most under" names a stack that was sampled, and in which the culprit did grow.
  claim every finding in result.findings {
    any stack in comparison.stacks {
      stack.frames == finding.callers + [finding.culprit.name]
        and stack.rose(comparison.measure.work)
        and grew_most_in(stack, finding.culprit.name, comparison.stacks, comparison.measure.work)
    }
  }

  // There are sums unless the measure is shares, and they add up to exactly the overall change.
  claim (result.sums is none) == (comparison.measure.basis is :shares)
  claim if result.sums is some(sums) {
    sums.listed == culprits.combined_growth(ranking.first_items(top), comparison.measure.work)
      and sums.other
        == culprits.combined_growth(ranking[result.findings.size..], comparison.measure.work)
      and sums.listed + sums.other + sums.savings == culprits.overall_growth(comparison)
  }

  claim result.vanished == vanished_calls(comparison).first_items(top)
  claim result.vanished_count == vanished_calls(comparison).size

  measure = comparison.measure
  ranked = culprits.rank(comparison)
  worst = worst_stacks(comparison)
  findings = ranked.first_items(top).map(culprit => {
    frames = comparison.stacks[worst[culprit.name]].frames
    Finding {
      culprit,
      callers: frames[..frames.size - 1],
      may_be_noise: measure.may_be_noise(culprit.own),
    }
  })

  prove every finding in findings {
    worst.get(finding.culprit.name) is some(at)
      and comparison.stacks[at].frames == finding.callers + [finding.culprit.name]
  }

  prove every finding in findings {
    comparison.stacks[worst[finding.culprit.name]].rose(measure.work)
  } by {
    prove own_samples_rose(comparison, finding.culprit.name)
    a_culprit_rose_where_it_grew_most(
      comparison,
      finding.culprit.name,
      comparison.stacks[worst[finding.culprit.name]],
    )
  }

  gone = vanished_calls(comparison)
  Report {
    workload: comparison.workload,
    measure,
    findings,
    culprit_count: ranked.size,
    sums: if measure.basis is :shares { none } else { culprits.add_up(comparison, ranked, top) },
    vanished: gone.first_items(top),
    vanished_count: gone.size,
  }
}

// For each function, the position of the stack that grew most among those that it was running in.
fn worst_stacks(comparison: Comparison) -> Map<Text, Int> {
  claim every name, at in result {
    0 <= at < comparison.stacks.size
      and grew_most_in(comparison.stacks[at], name, comparison.stacks, comparison.measure.work)
  }

  stacks = comparison.stacks
  work = comparison.measure.work
  var worst = Map<Text, Int>()
  for at, stack in stacks {
    invariant every name, found in worst {
      0 <= found < at and grew_most_in(stacks[found], name, stacks[..at], work)
    }

    invariant every done in stacks[..at] { worst.has(done.running()) }

    edit worst_at = worst.get_or_insert(stack.running(), at)
    if work.growth(stack.counts) > work.growth(stacks[worst_at].counts) { worst_at = at }
  }

  worst
}

proof fn a_culprit_rose_where_it_grew_most(comparison: Comparison, name: Text, worst: Stack) {
  require own_samples_rose(comparison, name)
  require grew_most_in(worst, name, comparison.stacks, comparison.measure.work)
  claim worst.rose(comparison.measure.work)

  culprits.no_rise_adds_up(comparison.stacks, comparison.measure.work, name)
}

// Each listed culprit's place, counting from 1.
pub fn Report.ranks(self) -> Map<Text, Int> {
  claim every at, finding in @findings { result.get(finding.culprit.name) == at + 1 }
  claim every name, place in result { @findings.get(place - 1)?.culprit.name == name }

  var ranks = Map<Text, Int>()
  for at, finding in @findings { ranks[finding.culprit.name] = at + 1 }
  ranks
}

pub fn Report.culprits_heading(self) -> Text {
  if @workload is some(workload) and workload.changed_alike {
    return "Everything changed alike, so no function is ranked"
  }

  quantity = wording.quantity(@workload)
  if @culprit_count == 0 { return "No function's own {quantity} grew" }
  "Likely culprits, by growth in their own {quantity}{portion(@findings.size, @culprit_count)}"
}

// The line that follows the culprits. It's empty if they're measured in shares.
pub fn Report.sums_sentences(self) -> List<Text> {
  sums = @sums else return []
  [
    "Listed: {wording.change(@measure.change(sums.listed))}.",
    "Other growth: {wording.change(@measure.change(sums.other))}.",
    "Savings: {wording.change(@measure.change(sums.savings))}.",
  ]
}

pub fn Report.vanished_heading(self) -> Text {
  "Vanished calls{portion(@vanished.size, @vanished_count)}"
}

fn portion(shown: Size, all: Size) -> Text {
  if shown == all { "" } else { " ({shown.with_commas()} of {all.with_commas()})" }
}

pub fn Report.text(self) -> Text {
  var text = "{wording.run_lengths(@measure.totals)}\n"
  if @workload is some(workload) {
    text.add("{wording.work_sentence(workload)} {wording.time_sentence(workload)}\n")
  }

  text.add("\n{@culprits_heading()}\n")
  if @findings.size > 0 { text.add(@culprits_table()) }
  if @sums is not none { text.add("{@sums_sentences().join(" ")}\n") }
  if @vanished_count > 0 { text.add("\n{@vanished_heading()}\n") }
  if @vanished.size > 0 { text.add(@vanished_table()) }
  text
}

fn Report.culprits_table(self) -> Text {
  var rows: List<List<Text>> = [["#", "change", "before", "after", "function", "grew most under"]]
  for at, finding in @findings {
    culprit = finding.culprit
    rows.push([
      "{at + 1}",
      wording.change(@measure.change_in(culprit.own)),
      wording.percent(@measure.part(culprit.own, :before)),
      wording.percent(@measure.part(culprit.own, :after)),
      "{culprit.name}{wording.remark(finding.may_be_noise)}",
      wording.callers(finding.callers),
    ])
  }

  unicode.format_table(rows, [:right, :right, :right, :right])
}

fn Report.vanished_table(self) -> Text {
  var rows: List<List<Text>> = [["before", "function", "was under"]]
  for call in @vanished {
    total = Counts { before: call.samples }
    rows.push([
      wording.percent(@measure.part(total, :before)),
      "{call.name}{wording.remark(@measure.may_be_noise(total))}",
      wording.callers(call.callers),
    ])
  }

  unicode.format_table(rows, [:right])
}
