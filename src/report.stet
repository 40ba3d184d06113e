// What a comparison found, as it's told to the user.
import unicode
import ./counts { Totals }
import ./culprits { Culprit }
import ./profiles { Comparison }
import ./vanished { VanishedCall, vanished_calls }
import ./wording

// `callers` leads to the place where the culprit grew most.
pub data Finding { culprit: Culprit, callers: List<Text>, may_be_noise: Bool }

// What goes after the culprit's name.
pub fn Finding.remark(self) -> Str {
  if @may_be_noise { " (may be noise)" } else { "" }
}

// The counts include those that were left off the lists.
pub data Report {
  totals: Totals,
  findings: List<Finding>,
  culprit_count: Size,
  vanished: List<VanishedCall>,
  vanished_count: Size,
}

// Keeps the first `top` culprits, and as many vanished calls.
pub fn Report.new(comparison: Comparison, top: Size) -> Report {
  totals = comparison.totals
  ranked = culprits.rank(comparison)
  worst = worst_stacks(comparison)
  findings = ranked.first_items(top).map(culprit => {
    frames = comparison.stacks[worst[culprit.name]].frames
    Finding {
      culprit,
      callers: frames[..frames.size - 1],
      may_be_noise: totals.may_be_noise(culprit.own),
    }
  })

  gone = vanished_calls(comparison)
  Report {
    totals,
    findings,
    culprit_count: ranked.size,
    vanished: gone.first_items(top),
    vanished_count: gone.size,
  }
}

// For each function, the position of the stack that grew most among those that it was running in.
fn worst_stacks(comparison: Comparison) -> Map<Text, Int> {
  Comparison { stacks, totals, .. } = comparison
  var worst = Map<Text, Int>()
  for at, stack in stacks {
    edit worst_at = worst.get_or_insert(stack.running(), at)
    if totals.growth(stack.counts) > totals.growth(stacks[worst_at].counts) { worst_at = at }
  }

  worst
}

// Each listed culprit's place, counting from 1.
pub fn Report.ranks(self) -> Map<Text, Int> {
  var ranks = Map<Text, Int>()
  for at, finding in @findings { ranks[finding.culprit.name] = at + 1 }
  ranks
}

pub fn Report.culprits_heading(self) -> Text {
  if @culprit_count == 0 { return "No function's own share grew" }
  "Likely culprits, by growth in their own share{portion(@findings.size, @culprit_count)}"
}

pub fn Report.vanished_heading(self) -> Text {
  "Vanished calls{portion(@vanished.size, @vanished_count)}"
}

fn portion(shown: Size, all: Size) -> Text {
  if shown == all { "" } else { " ({shown.with_commas()} of {all.with_commas()})" }
}

pub fn Report.text(self) -> Text {
  var text = "{wording.run_lengths(@totals)}\n\n{@culprits_heading()}\n"
  if @findings.size > 0 { text.add(@culprits_table()) }
  if @vanished.size > 0 { text.add("\n{@vanished_heading()}\n{@vanished_table()}") }
  text
}

fn Report.culprits_table(self) -> Text {
  var rows: List<List<Text>> = [["#", "change", "before", "after", "function", "grew most under"]]
  for at, finding in @findings {
    culprit = finding.culprit
    rows.push([
      "{at + 1}",
      wording.change(culprit.own, @totals),
      wording.percent(culprit.own.before, @totals.before),
      wording.percent(culprit.own.after, @totals.after),
      "{culprit.name}{finding.remark()}",
      wording.callers(finding.callers),
    ])
  }

  unicode.format_table(rows, [:right, :right, :right, :right])
}

fn Report.vanished_table(self) -> Text {
  var rows: List<List<Text>> = [["before", "function", "was under"]]
  for call in @vanished {
    rows.push([
      wording.percent(call.samples, @totals.before),
      call.name,
      wording.callers(call.callers),
    ])
  }

  unicode.format_table(rows, [:right])
}
