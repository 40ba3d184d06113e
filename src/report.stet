// What a comparison found, as it's told to the user.
import unicode
import ./counts { Totals }
import ./culprits { Culprit }
import ./profiles { Comparison, Stack }
import ./wording

// `callers` leads to the place where the culprit grew most.
pub data Finding { culprit: Culprit, callers: List<Text>, may_be_noise: Bool }

pub data Report { totals: Totals, findings: List<Finding>, culprit_count: Size }

// Keeps the first `top` culprits.
pub fn Report.new(comparison: Comparison, top: Size) -> Report {
  totals = comparison.totals
  ranked = culprits.rank(comparison)
  worst = worst_stacks(comparison)
  findings = ranked.first_items(top).map(culprit => {
    frames = comparison.stacks[worst[culprit.name]].frames
    Finding {
      culprit,
      callers: frames[..frames.size - 1],
      may_be_noise: totals.may_be_noise(culprit.own),
    }
  })

  Report { totals, findings, culprit_count: ranked.size }
}

// For each function, the position of the stack that grew most among those that it was running in.
fn worst_stacks(comparison: Comparison) -> Map<Text, Int> {
  Comparison { stacks, totals } = comparison
  var worst = Map<Text, Int>()
  for at, stack in stacks {
    edit worst_at = worst.get_or_insert(stack.running(), at)
    if totals.growth(stack.counts) > totals.growth(stacks[worst_at].counts) { worst_at = at }
  }

  worst
}

pub fn Report.culprits_heading(self) -> Text {
  if @culprit_count == 0 { return "No function's own share grew" }
  "Likely culprits, by growth in their own share{portion(@findings.size, @culprit_count)}"
}

fn portion(shown: Size, all: Size) -> Text {
  if shown == all { "" } else { " ({shown.with_commas()} of {all.with_commas()})" }
}

pub fn Report.text(self) -> Text {
  var text = "{wording.run_lengths(@totals)}\n\n{@culprits_heading()}\n"
  if @findings.size > 0 { text.add(@culprits_table()) }
  text
}

fn Report.culprits_table(self) -> Text {
  var rows: List<List<Text>> = [["#", "change", "before", "after", "function", "grew most under"]]
  for at, Finding { culprit, callers, may_be_noise } in @findings {
    rows.push([
      "{at + 1}",
      wording.change(culprit.own, @totals),
      wording.percent(culprit.own.before, @totals.before),
      wording.percent(culprit.own.after, @totals.after),
      if may_be_noise { "{culprit.name} (may be noise)" } else { culprit.name },
      wording.callers(callers),
    ])
  }

  unicode.format_table(rows, [:right, :right, :right, :right])
}
