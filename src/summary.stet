// The text that's printed when the picture is saved to a file.
import unicode
import ./lists { Row }
import ./report { Report }
import ./wording

pub fn summarize(report: Report) -> Text {
  var text = "{wording.run_lengths(report.measure.totals)}\n"
  if report.workload is some(workload) {
    text.add("{wording.work_sentence(workload)} {wording.time_sentence(workload)}\n")
  }

  text.add("\n{lists.culprits_heading(report)}\n")
  if report.culprits.size > 0 { text.add(culprits_table(report)) }
  if report.sums is not none { text.add("{lists.sums_sentences(report).join(" ")}\n") }
  if report.vanished_count > 0 { text.add("\n{lists.vanished_heading(report)}\n") }
  if report.vanished.size > 0 { text.add(vanished_table(report)) }
  text
}

fn culprits_table(report: Report) -> Text {
  var rows: List<List<Text>> = [culprit_cells("#", lists.culprit_column_names())]
  for at, culprit in report.culprits {
    rows.push(culprit_cells("{at + 1}", Row.of(culprit, report.measure)))
  }

  unicode.format_table(rows, [:right, :right, :right, :right])
}

fn culprit_cells(take rank: Text, take row: Row) -> List<Text> {
  [rank, row.change, row.before, row.after, "{row.name}{row.remark}", row.callers]
}

fn vanished_table(report: Report) -> Text {
  var rows: List<List<Text>> = [vanished_cells(lists.vanished_column_names())]
  for call in report.vanished { rows.push(vanished_cells(Row.of(call, report.measure))) }
  unicode.format_table(rows, [:right])
}

// A vanished call has nothing after, so its change would only repeat what it had before.
fn vanished_cells(take row: Row) -> List<Text> {
  [row.before, "{row.name}{row.remark}", row.callers]
}
