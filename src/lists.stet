// What the lists of culprits and vanished calls say, in the picture and in the summary alike.
import ./measure { Measure }
import ./report { Finding, Report }
import ./wording

// The cells of one line. A long `name` may be cut short, but the `remark` after it never is.
pub data Row {
  change: Text,
  before: Text,
  after: Text,
  name: Text,
  remark: Text = "",
  callers: Text,
}

// If it `is_brief`, long numbers are shortened to fit the picture's columns.
pub fn Row.of(finding: Finding, measure: Measure, is_brief: Bool = false) -> Row {
  Row {
    change: wording.change(measure.change_in(finding.counts), is_brief),
    before: wording.percent(measure.part(finding.counts, :before), is_brief),
    after: wording.percent(measure.part(finding.counts, :after), is_brief),
    name: finding.name,
    remark: if finding.may_be_noise { " (may be noise)" } else { "" },
    callers: wording.callers(finding.callers),
  }
}

pub fn culprit_column_names() -> Row { column_names("grew most under") }
pub fn vanished_column_names() -> Row { column_names("was under") }

fn column_names(callers: Str) -> Row {
  Row { change: "change", before: "before", after: "after", name: "function", callers }
}

pub fn culprits_heading(report: Report) -> Text {
  if report.workload is some(workload) and workload.changed_alike {
    return "Everything changed alike, so no function is ranked"
  }

  quantity = wording.quantity(report.workload)
  if report.culprit_count == 0 { return "No function's own {quantity} grew" }
  listed = portion(report.culprits.size, report.culprit_count)
  "Likely culprits, by growth in their own {quantity}{listed}"
}

// The line that follows the culprits. It's empty if they're measured in shares.
pub fn sums_sentences(report: Report) -> List<Text> {
  sums = report.sums else return []
  [
    "Listed: {wording.change(report.measure.change(sums.listed))}.",
    "Other growth: {wording.change(report.measure.change(sums.other))}.",
    "Savings: {wording.change(report.measure.change(sums.savings))}.",
  ]
}

pub fn vanished_heading(report: Report) -> Text {
  "Vanished calls{portion(report.vanished.size, report.vanished_count)}"
}

fn portion(shown: Size, all: Size) -> Text {
  if shown == all { "" } else { " ({shown.with_commas()} of {all.with_commas()})" }
}
