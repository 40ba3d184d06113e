// How numbers and stacks are written, in the picture and in the summary alike.
import ./counts { Count, Counts, Totals }

// A share that isn't zero is never written as zero.
pub fn percent(count: Count, total: Int) -> Text {
  if count == 0 { return "0%" }
  share = F64(count) / F64(total) * 100.0
  if share < 0.01 { "<0.01%" } else { "{share.to_fixed(2)}%" }
}

// The change of share, in percentage points.
pub fn change(counts: Counts, totals: Totals) -> Text {
  growth = totals.growth(counts)
  if growth == 0 { return "no change" }
  sign = if growth > 0 { "+" } else { "-" }
  points = totals.share_change(counts).abs() * 100.0
  if points < 0.01 { "{sign}<0.01 pts" } else { "{sign}{points.to_fixed(2)} pts" }
}

pub fn samples(counts: Counts, totals: Totals) -> Text {
  before = "{counts.before.with_commas()} ({percent(counts.before, totals.before)})"
  after = "{counts.after.with_commas()} ({percent(counts.after, totals.after)})"
  "{before} → {after}, {change(counts, totals)}"
}

pub fn run_lengths(totals: Totals) -> Text {
  "{totals.before.with_noun("sample", "samples")} before, {totals.after.with_commas()} after"
}

// The nearest callers come last, so if there are many, those are the ones to show.
pub fn callers(frames: [Text]) -> Text {
  shown = 4
  if frames.is_empty() { return "(top level)" }
  chain = frames.last_items(shown).join(" > ")
  if frames.size > shown { "… > {chain}" } else { chain }
}

expect percent(1, 3) == "33.33%" and percent(0, 3) == "0%" and percent(1, 100_000) == "<0.01%"
expect callers(["a", "b", "c", "d"]) == "a > b > c > d"
expect callers(["a", "b", "c", "d", "e"]) == "… > b > c > d > e"

test "a change is written in points, and a small one keeps its sign" {
  totals = Totals { before: 100, after: 1_000_000 }
  expect change(Counts { before: 10, after: 350_000 }, totals) == "+25.00 pts"
  expect change(Counts { before: 10, after: 100_000 }, totals) == "no change"
  expect change(Counts { before: 10, after: 99_999 }, totals) == "-<0.01 pts"
}
