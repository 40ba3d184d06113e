// How numbers and stacks are written, in the picture and in the summary alike.
import printf
import ./counts { Counts, Totals, Work }
import ./measure { Measure }

// A part of the whole that isn't zero is never written as zero.
pub fn percent(part: F64) -> Text {
  if part == 0.0 { "0%" } else { "{hundredths(part)}%" }
}

// A change in such a part, in percentage points.
pub fn change(part: F64) -> Text {
  if part == 0.0 { return "no change" }
  sign = if part > 0.0 { "+" } else { "-" }
  "{sign}{hundredths(part.abs())} pts"
}

fn hundredths(part: F64) -> Text {
  number = part * 100.0
  if number < 0.01 { "<0.01" } else { number.to_fixed(2) }
}

pub fn samples(counts: Counts, measure: Measure) -> Text {
  before = "{counts.before.with_commas()} ({percent(measure.part(counts, :before))})"
  after = "{counts.after.with_commas()} ({percent(measure.part(counts, :after))})"
  "{before} → {after}, {change(measure.change_in(counts))}"
}

pub fn run_lengths(totals: Totals) -> Text {
  "{totals.before.with_noun("sample", "samples")} before, {totals.after.with_commas()} after"
}

// What a function is judged by, as in "own share".
pub fn quantity(measure: Measure) -> Str {
  if measure.basis is :shares { "share" } else { "time" }
}

pub fn work_done(measure: Measure) -> Text {
  source = if measure.basis is :unchanged(name) {
    " (samples in {printf.replace_control_chars(name)})"
  } else {
    ""
  }

  Work { before, after } = measure.work
  "Work: {before.with_commas()} before, {after.with_commas()} after{source}."
}

pub fn overall_change(measure: Measure) -> Text {
  growth = measure.overall_growth()
  if growth == 0 { return "The same work takes the same time." }
  direction = if growth > 0 { "more" } else { "less" }
  "The same work takes {percent(measure.change(growth.abs()))} {direction} time."
}

// The nearest callers come last, so if there are many, those are the ones to show.
pub fn callers(frames: [Text]) -> Text {
  shown = 4
  if frames.is_empty() { return "(top level)" }
  chain = frames.last_items(shown).join(" > ")
  if frames.size > shown { "… > {chain}" } else { chain }
}

expect percent(1.0 / 3.0) == "33.33%" and percent(0.0) == "0%" and percent(0.00001) == "<0.01%"
expect callers(["a", "b", "c", "d"]) == "a > b > c > d"
expect callers(["a", "b", "c", "d", "e"]) == "… > b > c > d > e"

test "a change is written in points, and a small one keeps its sign" {
  measure = Measure.by_share(Totals { before: 100, after: 1_000_000 })
  expect change(measure.change_in(Counts { before: 10, after: 350_000 })) == "+25.00 pts"
  expect change(measure.change_in(Counts { before: 10, after: 100_000 })) == "no change"
  expect change(measure.change_in(Counts { before: 10, after: 99_999 })) == "-<0.01 pts"
}
