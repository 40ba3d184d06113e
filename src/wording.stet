// How numbers and stacks are written, in the picture and in the summary alike.
import printf
import unicode
import ./counts { Counts, Totals, Work }
import ./measure { Measure }

const brief_size = 7

// A part of the whole that isn't zero is never written as zero. If it `is_brief`, the number has
// at most `brief_size` characters.
pub fn percent(part: F64, is_brief: Bool = false) -> Text {
  if part == 0.0 { "0%" } else { "{hundredths(part, is_brief)}%" }
}

// A change in such a part, in percentage points.
pub fn change(part: F64, is_brief: Bool = false) -> Text {
  if part == 0.0 { return "no change" }
  sign = if part > 0.0 { "+" } else { "-" }
  "{sign}{hundredths(part.abs(), is_brief)} pts"
}

fn hundredths(part: F64, is_brief: Bool) -> Text {
  number = part * 100.0
  if number < 0.01 { return "<0.01" }
  full = number.to_fixed(2)
  if not is_brief or full.size <= brief_size { return full }
  whole = number.to_fixed(0)
  if whole.size <= brief_size { whole } else { with_exponent(whole) }
}

// Rounds a long whole number to three digits.
fn with_exponent(digits: Str) -> Text {
  first_four = digits[..4].parse_digits(10) else panic("a number begins with digits")
  rounded = "{(first_four + 5) / 10}"  // This has a fourth digit if 9995 or more was rounded up.
  "{rounded[..1]}.{rounded[1..3]}e{digits.size - 4 + rounded.size}"
}

pub fn samples(counts: Counts, measure: Measure) -> Text {
  before = "{counts.before.with_commas()} ({percent(measure.part(counts, :before))})"
  after = "{counts.after.with_commas()} ({percent(measure.part(counts, :after))})"
  "{before} → {after}, {change(measure.change_in(counts))}"
}

pub fn run_lengths(totals: Totals) -> Text {
  "{totals.before.with_noun("sample", "samples")} before, {totals.after.with_commas()} after"
}

// What a function is judged by, as in "own share".
pub fn quantity(measure: Measure) -> Str {
  if measure.basis is :shares { "share" } else { "time" }
}

// A function's name is cut short if the sentence would take more than `columns`.
pub fn work_done(measure: Measure, columns: Int = Int.max_value()) -> Text {
  Work { before, after } = measure.work
  amounts = "Work: {before.with_commas()} before, {after.with_commas()} after"
  :unchanged(name) = measure.basis else return "{amounts}."
  name_room = columns - "{amounts} (samples in ).".size
  "{amounts} (samples in {unicode.truncate(printf.replace_control_chars(name), name_room)})."
}

pub fn overall_change(measure: Measure) -> Text {
  growth = measure.overall_growth()
  if growth == 0 { return "The same work takes the same time." }
  direction = if growth > 0 { "more" } else { "less" }
  "The same work takes {percent(measure.change(growth.abs()))} {direction} time."
}

// What goes after a name in either list.
pub fn remark(may_be_noise: Bool) -> Str {
  if may_be_noise { " (may be noise)" } else { "" }
}

// The nearest callers come last, so if there are many, those are the ones to show.
pub fn callers(frames: [Text]) -> Text {
  shown = 4
  if frames.is_empty() { return "(top level)" }
  chain = frames.last_items(shown).join(" > ")
  if frames.size > shown { "… > {chain}" } else { chain }
}

expect percent(1.0 / 3.0) == "33.33%" and percent(0.0) == "0%" and percent(0.00001) == "<0.01%"
expect callers(["a", "b", "c", "d"]) == "a > b > c > d"
expect callers(["a", "b", "c", "d", "e"]) == "… > b > c > d > e"

test "a change is written in points, and a small one keeps its sign" {
  measure = Measure.by_share(Totals { before: 100, after: 1_000_000 })
  expect change(measure.change_in(Counts { before: 10, after: 350_000 })) == "+25.00 pts"
  expect change(measure.change_in(Counts { before: 10, after: 100_000 })) == "no change"
  expect change(measure.change_in(Counts { before: 10, after: 99_999 })) == "-<0.01 pts"
}

test "a brief number has at most seven characters" {
  (part, expected) = each(
    (99.9999, "9999.99%"),
    (99.99999, "10000%"),
    (99_999.99, "9999999%"),
    (99_999.999, "1.00e7%"),
    (123_500.0, "1.24e7%"),
    (9.996e36, "1.00e39%"),
  )

  expect percent(part, is_brief: true) == expected
}

expect percent(123_500.0) == "12350000.00%"
