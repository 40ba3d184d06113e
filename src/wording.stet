// How numbers and stacks are written, in the picture and in the summary alike.
import printf
import unicode
import ./counts { Counts, Totals, Work }
import ./fraction { Fraction }
import ./measure { Measure }
import ./workload { Workload }

const brief_size = 7

// A percentage is a part with its point moved this many places to the right.
const percent_shift = 2

// A part of the whole, without its sign. One that isn't zero is never written as zero. If it
// `is_brief`, the number has at most `brief_size` characters.
pub fn percent(part: Fraction, is_brief: Bool = false) -> Text {
  if part.numerator == 0 { "0%" } else { "{magnitude(part, is_brief)}%" }
}

// A change in such a part, in percentage points.
pub fn change(part: Fraction, is_brief: Bool = false) -> Text {
  if part.numerator == 0 { return "no change" }
  sign = if part.numerator > 0 { "+" } else { "-" }
  "{sign}{magnitude(part, is_brief)} pts"
}

// Each form is rounded from the exact part, and not from a longer form.
fn magnitude(part: Fraction, is_brief: Bool) -> Text {
  if part.is_under_one_in(10_000) { return "<0.01" }
  hundredths = percent_digits(part, decimals: 2).pad_start(3, '0')
  point = hundredths.size - 2
  full = "{hundredths[..point]}.{hundredths[point..]}"
  if not is_brief or full.size <= brief_size { return full }
  whole = percent_digits(part, decimals: 0)
  if whole.size <= brief_size { whole } else { with_exponent(part) }
}

// The digits of the part as a percentage that's rounded to so many `decimals`, without the point.
fn percent_digits(part: Fraction, decimals: Int) -> Text {
  // Multiplying by 100 could overflow, so the part itself is rounded, to give the same digits.
  places = decimals + percent_shift
  (wholes, rest) = part.rounded(10.pow(places))
  if wholes == 0 { "{rest}" } else { "{wholes}{Int(rest).zero_pad(places)}" }
}

// Writes a part of at least 1 as a percentage with three digits, such as 1.23e7.
fn with_exponent(part: Fraction) -> Text {
  var mantissa = part, exponent = percent_shift
  while mantissa.numerator.abs() / 10 >= mantissa.denominator {
    mantissa.denominator *= 10
    exponent += 1
  }

  (ones, hundredths) = mantissa.rounded(100)
  if ones == 10 { return "1.00e{exponent + 1}" }  // It was 9.995 or more.
  "{ones}.{Int(hundredths).zero_pad(2)}e{exponent}"
}

pub fn samples(counts: Counts, measure: Measure) -> Text {
  before = "{counts.before.with_commas()} ({percent(measure.part(counts, :before))})"
  after = "{counts.after.with_commas()} ({percent(measure.part(counts, :after))})"
  "{before} → {after}, {change(measure.change_in(counts))}"
}

pub fn run_lengths(totals: Totals) -> Text {
  "{totals.before.with_noun("sample", "samples")} before, {totals.after.with_commas()} after"
}

// What a function is judged by, as in "own share".
pub fn quantity(workload: Workload?) -> Str {
  if workload is none { "share" } else { "time" }
}

// A function's name is cut short if the sentence would take more than `columns`.
pub fn work_sentence(workload: Workload, columns: Int = Int.max_value()) -> Text {
  Work { before, after } = workload.work
  amounts = "Work: {before.with_commas()} before, {after.with_commas()} after"
  :unchanged(name) = workload.basis else return "{amounts}."
  name_room = columns - "{amounts} (samples in ).".size
  "{amounts} (samples in {unicode.truncate(printf.replace_control_chars(name), name_room)})."
}

pub fn time_sentence(workload: Workload) -> Text {
  overall = workload.overall_change
  if overall.numerator == 0 { return "The same work takes the same time." }
  direction = if overall.numerator > 0 { "more" } else { "less" }
  "The same work takes {percent(overall)} {direction} time."
}

// The nearest callers come last, so if there are many, those are the ones to show.
pub fn callers(frames: [Text]) -> Text {
  shown = 4
  if frames.is_empty() { return "(top level)" }
  chain = frames.last_items(shown).join(" > ")
  if frames.size > shown { "… > {chain}" } else { chain }
}

expect callers(["a", "b", "c", "d"]) == "a > b > c > d"
expect callers(["a", "b", "c", "d", "e"]) == "… > b > c > d > e"

test "a change is written in points, and a small one keeps its sign" {
  measure = Measure.by_share(Totals { before: 100, after: 1_000_000 })
  expect change(measure.change_in(Counts { before: 10, after: 350_000 })) == "+25.00 pts"
  expect change(measure.change_in(Counts { before: 10, after: 100_000 })) == "no change"
  expect change(measure.change_in(Counts { before: 10, after: 99_999 })) == "-<0.01 pts"
}

test "a percentage is its exact value, rounded with halves going up" {
  (numerator, denominator, expected) = each(
    (0, 1, "0%"),
    (1, 100_000, "<0.01%"),
    (9_999, 100_000_000, "<0.01%"),
    (1, 10_000, "0.01%"),
    (3, 20_000, "0.02%"),
    (57, 800, "7.13%"),
    (1, 3, "33.33%"),
    (19_999, 20_000, "100.00%"),
    (123_500, 1, "12350000.00%"),
    (Int.max_value(), 3, "307445734561825860233.33%"),
  )

  expect percent(Fraction { numerator, denominator }) == expected
}

test "a brief number has at most seven characters" {
  (millionths, expected) = each(
    (99_999_900, "9999.99%"),
    (99_999_990, "10000%"),
    (99_999_990_000, "9999999%"),
    (99_999_999_000, "1.00e7%"),
    (123_500_000_000, "1.24e7%"),
  )

  expect percent(Fraction { numerator: millionths, denominator: 1_000_000 }, is_brief: true)
    == expected
}

test "a brief number may be near the largest that there is" {
  numerator = i128(9_996) * 1_000_000_000_000_000_000 * 1_000_000_000_000_000
  expect percent(Fraction { numerator, denominator: 1 }, is_brief: true) == "1.00e39%"
}
