// Sample counts from the two runs, which the rest of the program always handles as a pair.

pub type Count = Int where it >= 0
pub type Side = before | after
pub data Counts { before: Count = 0, after: Count = 0 }

pub fn Counts.plus(self, other: Counts) -> Counts {
  claim result.before == @before + other.before and result.after == @after + other.after

  Counts { before: @before + other.before, after: @after + other.after }
}

pub spec fn Counts.of_run(self, side: Side) -> Int {
  match side {
    :before => @before
    :after => @after
  }
}

// The runs in which a call was made.
pub data Runs { before: Bool = false, after: Bool = false }

pub fn Runs.only(side: Side) -> Runs { Runs { before: side is :before, after: side is :after } }

pub spec fn Runs.has(self, side: Side) -> Bool {
  if side is :before { @before } else { @after }
}

pub fn Runs.plus(self, other: Runs) -> Runs {
  Runs { before: @before or other.before, after: @after or other.after }
}

// The number of samples in the whole of each run. Every share is a fraction of one of these.
pub data Totals { before: Int, after: Int } where before > 0 and after > 0

// How much of the graph's width these samples take, from 0 to 1. Each run counts for half, however
// long it was, so a call that's in only one of them still has a width.
pub fn Totals.width(self, counts: Counts) -> F64 {
  (F64(counts.before) / F64(@before) + F64(counts.after) / F64(@after)) / 2.0
}

// How much work each run did, in any unit. Growth is always in samples per unit of work.
pub data Work { before: Int, after: Int } where before > 0 and after > 0

// Reads text such as "1000:1200".
pub fn Work.parse(text: Str) -> Work? {
  (first, second) = text.cut(':')
  before = try first.parse_digits(10)
  after = try (try second).parse_digits(10)
  if before > 0 and after > 0 { Work { before, after } } else { none }
}

// If a run's work is just its length, samples per unit of work are a share of the run.
pub fn Totals.as_work(self) -> Work { Work { before: @before, after: @after } }

// Whether `after` samples are more per unit of work than `before` samples were.
pub spec fn Work.rose(self, before: Int, after: Int) -> Bool { after * @before > before * @after }

// Whether they're the same per unit of work in both runs.
pub spec fn Work.is_steady(self, counts: Counts) -> Bool {
  counts.after * @before == counts.before * @after
}

// What `growth` returns, for sums in claims.
pub spec fn Work.exact_growth(self, counts: Counts) -> Int {
  counts.after * @before - counts.before * @after
}

// The change in samples per unit of work, in units of 1 / (@before * @after). It's a whole number
// so that equal rates give exactly 0, with no rounding to be mistaken for a change.
pub fn Work.growth(self, counts: Counts) -> i128 {
  claim result == counts.after * @before - counts.before * @after

  i128(counts.after) * @before - i128(counts.before) * @after
}

expect Work.parse("1:9223372036854775807") == Work { before: 1, after: Int.max_value() }
