// Sample counts from the two runs, which the rest of the program always handles as a pair.
import big { Integer }

pub type Count = Int where it >= 0
pub type Side = before | after
pub data Counts { before: Count = 0, after: Count = 0 }

pub fn Counts.plus(self, other: Counts) -> Counts {
  claim result.before == @before + other.before and result.after == @after + other.after

  Counts { before: @before + other.before, after: @after + other.after }
}

pub spec fn Counts.of_run(self, side: Side) -> Int {
  match side {
    :before => @before
    :after => @after
  }
}

// The runs in which a call was made.
pub data Runs { before: Bool = false, after: Bool = false }

pub fn Runs.only(side: Side) -> Runs { Runs { before: side is :before, after: side is :after } }

pub spec fn Runs.has(self, side: Side) -> Bool {
  if side is :before { @before } else { @after }
}

pub fn Runs.plus(self, other: Runs) -> Runs {
  Runs { before: @before or other.before, after: @after or other.after }
}

// The number of samples in the whole of each run. Every share is a fraction of one of these.
pub data Totals { before: Int, after: Int } where before > 0 and after > 0

// Whether `after` samples are a larger share of their run than `before` samples were of theirs.
pub spec fn Totals.share_rose(self, before: Int, after: Int) -> Bool {
  after * @before > before * @after
}

// Whether they're the same share of both runs.
pub spec fn Totals.is_steady(self, counts: Counts) -> Bool {
  counts.after * @before == counts.before * @after
}

// The change in share, in units of 1 / (@before * @after). It's a whole number so that equal shares
// give exactly 0, with no rounding to be mistaken for a change.
pub fn Totals.growth(self, counts: Counts) -> i128 {
  claim result == counts.after * @before - counts.before * @after

  i128(counts.after) * @before - i128(counts.before) * @after
}

pub fn Totals.share(self, counts: Counts, side: Side) -> F64 {
  match side {
    :before => F64(counts.before) / F64(@before)
    :after => F64(counts.after) / F64(@after)
  }
}

// The change in share, from -1 to 1. It's rounded, so it's only for showing.
pub fn Totals.share_change(self, counts: Counts) -> F64 {
  F64(@growth(counts)) / (F64(@before) * F64(@after))
}

// How much of the graph's width these samples take, from 0 to 1. Each run counts for half, however
// long it was, so a call that's in only one of them still has a width.
pub fn Totals.width(self, counts: Counts) -> F64 {
  (@share(counts, :before) + @share(counts, :after)) / 2.0
}

// Whether sampling alone could explain the change, by a two-proportion z-test. The bar is three
// standard errors and not the usual two, because a profile has many functions to be unlucky with.
//
// With p for the share of both runs together, that's change² <= 9 p (1 - p) (1/@before + 1/@after).
// It's multiplied out into whole numbers, since floats can put a change on the wrong side.
pub fn Totals.may_be_noise(self, counts: Counts) -> Bool {
  inside = i128(counts.before) + counts.after
  all = i128(@before) + @after
  growth = @growth(counts)
  product([growth, growth, all]).compare(product([9, inside, all - inside, @before, @after])) <= 0
}

fn product(factors: [i128]) -> Integer {
  var total = Integer.from_int(1)
  for factor in factors { total = total.mul(Integer.from_i128(factor)) }
  total
}

test "a change counts as real beyond three standard errors" {
  totals = Totals { before: 1000, after: 1000 }
  expect totals.may_be_noise(Counts { before: 100, after: 143 })
  expect not totals.may_be_noise(Counts { before: 100, after: 144 })
}

test "a change of exactly three standard errors may be noise" {
  totals = Totals { before: 16, after: 20 }
  expect totals.may_be_noise(Counts { before: 10, after: 20 })
  expect not totals.may_be_noise(Counts { before: 9, after: 20 })
}

test "a few samples may be noise, however long the runs are" {
  most = Int.max_value()
  totals = Totals { before: most, after: most }
  expect totals.may_be_noise(Counts { before: most - 8, after: most })
  expect not totals.may_be_noise(Counts { before: most - 9, after: most })
}
