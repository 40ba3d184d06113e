// What a change is measured against, and whether it's more than noise.
import big { Integer }
import ./counts { Counts, Side, Totals, Work }

pub data Measure { totals: Totals, work: Work }

pub fn Measure.by_share(totals: Totals) -> Measure { Measure { totals, work: totals.as_work() } }

// These samples as a part of the whole. It's rounded, so it's only for showing.
pub fn Measure.part(self, counts: Counts, side: Side) -> F64 { @totals.share(counts, side) }

// A `Work.growth` as a part of the whole. That's only for showing too.
pub fn Measure.change(self, growth: i128) -> F64 {
  F64(growth) / (F64(@totals.before) * F64(@work.after))
}

pub fn Measure.change_in(self, counts: Counts) -> F64 { @change(@work.growth(counts)) }

// Whether sampling alone could explain the change, by a two-proportion z-test. The bar is three
// standard errors and not the usual two, because a profile has many functions to be unlucky with.
//
// With p for the share of both runs together, that's change² <= 9 p (1 - p) (1/before + 1/after).
// It's multiplied out into whole numbers, since floats can put a change on the wrong side.
pub fn Measure.may_be_noise(self, counts: Counts) -> Bool {
  Totals { before, after } = @totals
  inside = i128(counts.before) + counts.after
  all = i128(before) + after
  growth = @work.growth(counts)
  product([growth, growth, all]).compare(product([9, inside, all - inside, before, after])) <= 0
}

fn product(factors: [i128]) -> Integer {
  var total = Integer.from_int(1)
  for factor in factors { total = total.mul(Integer.from_i128(factor)) }
  total
}
