// What a change is measured against, and whether it's more than noise.
import big { Integer }
import ./counts { Counts, Side, Totals, Work }
import ./fraction { Fraction }

// What the user says about how much work each run did. With `shares`, that's nothing. With
// `unchanged`, it's the samples inside that function.
pub type Basis = shares | work(Work) | unchanged(Text)

pub data Measure { totals: Totals, work: Work, basis: Basis }

pub fn Measure.by_share(totals: Totals) -> Measure {
  Measure { totals, work: totals.as_work(), basis: :shares }
}

// These samples as a part of the whole, which is their own run or else the time that a unit of work
// took before.
pub fn Measure.part(self, counts: Counts, side: Side) -> Fraction {
  match side {
    :before => Fraction { numerator: counts.before, denominator: @totals.before }
    :after => @change(i128(counts.after) * @work.before)
  }
}

// How much longer the same work takes, in the units of `Work.growth`.
pub fn Measure.overall_growth(self) -> i128 {
  claim result == @totals.after * @work.before - @totals.before * @work.after

  @work.growth(Counts { before: @totals.before, after: @totals.after })
}

// A `Work.growth` as a part of the whole.
pub fn Measure.change(self, growth: i128) -> Fraction {
  Fraction { numerator: growth, denominator: i128(@totals.before) * @work.after }
}

pub fn Measure.change_in(self, counts: Counts) -> Fraction { @change(@work.growth(counts)) }

// Whether sampling alone could explain the change. The bar is three standard errors and not the
// usual two, because a profile has many functions to be unlucky with. The tests are multiplied out
// into whole numbers, since floats can put a change on the wrong side.
pub fn Measure.may_be_noise(self, counts: Counts) -> Bool {
  match @basis {
    :shares => shares_are_close(counts, @totals.before, @totals.after)
    :work(_) => rates_are_close(counts, @work)
    // The work is itself sampled, so it's as uncertain as the function's samples are.
    :unchanged(_) =>
      shares_are_close(counts, i128(counts.before) + @work.before, i128(counts.after) + @work.after)
  }
}

// A two-proportion z-test, for counts out of `before` and `after` samples. With p for the share of
// both runs together, it's change² <= 9 p (1 - p) (1/before + 1/after).
fn shares_are_close(counts: Counts, before: i128, after: i128) -> Bool {
  inside = i128(counts.before) + counts.after
  all = before + after
  growth = counts.after * before - counts.before * after
  product([growth, growth, all]).compare(product([9, inside, all - inside, before, after])) <= 0
}

// A z-test of two Poisson rates, for work that was counted exactly.
fn rates_are_close(counts: Counts, work: Work) -> Bool {
  inside = i128(counts.before) + counts.after
  growth = work.growth(counts)
  product([growth, growth]).compare(product([9, inside, work.before, work.after])) <= 0
}

fn product(factors: [i128]) -> Integer {
  var total = Integer.from_int(1)
  for factor in factors { total = total.mul(Integer.from_i128(factor)) }
  total
}
