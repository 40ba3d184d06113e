// Finds how much work each run did, if the user gave a way to, and chooses the measure from that.
import ./counts { Side, Totals, Work }
import ./fraction { Fraction }
import ./measure { Basis, Measure }
import ./stacks { Stack, are_steady, samples_inside }

// What's said of the two runs as a whole, under --work or --unchanged. `overall_change` is how much
// longer the same work takes. Boxes and functions never go by this, but by a Measure.
pub data Workload { basis: Basis, work: Work, overall_change: Fraction, changed_alike: Bool }

pub data NoWork { side: Side, function: Text }

// Whether every folded stack is the same share of both runs, yet the same work takes another time.
pub spec fn all_changed_alike(stacks: [Stack], totals: Totals, work: Work) -> Bool {
  are_steady(stacks, totals.as_work()) and totals.after * work.before != totals.before * work.after
}

// Returns none if the runs are only compared by shares.
pub fn workload_of(stacks: [Stack], totals: Totals, basis: Basis) -> Workload? {
  work = match basis {
    :shares => return none
    :work(amounts) => amounts
    :unchanged(function) => work_inside(stacks, function)
  }

  by_work = Measure { totals, work, basis }
  Workload {
    basis,
    work,
    overall_change: by_work.change(by_work.overall_growth()),
    changed_alike: changed_alike(stacks, by_work),
  }
}

fn work_inside(stacks: [Stack], function: Text) -> Work {
  inside = samples_inside(stacks, function)
  if inside.before == 0 { fail NoWork { side: :before, function } }
  if inside.after == 0 { fail NoWork { side: :after, function } }
  Work { before: inside.before, after: inside.after }
}

fn changed_alike(stacks: [Stack], measure: Measure) -> Bool {
  claim result == all_changed_alike(stacks, measure.totals, measure.work)

  lengths = measure.totals.as_work()
  measure.overall_growth() != 0 and stacks.all(stack => lengths.growth(stack.counts) == 0)
}

// If everything changed alike, that points at the machine and not at a function. Measuring by the
// work would then blame every function, so they go by shares, which show no change.
pub fn choose_measure(totals: Totals, workload: Workload?) -> Measure {
  if workload is some(known) and not known.changed_alike {
    Measure { totals, work: known.work, basis: known.basis }
  } else {
    Measure.by_share(totals)
  }
}
