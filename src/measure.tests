test "a change counts as real beyond three standard errors" {
  measure = Measure.by_share(Totals { before: 1000, after: 1000 })
  expect measure.may_be_noise(Counts { before: 100, after: 143 })
  expect not measure.may_be_noise(Counts { before: 100, after: 144 })
}

test "a change of exactly three standard errors may be noise" {
  measure = Measure.by_share(Totals { before: 16, after: 20 })
  expect measure.may_be_noise(Counts { before: 10, after: 20 })
  expect not measure.may_be_noise(Counts { before: 9, after: 20 })
}

test "a few samples may be noise, however long the runs are" {
  most = Int.max_value()
  measure = Measure.by_share(Totals { before: most, after: most })
  expect measure.may_be_noise(Counts { before: most - 8, after: most })
  expect not measure.may_be_noise(Counts { before: most - 9, after: most })
}

fn by_work(before: Int, after: Int) -> Measure {
  work = Work { before, after }
  Measure { totals: Totals { before: 1000, after: 3000 }, work, basis: :work(work) }
}

test "given the work, the whole is the time that a unit of it took before" {
  measure = by_work(2, 3)
  counts = Counts { before: 250, after: 2250 }
  expect measure.part(counts, :before).to_float() == 0.25
  expect measure.part(counts, :after).to_float() == 1.5
  expect measure.change_in(counts).to_float() == 1.25
  expect measure.change(measure.overall_growth()).to_float() == 1.0
}

test "given the work, a change of exactly three standard errors may be noise" {
  same = each(1, 7, Int.max_value())
  expect by_work(same, same).may_be_noise(Counts { after: 9 })
  expect not by_work(same, same).may_be_noise(Counts { after: 10 })
  expect by_work(1, 2).may_be_noise(Counts { before: 12, after: 60 })
  expect not by_work(1, 2).may_be_noise(Counts { before: 12, after: 61 })
}

fn by_function(before: Int, after: Int) -> Measure {
  Measure { ..by_work(before, after), basis: :unchanged("f") }
}

test "work that's sampled has noise of its own" {
  counts = Counts { before: 100, after: 150 }
  expect not by_work(100, 100).may_be_noise(counts) and by_function(100, 100).may_be_noise(counts)
  expect by_function(900, 857).may_be_noise(Counts { before: 100, after: 143 })
  expect not by_function(900, 856).may_be_noise(Counts { before: 100, after: 144 })
}

test "a function's samples and the work may add up to more than an Int" {
  most = Int.max_value()
  expect by_function(most, most).may_be_noise(Counts { before: most - 1000, after: most })
  expect not by_function(most, most).may_be_noise(Counts { before: most / 2, after: most })
}
