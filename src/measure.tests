test "a change counts as real beyond three standard errors" {
  measure = Measure.by_share(Totals { before: 1000, after: 1000 })
  expect measure.may_be_noise(Counts { before: 100, after: 143 })
  expect not measure.may_be_noise(Counts { before: 100, after: 144 })
}

test "a change of exactly three standard errors may be noise" {
  measure = Measure.by_share(Totals { before: 16, after: 20 })
  expect measure.may_be_noise(Counts { before: 10, after: 20 })
  expect not measure.may_be_noise(Counts { before: 9, after: 20 })
}

test "a few samples may be noise, however long the runs are" {
  most = Int.max_value()
  measure = Measure.by_share(Totals { before: most, after: most })
  expect measure.may_be_noise(Counts { before: most - 8, after: most })
  expect not measure.may_be_noise(Counts { before: most - 9, after: most })
}
