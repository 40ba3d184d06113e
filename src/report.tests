import ./helpers { compare, given_work }

test "under the work, a culprit grew most where its time did, and not its share" {
  shifted = [("x;f", 10, 60), ("y;f", 100, 200), ("rest", 890, 1740)]
  expect Report(compare(shifted), 1).culprits[0].callers == ["x"]
  expect Report(compare(shifted, given_work(1, 1)), 2).culprits[1].callers == ["y"]
}
