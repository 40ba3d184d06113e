test "repeated stacks add up, and the result is sorted" {
  var tally = Tally()
  tally.add(:before, ["main", "b"], 1)
  tally.add(:before, ["main", "b"], 2)
  tally.add(:after, ["main", "b"], 4)
  tally.add(:after, ["main", "a"], 5)
  tally.add(:after, ["main", "never sampled"], 0)
  tally.add(:before, ["main"], 6)

  comparison = tally.finish()
  expect comparison.totals == Totals { before: 9, after: 9 }
  expect comparison.stacks == [
    Stack { frames: ["main"], counts: Counts { before: 6 } },
    Stack { frames: ["main", "a"], counts: Counts { after: 5 } },
    Stack { frames: ["main", "b"], counts: Counts { before: 3, after: 4 } },
  ]
}

test "each run's total has to fit in an Int" {
  var tally = Tally()
  tally.add(:before, ["a"], Int.max_value())
  tally.add(:after, ["a"], Int.max_value())
  expect tally.add(each(Side.all), ["b"], 1) fails TooManySamples {}
}

test "stacks that fold alike add up" {
  var tally = Tally()
  tally.add(:before, ["main", "sort", "sort"], 1)
  tally.add(:before, ["main", "sort"], 2)
  tally.add(:after, ["main", "sort", "main", "sort"], 4)
  expect tally.finish().stacks
    == [Stack { frames: ["main", "sort"], counts: Counts { before: 3, after: 4 } }]
}

test "hiding comes before folding, and stacks that become the same add up" {
  var tally = Tally(Set.of<Text>(["memo"]))
  tally.add(:before, ["walk", "memo", "walk"], 1)
  tally.add(:before, ["memo", "walk"], 2)
  tally.add(:after, ["walk"], 4)
  expect tally.finish().stacks
    == [Stack { frames: ["walk"], counts: Counts { before: 3, after: 4 } }]
}
