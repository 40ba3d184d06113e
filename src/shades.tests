import ./boxes
import ./helpers { compare, no_merging }

// The shade of `f`, which has these own samples and calls `g`. Both runs have 1,000 samples.
fn shade_of_caller(own: (Int, Int), callee: (Int, Int)) -> Shade {
  comparison = compare([
    ("f", own.0, own.1),
    ("f;g", callee.0, callee.1),
    ("rest", 1000 - own.0 - callee.0, 1000 - own.1 - callee.1),
  ])
  shade_of(boxes.build(comparison, no_merging).children[0], comparison.measure.work)
}

test "a caller stays gray while its callee grows" {
  expect shade_of_caller((50, 50), (10, 900)) == :same
}

test "the larger a part of the box has changed, the stronger its color" {
  expect [105, 120, 200, 300].map(after => shade_of_caller((100, after), (0, 0)))
    == [:grew_little, :grew, :grew_much, :grew_most]
  expect [95, 80, 50, 10].map(after => shade_of_caller((100, after), (0, 0)))
    == [:shrank_little, :shrank, :shrank_much, :shrank_most]
  expect shade_of_caller((1, 10), (500, 500)) == :grew_little
}

test "a change of exactly 55% has the strongest color" {
  comparison = compare([("a", 1, 47), ("a;b", 10, 3), ("c", 64, 450)])
  expect shade_of(boxes.build(comparison, no_merging).children[0], comparison.measure.work)
    == :grew_most
}

test "one sample in the longest run decides a step" {
  unit = Int.max_value() / 1000
  (percent, below, reached) = each(
    (10, Shade.shrank_little, Shade.shrank),
    (30, Shade.shrank, Shade.shrank_much),
    (55, Shade.shrank_much, Shade.shrank_most),
  )

  for (extra, expected) in [(0, reached), (1, below)] {
    left = (100 - percent) * unit + extra
    comparison = compare([("f", 100 * unit, left), ("rest", 900 * unit, 1000 * unit - left)])
    expect shade_of(boxes.build(comparison, no_merging).children[0], comparison.measure.work)
      == expected
  }
}
