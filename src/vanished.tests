import ./helpers { compare }

test "a vanished call is listed once, with all that it called" {
  comparison = compare([
    ("main;a;sort", 1, 0),
    ("main;a;wait", 1, 1),
    ("main;b;sort", 0, 7),
    ("main;cache", 2, 0),
    ("main;cache;hash", 3, 0),
    ("timer", 1, 0),
  ])

  expect vanished_calls(comparison) == [
    VanishedCall { name: "cache", callers: ["main"], samples: 5 },
    VanishedCall { name: "sort", callers: ["main", "a"], samples: 1 },
    VanishedCall { name: "timer", callers: [], samples: 1 },
  ]
}

test "a call hasn't vanished while anything that it calls is sampled" {
  expect vanished_calls(compare([("main", 5, 0), ("main;work", 0, 5)])) == []
}

test "a call hasn't vanished just because the recursion that it's in went further" {
  expect vanished_calls(compare([("even;odd;even", 5, 0), ("even;odd;even;odd", 0, 5)])) == []

  comparison = compare([("eval;apply;eval;lookup", 5, 0), ("eval;apply;eval;apply;add", 0, 5)])
  expect vanished_calls(comparison)
    == [VanishedCall { name: "lookup", callers: ["eval", "apply", "eval"], samples: 5 }]
}

test "a hidden function isn't listed, though its own samples are gone" {
  comparison = compare(
    [
      ("main;traced", 5, 0),
      ("main;traced;load", 5, 5),
      ("main;retry", 5, 0),
      ("main;traced;cache;retry", 2, 0),
    ],
    hidden: ["traced", "retry"],
  )

  expect vanished_calls(comparison)
    == [VanishedCall { name: "cache", callers: ["main"], samples: 2 }]
}
