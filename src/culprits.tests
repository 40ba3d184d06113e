import ./helpers { compare }

fn names(rows: [(Str, Int, Int)]) -> List<Text> { rank(compare(rows)).map(culprit => culprit.name) }

test "the callee is blamed, and not its callers" {
  expect names([("main", 10, 10), ("main;parse", 10, 10), ("main;parse;lex", 10, 90)]) == ["lex"]
}

test "a longer run is no growth" {
  expect names([("a", 10, 70), ("a;b", 3, 21)]) == []
  expect names([("a", 100, 10), ("a;b", 100, 11)]) == ["b"]
}

test "growth is added up over all of a function's callers" {
  expect names([("a;alloc", 1, 5), ("b;alloc", 1, 5), ("c", 1, 7), ("idle", 97, 83)])
    == ["alloc", "c"]
}

test "a function that only moved to another caller isn't blamed" {
  expect names([("a;sort", 9, 0), ("b;sort", 0, 9)]) == []
}

test "ties go by name" {
  expect names([("a;z", 0, 1), ("b;y", 0, 1), ("c", 2, 0)]) == ["y", "z"]
}

test "one sample in the longest run is still a change" {
  half = Int.max_value() / 2
  expect names([("a", half + 1, half), ("b", half, half + 1)]) == ["b"]
}
