import ./helpers { compare, given_work }
import ./measure { Basis }

fn names(rows: [(Str, Int, Int)], basis: Basis = :shares) -> List<Text> {
  rank(compare(rows, basis)).map(culprit => culprit.name)
}

test "the callee is blamed, and not its callers" {
  expect names([("main", 10, 10), ("main;parse", 10, 10), ("main;parse;lex", 10, 90)]) == ["lex"]
}

test "a longer run is no growth" {
  expect names([("a", 10, 70), ("a;b", 3, 21)]) == []
  expect names([("a", 100, 10), ("a;b", 100, 11)]) == ["b"]
}

test "growth is added up over all of a function's callers" {
  expect names([("a;alloc", 1, 5), ("b;alloc", 1, 5), ("c", 1, 7), ("idle", 97, 83)])
    == ["alloc", "c"]
}

test "a function that only moved to another caller isn't blamed" {
  expect names([("a;sort", 9, 0), ("b;sort", 0, 9)]) == []
}

test "ties go by name" {
  expect names([("a;z", 0, 1), ("b;y", 0, 1), ("c", 2, 0)]) == ["y", "z"]
}

test "one sample in the longest run is still a change" {
  half = Int.max_value() / 2
  expect names([("a", half + 1, half), ("b", half, half + 1)]) == ["b"]
}

test "given the work, a caller isn't ranked because its callee got faster" {
  rows = [("a", 10, 10), ("a;b", 90, 10)]
  expect names(rows) == ["a"] and names(rows, given_work(1, 1)) == []
}

test "given the work, a larger regression doesn't hide a smaller one" {
  rows = [("large", 100, 2000), ("small", 100, 260), ("same", 100, 200)]
  expect names(rows) == ["large"] and names(rows, given_work(1, 2)) == ["large", "small"]
}

test "identical proportions have no culprit, whatever the work" {
  most = Int.max_value()
  expect names([("a", 3, 6), ("b", 1, 2)], given_work(each(1, 2, most), each(1, 4, most))) == []
}

test "one unit of the most work is still a change" {
  most = Int.max_value()
  rows = [("a", most - 1, most - 1), ("b", 1, 0)]
  expect names(rows, given_work(most, most - 1)) == ["a"]
  expect names(rows, given_work(most, most)) == []
}

test "a caller isn't blamed for the own samples of a function that's hidden" {
  rows = [("main", 10, 10), ("main;traced", 10, 90), ("main;traced;load", 80, 80)]
  expect rank(compare(rows, each(Basis.shares, given_work(1, 1)), hidden: ["traced"]))
    == [Culprit { name: "traced", own: Counts { before: 10, after: 90 } }]
}

test "a hidden function that got faster doesn't cover up its caller's growth" {
  rows = [("main", 10, 40), ("main;traced", 40, 10), ("load", 50, 50)]
  expect rank(compare(rows, hidden: ["traced"]))
    == [Culprit { name: "main", own: Counts { before: 10, after: 40 } }]
}
