import ./helpers { compare, given_work }

const rows = [
  ("main", 100, 202),
  ("main;load;alloc", 100, 300),
  ("main;save;alloc", 100, 700),
  ("main;wait", 700, 798),
]

test "the summary says where each culprit grew most, and which may be noise" {
  expect summarize(Report(compare(rows), 10)) == """
    1,000 samples before, 2,000 after

    Likely culprits, by growth in their own share
    #      change  before   after  function             grew most under
    1  +30.00 pts  20.00%  50.00%  alloc                main > save
    2   +0.10 pts  10.00%  10.10%  main (may be noise)  (top level)

    """
}

test "a ranking that's cut short says so" {
  text = summarize(Report(compare(rows), 1))
  expect text.contains("own share (1 of 2)\n") and not text.contains("noise")
}

test "identical proportions have no ranking" {
  expect summarize(Report(compare([("a", 1, 3), ("a;b", 2, 6)]), 10))
    == "3 samples before, 9 after\n\nNo function's own share grew\n"
}

test "a name can't send escape codes to the terminal" {
  expect not summarize(Report(compare([("a", 1, 0), ("\u{1b}[2J;\u{1b}[H", 0, 1)]), 10)).has(0x1b)
}

test "the summary lists the largest vanished calls" {
  text = summarize(Report(compare([("main;a", 1, 0), ("main;b", 3, 0), ("main", 6, 6)]), 1))
  expect text.ends_with("""

    Vanished calls (1 of 2)
    before  function          was under
    30.00%  b (may be noise)  main

    """)
}

test "with --top 0, both lists still say how long they are" {
  expect summarize(Report(compare([("a", 1, 0), ("b", 1, 1)]), 0)) == """
    2 samples before, 1 after

    Likely culprits, by growth in their own share (0 of 1)

    Vanished calls (0 of 1)

    """
}

test "the second line says how much longer the same work takes" {
  (work, expected) = each(
    (1000, "1,000 after. The same work takes 100.00% more time."),
    (2000, "2,000 after. The same work takes the same time."),
    (5000, "5,000 after. The same work takes 60.00% less time."),
  )

  text = summarize(Report(compare(rows, given_work(1000, work)), 10))
  expect text.lines()[1] == "Work: 1,000 before, {expected}"
}

test "the least change in time isn't called the same time" {
  most = Int.max_value()
  text = summarize(Report(compare(rows, given_work(most / 2, most)), 10))
  expect text.contains("The same work takes <0.01% less time.\n")
}

test "a function counts in one sum, however its stacks changed" {
  moved = [("x;f", 50, 0), ("y;f", 0, 60), ("x;g", 30, 10), ("y;g", 0, 5), ("h", 20, 22)]
  expect lists.sums_sentences(Report(compare(moved, given_work(1, 1)), 1))
    == ["Listed: +10.00 pts.", "Other growth: +2.00 pts.", "Savings: -15.00 pts."]
}

test "identical proportions in the same time have sums, which are all zero" {
  expect summarize(Report(compare([("a", 1, 3), ("a;b", 2, 6)], given_work(1, 3)), 10))
    .ends_with("""
      No function's own time grew
      Listed: no change. Other growth: no change. Savings: no change.

      """)
}

test "the unchanged function's name can't send escape codes to the terminal" {
  expect not summarize(Report(compare([("\u{1b}[H", 1, 1)], :unchanged("\u{1b}[H")), 10)).has(0x1b)
}
