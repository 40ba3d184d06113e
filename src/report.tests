import ./helpers { compare }

const rows = [
  ("main", 100, 202),
  ("main;load;alloc", 100, 300),
  ("main;save;alloc", 100, 700),
  ("main;wait", 700, 798),
]

test "the summary says where each culprit grew most, and which may be noise" {
  expect Report(compare(rows), 10).text() == """
    1,000 samples before, 2,000 after

    Likely culprits, by growth in their own share
    #      change  before   after  function             grew most under
    1  +30.00 pts  20.00%  50.00%  alloc                main > save
    2   +0.10 pts  10.00%  10.10%  main (may be noise)  (top level)

    """
}

test "a ranking that's cut short says so" {
  text = Report(compare(rows), 1).text()
  expect text.contains("own share (1 of 2)\n") and not text.contains("noise")
}

test "identical proportions have no ranking" {
  expect Report(compare([("a", 1, 3), ("a;b", 2, 6)]), 10).text()
    == "3 samples before, 9 after\n\nNo function's own share grew\n"
}

test "a name can't send escape codes to the terminal" {
  expect not Report(compare([("a", 1, 0), ("\u{1b}[2J;\u{1b}[H", 0, 1)]), 10).text().has(0x1b)
}

test "the summary lists the largest vanished calls" {
  text = Report(compare([("main;a", 1, 0), ("main;b", 3, 0), ("main", 6, 6)]), 1).text()
  expect text.ends_with("""

    Vanished calls (1 of 2)
    before  function  was under
    30.00%  b         main

    """)
}

test "with --top 0, both lists still say how long they are" {
  expect Report(compare([("a", 1, 0), ("b", 1, 1)]), 0).text() == """
    2 samples before, 1 after

    Likely culprits, by growth in their own share (0 of 1)

    Vanished calls (0 of 1)

    """
}
