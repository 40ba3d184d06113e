import ./helpers { compare, given_work }

fn drawn(rows: [(Str, Int, Int)]) -> List<Text> {
  draw(Report(compare(rows), 10), 0, 900).lines.map(line => "{line.text()}")
}

fn has_all(line: Str, parts: [Str]) -> Bool { parts.all(part => line.contains(part)) }

test "the culprits come in order, with bars in proportion, and then the vanished calls" {
  lines = drawn([("m;a", 100, 300), ("m;b", 100, 500), ("m;c", 600, 0), ("m", 200, 200)])
  expect lines.size == 7
  expect has_all(lines[2], [">#1<", `width="90.00"`, ">+40.00 pts<", ">10.00%<", ">50.00%<", ">b<"])
  expect has_all(lines[3], [">#2<", `width="45.00"`, ">+20.00 pts<", ">a<", ">m<"])
  expect has_all(lines[6], [">-60.00 pts<", ">60.00%<", ">0%<", ">c<", ">m<"])
}

test "a culprit's long name doesn't push out the warning about noise" {
  lines = drawn([("x".repeat(99), 10, 11), ("y", 10, 9)])
  expect has_all(lines[2], ["x…<", "> (may be noise)<"])
}

test "a vanished call's long name doesn't push out the warning about noise" {
  lines = drawn([("x".repeat(99), 1, 0), ("y", 10, 9)])
  expect has_all(lines[5], [`class="lost"`, "x…<", "> (may be noise)<"])
}

test "with no change there's only a line that says so" {
  [line] = drawn([("a", 1, 2)]) else panic("expected one line")
  expect line.contains("own share grew")
}

test "vanished calls are counted even if none is listed" {
  lines = draw(Report(compare([("a", 1, 0), ("b", 1, 1)]), 0), 0, 900).lines
  expect lines.size == 2 and lines[1].text().contains(">Vanished calls (0 of 1)<")
}

test "the sums come between the culprits and the vanished calls" {
  report = Report(compare([("a", 1, 0), ("b", 1, 1000)], given_work(1, 1)), 10)
  lines = draw(report, 0, 900).lines.map(line => "{line.text()}")
  expect has_all(lines[2], [">+49950 pts<", ">50000%<", "(50000.00%), +49950.00 pts<"])
  expect lines[3].contains(">Listed: +49950.00 pts. Other growth: no change. Savings: -50.00 pts.<")
  expect lines[4].contains(">Vanished calls<")
}
