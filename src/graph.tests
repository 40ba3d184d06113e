import ./boxes
import ./helpers { compare, given_work, no_merging }
import ./measure { Basis }
import ./report { Report }

// Draws a graph that's 1,000 pixels wide, and returns the markup of each box.
fn drawn(rows: [(Str, Int, Int)], basis: Basis = :shares, hidden: List<Text> = []) -> List<Text> {
  comparison = compare(rows, basis, hidden)
  root = boxes.build(comparison, no_merging)
  ranks = Report(comparison, 10).ranks()
  Graph(root, comparison.measure, 1000).draw(0, ranks).map(box => "{box.text()}")
}

fn box_named(drawn_boxes: [Text], name: Str) -> Text {
  drawn_boxes.first_where(box => box.contains("<title>{name}\n")) else panic("no box for {name}")
}

test "a box rests on its caller, and each run counts for half of its width" {
  all = drawn([("main", 1, 100), ("main;a", 6, 200), ("main;b", 3, 700)])
  expect box_named(all, "all").contains(`x="20.00" y="40" width="1000.00"`)
  expect box_named(all, "main").contains(`x="20.00" y="20" width="1000.00"`)
  expect box_named(all, "a").contains(`x="20.00" y="0" width="400.00"`)
  expect box_named(all, "b").contains(`x="420.00" y="0" width="500.00"`)
}

test "a tooltip has the exact counts" {
  expect box_named(drawn([("main", 1, 100), ("main;a", 9, 1900)]), "main").contains("""
    total: 10 (100.00%) → 2,000 (100.00%), no change
    own: 1 (10.00%) → 100 (5.00%), -5.00 pts</title>
    """)
}

test "a label is cut to fit its box, or left out" {
  all = drawn([("a_long_name", 5, 5), ("narrow", 2, 2), ("rest", 93, 93)])
  expect box_named(all, "a_long_name").contains(">a_lon…</text>")
  expect not box_named(all, "narrow").contains("<text")
}

test "a vanished call keeps its place, and is marked" {
  all = drawn([("gone", 4, 0), ("kept", 6, 1), ("later", 0, 1)])
  gone = box_named(all, "gone (vanished)")
  expect gone.contains(`class="box vanished"`) and gone.contains(`x="20.00" y="0" width="200.00"`)
  expect box_named(all, each("kept", "later (new)")).contains(`class="box"`)
}

test "a call that's only folded away in one run is neither vanished nor new" {
  (before, after) = each((5, 0), (0, 5))
  all = drawn([("even;odd;even", before, after), ("even;odd;even;odd", after, before)])
  expect not all.any(box => box.contains("vanished") or box.contains("(new)"))
}

test "a hidden function's box is only vanished or new along with its caller's" {
  (before, after, remark) = each((5, 0, "vanished"), (0, 5, "new"))
  rows = [("a;traced", before, after), ("a;traced;load", 5, 5), ("b;traced", before, after)]
  all = drawn(rows, hidden: ["traced"])
  expect all.count(box => box.contains("<title>traced\n")) == 1
  expect all.count(box => box.contains("<title>traced ({remark})\n")) == 1
}

test "a culprit's rank is on the boxes where it grew" {
  all = drawn([("a;alloc", 10, 50), ("b;alloc", 20, 10), ("tiny", 1, 3), ("c", 69, 37)])
  expect all.count(box => box.contains(">#1 alloc</text>")) == 1
  expect all.count(box => box.contains(">alloc</text>")) == 1
  expect box_named(all, "tiny").contains(">#2</text>")
}

test "the work sets a box's color, rank and percentages, but not its width" {
  all = drawn([("a", 10, 20), ("b", 10, 30), ("c", 80, 950)], given_work(1, 2))
  a = box_named(all, "a")
  expect a.contains("own: 10 (10.00%) → 20 (10.00%), no change")
  expect a.contains(`width="60.00"`) and a.contains(shades.Shade.same.fill)

  b = box_named(all, "b")
  expect b.contains(">#2 b<") and b.contains(shades.Shade.grew_much.fill)
  expect box_named(all, "all").contains("total: 100 (100.00%) → 1,000 (500.00%), +400.00 pts")
}

test "if everything changed alike, the boxes are as they are without the work" {
  rows = [("a", 3, 2), ("a;a", 0, 4), ("b", 1, 2)]
  expect drawn(rows, given_work(1, each(1, 5))) == drawn(rows)
}

expect label_text("sort", 12, 20.0) == ""

test "a thin box has no white outline, and one that's under a pixel is blended" {
  all = drawn([("a", 8, 8), ("b", 7, 7), ("c", 1, 1), ("d", 2, 0), ("e", 1982, 1984)])
  expect not box_named(all, each("a", "d (vanished)")).contains("thin")
  expect box_named(all, each("b", "c")).contains(`class="thin"`)
  [blend] = all.filter(line => line.contains("blend")) else panic("expected one column")
  expect blend.contains(`d="M27 0h1v20h-1z" fill="#e4e2de" opacity="0.50"`)
}
