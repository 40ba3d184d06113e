import ./helpers { compare, no_merging }

// Writes each box as name=before/after, with its children in brackets.
fn outline(box: FlameBox) -> Text {
  name = match box.label {
    :all => "all"
    :function(function) => function
    :merged(count) => "{count} tiny"
  }

  above = if box.children.is_empty() { "" } else { "[{box.children.map(outline).join(", ")}]" }
  "{name}={box.total.before}/{box.total.after}{above}"
}

const rows = [
  ("main", 5, 50),
  ("main;work", 80, 900),
  ("main;gone", 10, 0),
  ("main;a;deep", 2, 20),
  ("main;z", 3, 30),
]

test "each function rests on its caller, in order of name" {
  expect outline(build(compare(rows), no_merging))
    == "all=100/1000[main=100/1000[a=2/20[deep=2/20], gone=10/0, work=80/900, z=3/30]]"
}

test "tiny children become one box, and their caller's own samples stay as they were" {
  root = build(compare(rows), MinWidth { pixels: 40, graph_width: 1000 })
  expect outline(root) == "all=100/1000[main=100/1000[gone=10/0, work=80/900, 2 tiny=5/50]]"
  expect root.children[0].own == Counts { before: 5, after: 50 }
}

test "a box of exactly the least width is kept" {
  quarter = MinWidth { pixels: 250, graph_width: 1000 }
  expect outline(build(compare([("a", 1, 1), ("b", 3, 3)]), quarter)) == "all=4/4[a=1/1, b=3/3]"

  // In floats, the average of 0.1 and 0.7 is less than 0.4.
  uneven = compare([("a", 1, 7), ("b", 9, 3)])
  expect outline(build(uneven, MinWidth { pixels: 464, graph_width: 1160 }))
    == "all=10/10[a=1/7, b=9/3]"
  expect outline(build(uneven, MinWidth { pixels: 465, graph_width: 1160 }))
    == "all=10/10[b=9/3, 1 tiny=1/7]"
}

test "the longest runs can be measured against any least width" {
  longest = compare([("a", Int.max_value(), Int.max_value())])
  (pixels, label) = each((1160, Label.function("a")), (1161, :merged(1)), (1 << 56, :merged(1)))
  expect build(longest, MinWidth { pixels, graph_width: 1160 }).children[0].label == label
}

test "a name that starts with another doesn't split that one's box" {
  expect outline(build(compare([("a", 1, 1), ("a2", 1, 1), ("a;b", 1, 1)]), no_merging))
    == "all=3/3[a=2/2[b=1/1], a2=1/1]"
}
