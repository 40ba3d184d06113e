// Lays out the boxes, and draws them.
import markup
import ./blend { Blend }
import ./boxes { FlameBox }
import ./counts { Counts, Work }
import ./drawing { fit, margin, pixels }
import ./measure { Measure }
import ./shades { Shade }
import ./thin { Remedy }
import ./wording

const row_height = 20
const label_padding = 4.0

// `left` is all of the samples to the box's left. Its edges come from those exact counts, so
// rounding can't build up along a row, or push a child past the edge of its caller.
data Placed { box: read FlameBox, row: Size, left: Counts }

// Whether this is the caller's child number `at`, one row up and just right of its earlier
// children.
spec fn Placed.is_child(self, caller: Placed, at: Int) -> Bool {
  children = caller.box.children
  0 <= at < children.size
    and identical(@box, children[at])
    and @row == caller.row + 1
    and @left.before == caller.left.before + children[..at].sum(child => child.total.before)
    and @left.after == caller.left.after + children[..at].sum(child => child.total.after)
}

// Whether this is one row above the caller, and sticks out on neither side.
spec fn Placed.rests_on(self, caller: Placed) -> Bool {
  @row == caller.row + 1
    and @left.before >= caller.left.before
    and @left.after >= caller.left.after
    and @left.before + @box.total.before <= caller.left.before + caller.box.total.before
    and @left.after + @box.total.after <= caller.left.after + caller.box.total.after
}

spec fn Placed.is_root(self, root: FlameBox) -> Bool {
  identical(@box, root) and @row == 0 and @left == Counts {}
}

spec fn has_child(boxes: [Placed], caller: Placed, at: Int) -> Bool {
  any placed in boxes { placed.is_child(caller, at) }
}

spec fn has_footing(placed: Placed, boxes: [Placed], root: FlameBox) -> Bool {
  placed.is_root(root) or any caller in boxes { placed.rests_on(caller) }
}

pub type Graph { boxes: List<Placed>, rows: Size, measure: Measure, width: Int }

// `width` is in pixels.
pub fn Graph.new(root: FlameBox, measure: Measure, width: Int) -> Graph {
  // Every box of the tree is in its place, and none floats, overhangs or is above the top.
  claim any placed in result.boxes { placed.is_root(root) }
  claim every caller in result.boxes {
    every at in 0..caller.box.children.size { has_child(result.boxes, caller, at) }
  }

  claim every placed in result.boxes {
    has_footing(placed, result.boxes, root) and placed.row < result.rows
  }

  var boxes = List<Placed>(), rows: Size = 0
  var waiting: List<Placed> = [Placed { box: root, row: 0, left: Counts {} }]
  while waiting.pop() is some(placed) {
    invariant (any each in boxes { each.is_root(root) })
      or (boxes.size == 0 and waiting.size == 1 and waiting[0].is_root(root))
    invariant every caller in boxes {
      every at in 0..caller.box.children.size {
        has_child(boxes, caller, at) or has_child(waiting, caller, at)
      }
    }

    invariant every each in waiting { has_footing(each, boxes, root) }

    spec others = waiting
    var left = placed.left
    for done, child in placed.box.children {
      invariant left.before
        == placed.left.before + placed.box.children[..done].sum(each => each.total.before)
      invariant left.after
        == placed.left.after + placed.box.children[..done].sum(each => each.total.after)
      invariant others.is_prefix_of(waiting) and waiting.size == others.size + done
      invariant every at in 0..done { waiting[others.size + at].is_child(placed, at) }

      waiting.push(Placed { box: child, row: placed.row + 1, left })
      left = left.plus(child.total)
    }

    rows = max(rows, placed.row + 1)
    boxes.push(placed)
  }

  Graph { boxes, rows, measure, width }
}

pub fn Graph.height(self) -> Int { @rows * row_height }

// `ranks` has each listed culprit's place in the ranking.
pub fn Graph.draw(self, top: Int, ranks: Map<Text, Int>) -> List<Html> {
  var lines = List<Html>(), blend = Blend()
  for placed in @boxes {
    box = placed.box
    x = F64(margin) + @measure.totals.width(placed.left) * F64(@width)
    y = top + @height() - (placed.row + 1) * row_height
    width = @measure.totals.width(box.total) * F64(@width)
    shade = shades.shade_of(box, @measure.work)
    remedy = thin.remedy_for(width, box.status, shade)
    lines.push(@draw_box(box, x, y, width, shade, remedy, ranks))
    if remedy.blend_color is some(color) { blend.add(x, y, width, color) }
  }

  lines.append(blend.draw(row_height))
  lines
}

fn Graph.draw_box(
  self,
  box: FlameBox,
  x: F64,
  y: Int,
  width: F64,
  shade: Shade,
  remedy: Remedy,
  ranks: Map<Text, Int>,
) -> Html {
  // The style sheet draws a vanished box hatched, in place of its shade.
  class = if box.status is :vanished { "box vanished" } else { "box" }
  rect_class: Str? = if remedy.has_clear_outline { "thin" } else { none }

  text = label_text(name_of(box), rank_of(box, @measure.work, ranks), width - label_padding - 1.0)
  label: Html = if text.is_empty() {
    ""
  } else {
    "<text x='{pixels(x + label_padding)}' y='{y + 14}' fill='{shade.ink}'>{text}</text>"
  }

  """
    <g class="{class}"><title>{tooltip(box, @measure)}</title>
    <rect x="{pixels(x)}" y="{y}" width="{pixels(width)}" height="{row_height}" rx="2" fill="{shade.fill}" class="{rect_class}"/>{label}</g>

    """
}

// A culprit's rank goes only on those of its boxes where it grew.
fn rank_of(box: FlameBox, work: Work, ranks: Map<Text, Int>) -> Int? {
  claim result
    == if box.label is :function(name) and work.rose(box.own.before, box.own.after) {
      ranks.get(name)
    } else {
      none
    }

  :function(name) = box.label else return none
  if work.growth(box.own) > 0 { try ranks.get(name) } else { none }
}

// A rank is shown whole or not at all, and a name only if a few of its letters fit.
fn label_text(name: Str, rank: Int?, room: F64) -> Text {
  columns = drawing.columns_in(room)
  mark = if rank is some(number) { "#{number}" } else { "" }
  if columns >= mark.size + 3 { return fit("{mark} {name}".trim_start(), room) }
  if columns >= mark.size { mark } else { "" }
}

fn name_of(box: FlameBox) -> Text {
  match box.label {
    :all => "all"
    :function(name) => name
    :merged(count) => "({count.with_noun("small call", "small calls")})"
  }
}

fn tooltip(box: FlameBox, measure: Measure) -> Text {
  remark = match box.status {
    :kept => ""
    :vanished => " (vanished)"
    :new => " (new)"
  }

  "{name_of(box)}{remark}\ntotal: {wording.samples(box.total, measure)}\nown: {wording.samples(box.own, measure)}"
}
