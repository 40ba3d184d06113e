// Lays out the boxes, and draws them.
import markup
import ./boxes { FlameBox }
import ./counts { Counts, Totals }
import ./drawing { fit, margin, pixels }
import ./shades
import ./wording

const row_height = 20
const label_padding = 4.0

// `left` is all of the samples to the box's left. Its edges come from those exact counts, so
// rounding can't build up along a row, or push a child past the edge of its caller.
data Placed { box: read FlameBox, row: Size, left: Counts }

pub type Graph { boxes: List<Placed>, rows: Size, totals: Totals, width: Int }

// `width` is in pixels.
pub fn Graph.new(root: FlameBox, totals: Totals, width: Int) -> Graph {
  var boxes = List<Placed>(), rows: Size = 0
  var waiting: List<Placed> = [Placed { box: root, row: 0, left: Counts {} }]
  while waiting.pop() is some(placed) {
    var left = placed.left
    for child in placed.box.children {
      waiting.push(Placed { box: child, row: placed.row + 1, left })
      left = left.plus(child.total)
    }

    rows = max(rows, placed.row + 1)
    boxes.push(placed)
  }

  Graph { boxes, rows, totals, width }
}

pub fn Graph.height(self) -> Int { @rows * row_height }

// `ranks` has each listed culprit's place in the ranking.
pub fn Graph.draw(self, top: Int, ranks: Map<Text, Int>) -> List<Html> {
  @boxes.map(placed => @draw_box(placed, top, ranks))
}

fn Graph.draw_box(self, placed: Placed, top: Int, ranks: Map<Text, Int>) -> Html {
  box = placed.box
  x = F64(margin) + @totals.width(placed.left) * F64(@width)
  y = top + @height() - (placed.row + 1) * row_height
  width = @totals.width(box.total) * F64(@width)
  shade = shades.shade_of(box, @totals)

  // The style sheet draws a vanished box hatched, in place of its shade.
  class = if box.total.has_vanished() { "box vanished" } else { "box" }

  text = label_text(name_of(box), rank_of(box, @totals, ranks), width - label_padding - 1.0)
  label: Html = if text.is_empty() {
    ""
  } else {
    "<text x='{pixels(x + label_padding)}' y='{y + 14}' fill='{shade.ink}'>{text}</text>"
  }

  """
    <g class="{class}"><title>{tooltip(box, @totals)}</title>
    <rect x="{pixels(x)}" y="{y}" width="{pixels(width)}" height="{row_height}" rx="2" fill="{shade.fill}"/>{label}</g>

    """
}

// A culprit's rank goes only on those of its boxes where it grew.
fn rank_of(box: FlameBox, totals: Totals, ranks: Map<Text, Int>) -> Int? {
  claim result
    == if box.label is :function(name) and totals.share_rose(box.own.before, box.own.after) {
      ranks.get(name)
    } else {
      none
    }

  :function(name) = box.label else return none
  if totals.growth(box.own) > 0 { try ranks.get(name) } else { none }
}

// A rank is shown whole or not at all, and a name only if a few of its letters fit.
fn label_text(name: Str, rank: Int?, room: F64) -> Text {
  columns = drawing.columns_in(room)
  mark = if rank is some(number) { "#{number}" } else { "" }
  if columns >= mark.size + 3 { return fit("{mark} {name}".trim_start(), room) }
  if columns >= mark.size { mark } else { "" }
}

fn name_of(box: FlameBox) -> Text {
  match box.label {
    :all => "all"
    :function(name) => name
    :merged(count) => "({count.with_noun("small call", "small calls")})"
  }
}

fn tooltip(box: FlameBox, totals: Totals) -> Text {
  remark = if box.total.has_vanished() {
    " (vanished)"
  } else if box.total.before == 0 {
    " (new)"
  } else {
    ""
  }

  "{name_of(box)}{remark}\ntotal: {wording.samples(box.total, totals)}\nown: {wording.samples(box.own, totals)}"
}
