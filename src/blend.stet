// Paints over the boxes that are narrower than a pixel, with what they add up to.
//
// A viewer blends each box into a pixel by itself, so a third of the background still shows through
// a pixel that many of them fill. And it doesn't draw one at all if its width is written as 0.00.
import markup

// `covered` is the part of a column of pixels that has boxes, and `channels` has their red, green
// and blue, each times the part that the box covers.
data Column { covered: F64 = 0.0, channels: [F64; 3] = [0.0; 3] }

// Each column goes by its left and its top.
pub type Blend { columns: Map<(Int, Int), Column> }

pub fn Blend.new() -> Blend { Blend { columns: Map() } }

// `color` is written like "#c92f24".
pub fn Blend.add(edit self, x: F64, y: Int, width: F64, color: Str) {
  require width < 1.0

  left = x.floor().to_int() else panic("a box is in the picture")
  in_first = min(width, F64(left + 1) - x)
  @cover(left, y, in_first, color)
  @cover(left + 1, y, width - in_first, color)
}

fn Blend.cover(edit self, x: Int, y: Int, part: F64, color: Str) {
  if part == 0.0 { return }
  edit column = @columns.get_or_insert((x, y), Column {})
  column.covered += part
  for at in 0..3 {
    channel = color[1 + 2 * at..3 + 2 * at].parse_digits(16) else panic("a color is in hex")
    column.channels[at] += part * F64(channel)
  }
}

fn Column.color(self) -> Text {
  channels = @channels.map(sum => (sum / @covered).round().to_int_clamped(0, 255).hex(2))
  "#{channels.join("")}"
}

pub fn Blend.draw(self, height: Int) -> List<Html> {
  var lines = List<Html>()
  for (x, y), column in @columns {
    lines.push("""
      <path class="blend" d="M{x} {y}h1v{height}h-1z" fill="{column.color()}" opacity="{column.covered.to_fixed(2)}"/>

      """)
  }

  lines
}

test "a column has its boxes' average color, as strongly as they cover it" {
  var blend = Blend()
  blend.add(7.25, 40, 0.25, "#ff0000")
  blend.add(7.5, 40, 0.75, "#00000c")
  [first, second] = blend.draw(20) else panic("expected two columns")
  expect first.text().contains(`d="M7 40h1v20h-1z" fill="#550008" opacity="0.75"`)
  expect second.text().contains(`d="M8 40h1v20h-1z" fill="#00000c" opacity="0.25"`)
}
