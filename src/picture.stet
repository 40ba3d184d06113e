// The whole SVG image: a heading, a legend, the graph and the tables.
import markup
import ./boxes { MinWidth }
import ./drawing { fit, margin }
import ./graph { Graph }
import ./profiles { Comparison }
import ./report { Report }
import ./shades { Shade }
import ./tables
import ./wording

// In pixels. The legend and the tables need the least width, and viewers refuse huge images.
pub type Width = Int where 900 <= it <= 1_000_000, "has to be from 900 to 1,000,000"

pub data Settings { title: Text, width: Width, min_box_width: Size }

const style: Html = embed "style.html"
const graph_top = 104

pub fn draw(comparison: Comparison, report: Report, settings: Settings) -> Text {
  graph_width = settings.width - 2 * margin
  root = boxes.build(comparison, MinWidth { pixels: settings.min_box_width, graph_width })
  graph = Graph(root, comparison.measure, graph_width)
  lists = tables.draw(report, graph_top + graph.height(), settings.width)
  height = lists.y + margin

  image: Html = """
    <svg xmlns="http://www.w3.org/2000/svg" width="{settings.width}" height="{height}" viewBox="0 0 {settings.width} {height}">
    {style}<rect width="100%" height="100%" fill="#ffffff"/>
    {heading(report, settings)}{legend()}{graph.draw(graph_top, report.ranks())}{lists.lines}</svg>

    """
  image.xml()
}

fn heading(report: Report, settings: Settings) -> Html {
  // The title's font is half as large again as the others.
  title = fit(settings.title, F64(settings.width - 2 * margin) / 1.5)
  """
    <text class="title" x="{margin}" y="34">{title}</text>
    <text class="note" x="{margin}" y="56">{wording.run_lengths(report.measure.totals)}. A box's width is its average share of the two runs.</text>

    """
}

fn legend() -> Html {
  left = margin + 134
  right = left + Shade.all.size * 24
  swatches = Shade.all.map(shade => swatch(left + Int(shade) * 24, shade))
  """
    <text class="note" x="{margin}" y="84">Own share: shrank</text>
    {swatches}<text class="note" x="{right + 8}" y="84">grew</text>
    <g class="vanished"><rect x="{right + 70}" y="73" width="23" height="14" rx="2"/></g>
    <text class="note" x="{right + 101}" y="84">vanished</text>

    """
}

fn swatch(x: Int, shade: Shade) -> Html {
  "<rect x='{x}' y='73' width='23' height='14' rx='2' fill='{shade.fill}'/>\n"
}
