// The whole SVG image: a heading, a legend, the graph and the tables.
import markup
import ./boxes { MinWidth }
import ./comparison { Comparison }
import ./drawing { columns_in, fit, margin, wrap }
import ./graph { Graph }
import ./report { Report }
import ./shades { Shade }
import ./style
import ./tables
import ./wording

// In pixels. The legend and the tables need the least width, and viewers refuse huge images.
pub type Width = Int where 900 <= it <= 1_000_000, "has to be from 900 to 1,000,000"

pub data Settings { title: Text, width: Width, min_box_width: Size }

const first_note_y = 56
const note_height = 18

pub fn draw(comparison: Comparison, report: Report, settings: Settings) -> Text {
  graph_width = settings.width - 2 * margin
  root = boxes.build(comparison, MinWidth { pixels: settings.min_box_width, graph_width })
  graph = Graph(root, comparison.measure, graph_width)
  notes = notes_on(report, F64(graph_width))
  legend_y = first_note_y + notes.size * note_height + 10
  graph_top = legend_y + 20
  lists = tables.draw(report, graph_top + graph.height(), settings.width)
  height = lists.y + margin

  image: Html = """
    <svg xmlns="http://www.w3.org/2000/svg" width="{settings.width}" height="{height}" viewBox="0 0 {settings.width} {height}">
    {style.sheet}<rect width="100%" height="100%" fill="#ffffff"/>
    {heading(notes, settings)}{legend(report, legend_y)}{graph.draw(graph_top, report.ranks())}{lists.lines}</svg>

    """
  image.xml()
}

// The lines below the title, which have `room` pixels.
fn notes_on(report: Report, room: F64) -> List<Html> {
  lengths = wording.run_lengths(report.measure.totals)
  widths: Html = "A box's width is its average share of the two runs."
  workload = report.workload else return ["{lengths}. {widths}"]

  var notes: List<Html> = ["{lengths}."]
  work = [wording.work_sentence(workload, columns_in(room)), wording.time_sentence(workload)]
  for line in wrap(work, room) { notes.push("{line}") }
  whole = if workload.changed_alike {
    "the whole of each run, since everything changed alike"
  } else {
    "the time that a unit of work took before"
  }

  notes.push("100% is {whole}. {widths}")
  notes
}

fn heading(notes: [Html], settings: Settings) -> List<Html> {
  // The title's font is half as large again as the others.
  title = fit(settings.title, F64(settings.width - 2 * margin) / 1.5)
  var lines: List<Html> = ["<text class=\"title\" x=\"{margin}\" y=\"34\">{title}</text>\n"]
  for at, note in notes {
    y = first_note_y + at * note_height
    lines.push("<text class=\"note\" x=\"{margin}\" y=\"{y}\">{note}</text>\n")
  }

  lines
}

// `y` is the baseline of its text.
fn legend(report: Report, y: Int) -> Html {
  left = margin + 134
  right = left + Shade.all.size * 24
  top = y - 11
  swatches = Shade.all.map(shade => swatch(left + Int(shade) * 24, top, shade))
  """
    <text class="note" x="{margin}" y="{y}">Own {wording.quantity(report.workload)}: shrank</text>
    {swatches}<text class="note" x="{right + 8}" y="{y}">grew</text>
    <g class="vanished"><rect x="{right + 70}" y="{top}" width="23" height="14" rx="2"/></g>
    <text class="note" x="{right + 101}" y="{y}">vanished</text>

    """
}

fn swatch(x: Int, y: Int, shade: Shade) -> Html {
  "<rect x='{x}' y='{y}' width='23' height='14' rx='2' fill='{shade.fill}'/>\n"
}
