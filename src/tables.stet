// Draws the lists of culprits and vanished calls, which go below the graph.
import markup
import ./drawing { fit, fit_end, margin, pixels }
import ./lists { Row }
import ./measure { Measure }
import ./report { Finding, Report }
import ./shades { Shade }
import ./wording

const line_height = 20

// Where the columns that have a fixed width are. Numbers are aligned on the right, and those
// that can pass 100% are kept brief enough to fit.
const rank_end = 48
const bar_start = 58
const bar_length = 90.0
const change_end = 240
const before_end = 306
const after_end = 372
const name_start = 392

// Collects markup from the top down. `y` is the baseline of the last line.
pub type Tables {
  pub readonly lines: List<Html>,
  pub readonly y: Int,
  measure: Measure,
  width: Int,
}

// `width` is the whole picture's.
pub fn draw(report: Report, top: Int, width: Int) -> Tables {
  var tables = Tables { lines: [], y: top, measure: report.measure, width }
  tables.add_heading(lists.culprits_heading(report))
  if report.culprits.first() is some(first) {
    tables.add_column_names(lists.culprit_column_names())
    for at, culprit in report.culprits { tables.add_culprit(at + 1, culprit, first) }
  }

  for line in drawing.wrap(lists.sums_sentences(report), F64(width - 2 * margin)) {
    tables.add_line(line)
  }

  if report.vanished_count > 0 { tables.add_heading(lists.vanished_heading(report)) }
  if report.vanished.size > 0 {
    tables.add_column_names(lists.vanished_column_names())
    for call in report.vanished { tables.add_vanished(call) }
  }

  tables
}

fn Tables.add_heading(edit self, heading: Str) {
  @y += 2 * line_height
  @lines.push("<text class='heading' x='{margin}' y='{@y}'>{heading}</text>\n")
}

fn Tables.add_line(edit self, line: Str) {
  @y += line_height
  @lines.push("<text class='note' x='{margin}' y='{@y}'>{line}</text>\n")
}

fn Tables.add_column_names(edit self, names: Row) {
  @y += line_height
  @lines.push("<g class='note'>{@cells(names)}</g>\n")
}

// The bar's length is in proportion to that of the `first` culprit.
fn Tables.add_culprit(edit self, rank: Int, culprit: Finding, first: Finding) {
  @y += line_height
  change = @measure.change_in(culprit.counts)
  length = bar_length * change.to_float() / @measure.change_in(first.counts).to_float()
  shade = if culprit.may_be_noise { Shade.grew } else { Shade.grew_most }
  @lines.push("""
    <g class="culprit"><title>{culprit.name}
    own: {wording.samples(culprit.counts, @measure)}</title>
    <text class="number" x="{rank_end}" y="{@y}">#{rank}</text>
    <rect x="{bar_start}" y="{@y - 10}" width="{pixels(length)}" height="12" fill="{shade.fill}"/>
    {@cells(Row.of(culprit, @measure, is_brief: true))}</g>

    """)
}

fn Tables.add_vanished(edit self, call: Finding) {
  @y += line_height
  @lines.push("""
    <g class="lost"><title>{call.name}
    total: {wording.samples(call.counts, @measure)}</title>
    {@cells(Row.of(call, @measure, is_brief: true))}</g>

    """)
}

// The name and the callers share the width that the numbers leave, and are cut short to fit.
fn Tables.cells(self, row: Row) -> Html {
  half = (@width - margin - name_start) / 2
  name_room = F64(half - margin) - F64(row.remark.size) * drawing.char_width
  """
    <text class="number" x="{change_end}" y="{@y}">{row.change}</text>
    <text class="number" x="{before_end}" y="{@y}">{row.before}</text>
    <text class="number" x="{after_end}" y="{@y}">{row.after}</text>
    <text x="{name_start}" y="{@y}">{fit(row.name, name_room)}<tspan class="note">{row.remark}</tspan></text>
    <text class="note" x="{name_start + half}" y="{@y}">{fit_end(row.callers, F64(half))}</text>
    """
}
