// The picture's style sheet, and the one color of it that the code needs too.
import markup

pub const sheet: Html = embed "style.html"

// Nothing can be interpolated into a style sheet, so this is read from it as the program is built.
pub const vanished_outline: Text = stroke_of(".vanished rect")

const source: Str = embed "style.html"

fn stroke_of(selector: Str) -> Text {
  rule = source.lines().first_where(line => line.starts_with("{selector} \{"))
    else panic("the style sheet has the rule, on a line of its own")
  (_, some(rest)) = rule.cut_text("stroke: ") else panic("the rule has a stroke")
  rest[.."#rrggbb".size]
}
