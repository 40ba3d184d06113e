// Reads the lines of a profile. Each lists a chain of calls from the outermost to the innermost,
// and then how often it was sampled, as in "main;parse;lex 12".
import ./counts { Count }

pub type Frames = List<Text> where it.size > 0
pub data Line { frames: Frames, count: Count }

pub table BadLine | message: Str {
  no_count        | "expected a stack, a space and a count, as in `main;parse;lex 12`"
  bad_count       | "the count has to be a whole number, from 0 to 2^63 - 1"
}

// Some profilers leave a frame, or a whole stack, empty. Those samples still belong to the run.
const unnamed = "[unknown]"

const blanks = ascii_set(" \t")

// Returns none for a blank line or a comment.
pub fn parse_line(line: Str) -> Line? {
  if line.is_blank() or is_comment(line) { return none }

  // A name may have spaces in it, as C++ signatures do, so the count is the last word.
  text = line.trim_end()
  gap = text.bytes.find_last_where(byte => blanks.has(byte)) else fail BadLine.no_count
  count = text[gap + 1..].parse_digits(10) else fail BadLine.bad_count
  Line { frames: text[..gap].split(';').map(frame => frame_name(frame)), count }
}

// The # has to be a word by itself, since a name may begin with one, as #<Class:App> does.
fn is_comment(line: Str) -> Bool {
  line.trim_start().starts_with("#") and line.words().first() == "#"
}

fn frame_name(frame: Str) -> Text {
  if frame.is_blank() { unnamed } else { frame.trim() }
}

test "a line is a chain of calls and a count" {
  expect parse_line("main;lex 12") == Line { frames: ["main", "lex"], count: 12 }
  expect parse_line(" main ; f(int, char) 2\t0 ")
    == Line { frames: ["main", "f(int, char) 2"], count: 0 }
  expect parse_line("é 9223372036854775807") == Line { frames: ["é"], count: Int.max_value() }
  expect parse_line(" \t") is none
}

test "samples with no name are kept" {
  expect parse_line("main;;lex 1") == Line { frames: ["main", "[unknown]", "lex"], count: 1 }
  expect parse_line(" 3") == Line { frames: ["[unknown]"], count: 3 }
}

test "a line keeps its samples unless its first word is just #" {
  stack = each("#a", "##", "#;a", "#<Class:App>;run", "#\u{a0}a", "a #", "a;# b", ";#")
  expect parse_line("{each("", " ")}{stack} 5")?.count == 5
}

test "a line needs a whole count" {
  expect parse_line(each("main;lex", "12", "main ")) fails :no_count
  expect parse_line("main {each("-1", "+1", "1.5", "x", "9223372036854775808")}") fails :bad_count
}
