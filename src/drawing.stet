// What the parts of the picture have in common.
import printf
import unicode

// The font is monospaced, at 12 pixels, so a text's width is known without measuring it.
pub const char_width = 7.3
pub const margin = 20

pub fn pixels(length: F64) -> Text { length.to_fixed(2) }

// Shortens `text` until it's at most `room` pixels wide.
pub fn fit(text: Str, room: F64) -> Text {
  unicode.truncate(printf.replace_control_chars(text), columns_in(room))
}

// Like `fit`, but keeps the end.
pub fn fit_end(text: Str, room: F64) -> Text {
  unicode.truncate_start(printf.replace_control_chars(text), columns_in(room))
}

// Fills lines that are `room` pixels wide with whole sentences, each of which has to fit by itself.
pub fn wrap(sentences: [Text], room: F64) -> List<Text> {
  var lines = List<Text>()
  for sentence in sentences {
    if edit lines.last() is some(line)
        and unicode.display_width("{line} {sentence}") <= columns_in(room) {
      line.add(" {sentence}")
    } else {
      lines.push(sentence)
    }
  }

  lines
}

pub fn columns_in(room: F64) -> Int {
  (room / char_width).floor().to_int_clamped(0, Int.max_value())
}

expect fit("render", 44.0) == "render" and fit("render", 43.0) == "rend…"
expect fit_end("render", 43.0) == "…nder"
expect fit("日本語", 40.0) == "日本…" and fit("a\tb", 40.0) == "a\u{fffd}b"
expect wrap(["Ab.", "C.", "D."], 44.0) == ["Ab. C.", "D."]
expect wrap(["Ab.", "C.", "D."], 43.0) == ["Ab.", "C. D."]
