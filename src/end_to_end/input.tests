// Reading the profiles, and refusing bad ones.
import server/scenarios { read_file, run_command, write_file }
import ../main { after, before, expect_summary, refusal, with_profiles, with_tool }

test "either profile can come from standard input" with scenarios {
  with_tool(() => {
    expected = run_command("before after")
    expect expected.exit_code == 0 and expected.stdout.contains("100 samples before, 1,000 after")
    expect run_command("- after", input: before) == expected
    expect run_command("before -", input: after) == expected
    expect run_command("- -") == refusal(2, "only one profile can come from standard input")
  })
}

test "a byte-order mark, CR LF, blank lines and invalid UTF-8 are accepted" with scenarios {
  with_tool(() => {
    write_file("odd", concat(["\u{feff}a 1\r\n\r\nb", [0xff], " 2"]))
    write_file("plain", "a 1\nb\u{fffd} 2\n")
    expect run_command("odd after") == run_command("plain after")
  })
}

test "space around a name is dropped, and an empty name is [unknown]" with scenarios {
  expect_summary(
    "main; f(int, char) 100\n\nmain;;lex 100\nmain;idle 800\n",
    " main ;f(int, char)\t150\nmain;f(int, char) 150\nmain;;lex 200\n 50\nmain;idle 450",
    "",
    """
      1,000 samples before, 1,000 after

      Likely culprits, by growth in their own share
      #      change  before   after  function      grew most under
      1  +20.00 pts  10.00%  30.00%  f(int, char)  main
      2  +10.00 pts  10.00%  20.00%  lex           main > [unknown]
      3   +5.00 pts      0%   5.00%  [unknown]     (top level)

      """,
  )
}

test "a bad profile is refused, with its name and line" with scenarios {
  with_tool(() => {
    write_file("bad", "a 1\n\nb 1.5\n")
    expect run_command("before bad")
      == refusal(1, "bad:3: the count has to be a whole number, from 0 to 2^63 - 1")

    write_file("huge", "a 9223372036854775807\nb 1\n")
    expect run_command("huge after") == refusal(1, "huge:2: the counts add up to over 2^63 - 1")

    write_file("empty", each("", "a 0\n"))
    expect run_command("empty after") == refusal(1, "empty: the profile has no samples")
    expect run_command("before empty") == refusal(1, "empty: the profile has no samples")
    expect run_command("before gone") == refusal(2, "\"gone\": no such file or folder")
  })
}

test "a damaged profile is drawn or refused, and never crashes" (position: u16, new_byte: u8?)
    with scenarios {
  var damaged = copy "main;é;é 12\r\n\nmain;f(a, b) 9223372036854775000\n".bytes
  at = Int(position) % damaged.size
  if new_byte is some(byte) { damaged[at] = byte } else { damaged.truncate(at) }
  with_tool(() => {
    write_file("damaged", damaged)
    run = run_command("before damaged")
    if run.exit_code == 0 {
      expect run.stdout.ends_with("</svg>\n")
    } else {
      expect run.exit_code == 1
        and run.stdout == ""
        and run.stderr.starts_with("flamediff: damaged:")
    }
  })
}

test "a comment that ends in a number has no samples" with scenarios {
  expect_summary(
    "# duration: 1000\nmain;a 50\nmain;b 50\n",
    "main;a 50\nmain;b 50\n",
    "",
    "100 samples before, 100 after\n\nNo function's own share grew\n",
  )
}

test "a comment may be on any line, and any other # is part of a name" with scenarios {
  expect_summary(
    "# host web1\n#<Class:App>;run 100\n#\nmain;# odd 300\n",
    "#<Class:App>;run 200\r\n  #\tmain;old 900\r\nmain;# odd 200\r\n# end",
    "",
    """
      400 samples before, 400 after

      Likely culprits, by growth in their own share
      #      change  before   after  function  grew most under
      1  +25.00 pts  25.00%  50.00%  run       #<Class:App>

      """,
  )
}

test "comments count in a message's line number" with scenarios {
  with_profiles("# duration: 1000\n# rate: 99\nmain;a\n", after, () => {
    expect run_command("before after -o graph.svg")
      == refusal(1, "before:3: expected a stack, a space and a count, as in `main;parse;lex 12`")
  })
}

// What follows the # is any text, and may end in what looks like a count.
data Comment { place: u8, is_indented: Bool, has_tab: Bool, words: Text?, count: u16? }

fn Comment.line(self) -> Text {
  gap = if @has_tab { "\t" } else { " " }
  var line = if @is_indented { "{gap}#" } else { "#" }
  if @words is some(words) { line.add("{gap}{words.replace("\n", " ")}") }
  if @count is some(count) { line.add("{gap}{count}") }
  line
}

fn with_comments(profile: Str, comments: [Comment], line_ending: Str) -> Text {
  var lines: List<Text> = profile.lines().map(line => "{line}")
  for comment in comments {
    lines.insert(Int(comment.place) % (lines.size + 1), comment.line())
  }

  lines.join(line_ending)
}

test "comments change neither the picture nor the lists" (
  in_before: List<Comment>,
  in_after: List<Comment>,
  has_cr: Bool,
) with scenarios {
  line_ending = if has_cr { "\r\n" } else { "\n" }
  with_tool(() => {
    plain = run_command("before after -o plain.svg")
    write_file("before", with_comments(before, in_before, line_ending))
    write_file("after", with_comments(after, in_after, line_ending))
    expect plain.exit_code == 0 and run_command("before after -o commented.svg") == plain
    expect read_file("commented.svg") == read_file("plain.svg")
  })
}
