// These tests run the real main on a simulated machine.
import server/scenarios { CommandResult, read_file, run_command, write_file }

pub const before = "main 10\nmain;parse 30\nmain;render 50\nmain;cache 10\n"
pub const after = "main 20\nmain;parse 60\nmain;parse;regex 820\nmain;render 100\n"

// Runs `scene` on a machine that has these profiles, in the files "before" and "after".
pub fn with_profiles(first: Str, second: Str, scene: fn()) {
  scenarios.run(main, autostart: false, files: [("before", first), ("after", second)], scene)
}

pub fn with_tool(scene: fn()) { with_profiles(before, after, scene) }

// Checks what's printed for these two profiles, and that a picture is saved.
pub fn expect_summary(first: Str, second: Str, options: Str, summary: Str) {
  with_profiles(first, second, () => {
    expect run_command("before after {options} -o graph.svg") == CommandResult { stdout: summary }
    expect read_file("graph.svg") is some(svg) and svg.ends_with("</svg>\n")
  })
}

pub fn refusal(exit_code: u8, message: Str) -> CommandResult {
  CommandResult { exit_code, stderr: "flamediff: {message}\n" }
}

test "either profile can come from standard input" with scenarios {
  with_tool(() => {
    expected = run_command("before after")
    expect expected.exit_code == 0 and expected.stdout.contains("100 samples before, 1,000 after")
    expect run_command("- after", input: before) == expected
    expect run_command("before -", input: after) == expected
    expect run_command("- -") == refusal(2, "only one profile can come from standard input")
  })
}

test "a byte-order mark, CR LF, blank lines and invalid UTF-8 are accepted" with scenarios {
  with_tool(() => {
    write_file("odd", concat(["\u{feff}a 1\r\n\r\nb", [0xff], " 2"]))
    write_file("plain", "a 1\nb\u{fffd} 2\n")
    expect run_command("odd after") == run_command("plain after")
  })
}

test "a bad profile is refused, with its name and line" with scenarios {
  with_tool(() => {
    write_file("bad", "a 1\n\nb 1.5\n")
    expect run_command("before bad")
      == refusal(1, "bad:3: the count has to be a whole number, from 0 to 2^63 - 1")

    write_file("huge", "a 9223372036854775807\nb 1\n")
    expect run_command("huge after") == refusal(1, "huge:2: the counts add up to over 2^63 - 1")

    write_file("empty", each("", "a 0\n"))
    expect run_command("empty after") == refusal(1, "empty: the profile has no samples")
    expect run_command("before empty") == refusal(1, "empty: the profile has no samples")
    expect run_command("before gone") == refusal(2, "\"gone\": no such file or folder")
  })
}

test "the picture is printed, or else it's saved and the ranking is printed" with scenarios {
  with_tool(() => {
    printed = run_command("before after").stdout
    expect printed.starts_with("<svg ") and printed.ends_with("</svg>\n")

    saving = run_command("before after -o out.svg")
    expect saving.exit_code == 0 and saving.stdout.contains("1  +82.00 pts")
    expect read_file("out.svg") == printed
  })
}

test "a failed run leaves the profiles and the last picture alone" with scenarios {
  with_tool(() => {
    expect run_command("before after -o ./after")
      == refusal(2, "./after: the output would replace a profile")
    expect read_file("after") == after

    write_file("out.svg", "old")
    expect run_command("- after -o out.svg", input: "bad").exit_code == 1
    expect read_file("out.svg") == "old"
    expect run_command("before after -o nowhere/out.svg").exit_code == 3
  })
}

test "a crash or a failing disk leaves the old picture or the whole new one" with scenarios {
  with_tool(() => {
    write_file("out.svg", "old")
    scenarios.check_all_or_nothing("before after -o out.svg")
  })
}

test "the options shape the picture" with scenarios {
  with_tool(() => {
    svg = run_command("before after --width 2000 --min-width 200 --title v2").stdout
    expect svg.contains(`width="2000"`) and svg.contains(">v2</text>")
    expect svg.contains("<title>(1 small call)") and not svg.contains("<title>cache (vanished)")

    // A vanished call is still listed when its box has been merged.
    expect svg.contains("<g class=\"lost\"><title>cache\n")
    expect run_command("before after {each("--width 899", "--min-width=-1", "--top=-1")}").exit_code
      == 2
  })
}

test "a name can't add markup, or a character that XML forbids" with scenarios {
  with_tool(() => {
    svg = run_command("before -", input: "</title><script>&\u{1} 1").stdout
    expect svg.contains("&lt;/title&gt;&lt;script&gt;&amp;\u{fffd}")
    expect not svg.contains("<script") and not svg.has(1)
  })
}

test "a damaged profile is drawn or refused, and never crashes" (position: u16, new_byte: u8?)
    with scenarios {
  var damaged = copy "main;é;é 12\r\n\nmain;f(a, b) 9223372036854775000\n".bytes
  at = Int(position) % damaged.size
  if new_byte is some(byte) { damaged[at] = byte } else { damaged.truncate(at) }
  with_tool(() => {
    write_file("damaged", damaged)
    run = run_command("before damaged")
    if run.exit_code == 0 {
      expect run.stdout.ends_with("</svg>\n")
    } else {
      expect run.exit_code == 1
        and run.stdout == ""
        and run.stderr.starts_with("flamediff: damaged:")
    }
  })
}

test "a new wrapper doesn't move what's under it" with scenarios {
  expect_summary(
    "main;checkout;price 400\nmain;checkout;tax 100\nmain;search 500\n",
    "main;traced;checkout;price 400\nmain;traced;checkout;tax 1100\nmain;traced;search 500\n",
    "--hide traced",
    """
      1,000 samples before, 2,000 after

      Likely culprits, by growth in their own share
      #      change  before   after  function  grew most under
      1  +45.00 pts  10.00%  55.00%  tax       main > checkout

      """,
  )
}

test "profiles that differ only in hidden wrappers show no change" with scenarios {
  expect_summary(
    "main;retry;fetch;read 300\nmain;render 100\n",
    "main;fetch;read 600\nmain;traced;render 200\n",
    "--hide retry --hide traced",
    """
      400 samples before, 800 after

      No function's own share grew

      """,
  )
}

test "a wrapper is hidden wherever it is in a stack" with scenarios {
  expect_summary(
    "start;run;traced;load;traced;parse 200\nstart;run;save 600\nstart;gc 200\n",
    "start;run;traced;load;traced;parse 500\nstart;run;save 200\nstart;gc 300\n",
    "--hide start --hide traced",
    """
      1,000 samples before, 1,000 after

      Likely culprits, by growth in their own share
      #      change  before   after  function  grew most under
      1  +30.00 pts  20.00%  50.00%  parse     run > load
      2  +10.00 pts  20.00%  30.00%  gc        (top level)

      """,
  )
}

test "hiding comes before recursion is folded" with scenarios {
  expect_summary(
    "main;walk;walk;visit 250\nmain;print 750\n",
    "main;walk;memo;walk;memo;walk;visit 400\nmain;memo;walk;visit 200\nmain;print 400\n",
    "--hide memo",
    """
      1,000 samples before, 1,000 after

      Likely culprits, by growth in their own share
      #      change  before   after  function  grew most under
      1  +35.00 pts  25.00%  60.00%  visit     main > walk

      """,
  )
}

test "--hide matches a whole name exactly, and needn't match any" with scenarios {
  expect_summary(
    "main;wrap;wrapper;Wrap;hash 100\nmain;idle 300\n",
    "main;wrap;wrapper;Wrap;hash 300\nmain;idle 100\n",
    "--hide wrap --hide absent",
    """
      400 samples before, 400 after

      Likely culprits, by growth in their own share
      #      change  before   after  function  grew most under
      1  +50.00 pts  25.00%  75.00%  hash      main > wrapper > Wrap

      """,
  )
}

test "--hide works with --work" with scenarios {
  expect_summary(
    "main;auth;retry;cache_get 200\nmain;auth;query 300\nmain;render 500\n",
    "main;auth;retry;query 1600\nmain;render 1000\n",
    "--hide retry --work 100:200",
    """
      1,000 samples before, 2,600 after
      Work: 100 before, 200 after. The same work takes 30.00% more time.

      Likely culprits, by growth in their own time
      #      change  before   after  function  grew most under
      1  +50.00 pts  30.00%  80.00%  query     main > auth
      Listed: +50.00 pts. Other growth: no change. Savings: -20.00 pts.

      Vanished calls
      before  function   was under
      20.00%  cache_get  main > auth

      """,
  )
}

test "--hide works with --unchanged" with scenarios {
  expect_summary(
    "main;parse 200\nmain;render 800\n",
    "main;traced;parse 400\nmain;traced;render 2400\n",
    "--hide traced --unchanged parse",
    """
      1,000 samples before, 2,800 after
      Work: 200 before, 400 after (samples in parse). The same work takes 40.00% more time.

      Likely culprits, by growth in their own time
      #      change  before    after  function  grew most under
      1  +40.00 pts  80.00%  120.00%  render    main
      Listed: +40.00 pts. Other growth: no change. Savings: no change.

      """,
  )
}

test "the unchanged function can't be hidden" with scenarios {
  first = "main;traced;parse 200\nmain;render 800\n"
  second = "main;traced;parse 400\nmain;render 2400\n"
  with_profiles(first, second, () => {
    hide = each("--hide traced", "--hide retry --hide traced --hide memo")
    expect run_command("before after {hide} --unchanged traced -o graph.svg")
      == refusal(2, "--hide and --unchanged can't both name traced")
    expect read_file("graph.svg") is none
  })
}

test "the picture is the one for profiles that never had the wrapper" with scenarios {
  name = each("traced", "-[Tracer:run]", "wrap<A,B>")
  with_tool(() => {
    write_file("wrapped", after.replace("main;", "{name};main;{name};"))
    expect run_command("before wrapped --hide {name}") == run_command("before after")
  })
}

test "a comment that ends in a number has no samples" with scenarios {
  expect_summary(
    "# duration: 1000\nmain;a 50\nmain;b 50\n",
    "main;a 50\nmain;b 50\n",
    "",
    "100 samples before, 100 after\n\nNo function's own share grew\n",
  )
}

test "a comment may be on any line, and any other # is part of a name" with scenarios {
  expect_summary(
    "# host web1\n#<Class:App>;run 100\n#\nmain;# odd 300\n",
    "#<Class:App>;run 200\r\n  #\tmain;old 900\r\nmain;# odd 200\r\n# end",
    "",
    """
      400 samples before, 400 after

      Likely culprits, by growth in their own share
      #      change  before   after  function  grew most under
      1  +25.00 pts  25.00%  50.00%  run       #<Class:App>

      """,
  )
}

test "comments count in a message's line number" with scenarios {
  with_profiles("# duration: 1000\n# rate: 99\nmain;a\n", after, () => {
    expect run_command("before after -o graph.svg")
      == refusal(1, "before:3: expected a stack, a space and a count, as in `main;parse;lex 12`")
  })
}

// What follows the # is any text, and may end in what looks like a count.
data Comment { place: u8, is_indented: Bool, has_tab: Bool, words: Text?, count: u16? }

fn Comment.line(self) -> Text {
  gap = if @has_tab { "\t" } else { " " }
  var line = if @is_indented { "{gap}#" } else { "#" }
  if @words is some(words) { line.add("{gap}{words.replace("\n", " ")}") }
  if @count is some(count) { line.add("{gap}{count}") }
  line
}

fn with_comments(profile: Str, comments: [Comment], line_ending: Str) -> Text {
  var lines: List<Text> = profile.lines().map(line => "{line}")
  for comment in comments {
    lines.insert(Int(comment.place) % (lines.size + 1), comment.line())
  }

  lines.join(line_ending)
}

test "comments change neither the picture nor the lists" (
  in_before: List<Comment>,
  in_after: List<Comment>,
  has_cr: Bool,
) with scenarios {
  line_ending = if has_cr { "\r\n" } else { "\n" }
  with_tool(() => {
    plain = run_command("before after -o plain.svg")
    write_file("before", with_comments(before, in_before, line_ending))
    write_file("after", with_comments(after, in_after, line_ending))
    expect plain.exit_code == 0 and run_command("before after -o commented.svg") == plain
    expect read_file("commented.svg") == read_file("plain.svg")
  })
}
