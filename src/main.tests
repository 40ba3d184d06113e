// These tests run the real main on a simulated machine.
import server/scenarios { CommandResult, read_file, run_command, write_file }

const before = "main 10\nmain;parse 30\nmain;render 50\nmain;cache 10\n"
const after = "main 20\nmain;parse 60\nmain;parse;regex 820\nmain;render 100\n"

// Runs `scene` on a machine that has these profiles, in the files "before" and "after".
fn with_profiles(first: Str, second: Str, scene: fn()) {
  scenarios.run(main, autostart: false, files: [("before", first), ("after", second)], scene)
}

fn with_tool(scene: fn()) { with_profiles(before, after, scene) }

// Checks what's printed for these two profiles, and that a picture is saved.
fn expect_summary(first: Str, second: Str, options: Str, summary: Str) {
  with_profiles(first, second, () => {
    expect run_command("before after {options} -o graph.svg") == CommandResult { stdout: summary }
    expect read_file("graph.svg") is some(svg) and svg.ends_with("</svg>\n")
  })
}

fn refusal(exit_code: u8, message: Str) -> CommandResult {
  CommandResult { exit_code, stderr: "flamediff: {message}\n" }
}

test "either profile can come from standard input" with scenarios {
  with_tool(() => {
    expected = run_command("before after")
    expect expected.exit_code == 0 and expected.stdout.contains("100 samples before, 1,000 after")
    expect run_command("- after", input: before) == expected
    expect run_command("before -", input: after) == expected
    expect run_command("- -") == refusal(2, "only one profile can come from standard input")
  })
}

test "a byte-order mark, CR LF, blank lines and invalid UTF-8 are accepted" with scenarios {
  with_tool(() => {
    write_file("odd", concat(["\u{feff}a 1\r\n\r\nb", [0xff], " 2"]))
    write_file("plain", "a 1\nb\u{fffd} 2\n")
    expect run_command("odd after") == run_command("plain after")
  })
}

test "a bad profile is refused, with its name and line" with scenarios {
  with_tool(() => {
    write_file("bad", "a 1\n\nb 1.5\n")
    expect run_command("before bad")
      == refusal(1, "bad:3: the count has to be a whole number, from 0 to 2^63 - 1")

    write_file("huge", "a 9223372036854775807\nb 1\n")
    expect run_command("huge after") == refusal(1, "huge:2: the counts add up to over 2^63 - 1")

    write_file("empty", each("", "a 0\n"))
    expect run_command("empty after") == refusal(1, "empty: the profile has no samples")
    expect run_command("before empty") == refusal(1, "empty: the profile has no samples")
    expect run_command("before gone") == refusal(2, "\"gone\": no such file or folder")
  })
}

test "the picture is printed, or else it's saved and the ranking is printed" with scenarios {
  with_tool(() => {
    printed = run_command("before after").stdout
    expect printed.starts_with("<svg ") and printed.ends_with("</svg>\n")

    saving = run_command("before after -o out.svg")
    expect saving.exit_code == 0 and saving.stdout.contains("1  +82.00 pts")
    expect read_file("out.svg") == printed
  })
}

test "a failed run leaves the profiles and the last picture alone" with scenarios {
  with_tool(() => {
    expect run_command("before after -o ./after")
      == refusal(2, "./after: the output would replace a profile")
    expect read_file("after") == after

    write_file("out.svg", "old")
    expect run_command("- after -o out.svg", input: "bad").exit_code == 1
    expect read_file("out.svg") == "old"
    expect run_command("before after -o nowhere/out.svg").exit_code == 3
  })
}

test "a crash or a failing disk leaves the old picture or the whole new one" with scenarios {
  with_tool(() => {
    write_file("out.svg", "old")
    scenarios.check_all_or_nothing("before after -o out.svg")
  })
}

test "the options shape the picture" with scenarios {
  with_tool(() => {
    svg = run_command("before after --width 2000 --min-width 200 --title v2").stdout
    expect svg.contains(`width="2000"`) and svg.contains(">v2</text>")
    expect svg.contains("<title>(1 small call)") and not svg.contains("<title>cache (vanished)")

    // A vanished call is still listed when its box has been merged.
    expect svg.contains("<g class=\"lost\"><title>cache\n")
    expect run_command("before after {each("--width 899", "--min-width=-1", "--top=-1")}").exit_code
      == 2
  })
}

test "a name can't add markup, or a character that XML forbids" with scenarios {
  with_tool(() => {
    svg = run_command("before -", input: "</title><script>&\u{1} 1").stdout
    expect svg.contains("&lt;/title&gt;&lt;script&gt;&amp;\u{fffd}")
    expect not svg.contains("<script") and not svg.has(1)
  })
}

test "a damaged profile is drawn or refused, and never crashes" (position: u16, new_byte: u8?)
    with scenarios {
  var damaged = copy "main;é;é 12\r\n\nmain;f(a, b) 9223372036854775000\n".bytes
  at = Int(position) % damaged.size
  if new_byte is some(byte) { damaged[at] = byte } else { damaged.truncate(at) }
  with_tool(() => {
    write_file("damaged", damaged)
    run = run_command("before damaged")
    if run.exit_code == 0 {
      expect run.stdout.ends_with("</svg>\n")
    } else {
      expect run.exit_code == 1
        and run.stdout == ""
        and run.stderr.starts_with("flamediff: damaged:")
    }
  })
}

test "an even slowdown is reported, but no function is ranked" with scenarios {
  expect_summary(
    "main;a 300\nmain;b 100\n",
    "main;a;a 200\nmain;a 400\nmain;b 200\n",
    "--work 4:5",
    """
      400 samples before, 800 after
      Work: 4 before, 5 after. The same work takes 60.00% more time.

      Everything changed alike, so no function is ranked

      """,
  )
}

test "a malformed --work is refused, and nothing is saved" with scenarios {
  work = each(
    "0:5",
    "5:0",
    "5",
    "5:",
    ":5",
    "1:2:3",
    "-1:5",
    "+1:5",
    "1.5:2",
    "1,000:2",
    "",
    "a:b",
    "1:9223372036854775808",
  )
  with_tool(() => {
    expect run_command("before after --work={work} -o graph.svg")
      == refusal(2, "--work has to be B:A, two whole numbers from 1 to 2^63 - 1")
    expect read_file("graph.svg") is none
  })
}

test "--work ranks by time, and accounts for all of the change" with scenarios {
  expect_summary(
    """
      main;search;escape 1000
      main;search;rank 6000
      main;checkout;cache_get 200
      main;checkout;sum 2500
      main;log 300
      """,
    """
      main;search;escape 1560
      main;search;rank 7200
      main;checkout;tax;compile 6000
      main;checkout;sum 2880
      main;log 384
      """,
    "--work 1000:1200 --top 2",
    """
      10,000 samples before, 18,024 after
      Work: 1,000 before, 1,200 after. The same work takes 50.20% more time.

      Likely culprits, by growth in their own time (2 of 3)
      #      change  before   after  function  grew most under
      1  +50.00 pts      0%  50.00%  compile   main > checkout > tax
      2   +3.00 pts  10.00%  13.00%  escape    main > search
      Listed: +53.00 pts. Other growth: +0.20 pts. Savings: -3.00 pts.

      Vanished calls
      before  function   was under
       2.00%  cache_get  main > checkout

      """,
  )
}

test "a faster callee leaves its caller unranked" with scenarios {
  expect_summary(
    "main;a 1000\nmain;a;b 9000\n",
    "main;a 1000\nmain;a;b 1000\n",
    "--work 1:1",
    """
      10,000 samples before, 2,000 after
      Work: 1 before, 1 after. The same work takes 80.00% less time.

      No function's own time grew
      Listed: no change. Other growth: no change. Savings: -80.00 pts.

      """,
  )
}

test "under --work, up to nine new samples may be noise" with scenarios {
  expect_summary(
    "main;hash 100\nmain;idle 900\n",
    "main;hash 100\nmain;idle 881\nmain;nine 9\nmain;ten 10\n",
    "--work 7:7",
    """
      1,000 samples before, 1,000 after
      Work: 7 before, 7 after. The same work takes the same time.

      Likely culprits, by growth in their own time
      #     change  before  after  function             grew most under
      1  +1.00 pts      0%  1.00%  ten                  main
      2  +0.90 pts      0%  0.90%  nine (may be noise)  main
      Listed: +1.90 pts. Other growth: no change. Savings: -1.90 pts.

      """,
  )
}

test "with --top 0, the sums follow the heading" with scenarios {
  expect_summary(
    "main;a 300\nmain;b 100\n",
    "main;a 900\nmain;b 200\n",
    "--work 1:2 --top 0",
    """
      400 samples before, 1,100 after
      Work: 1 before, 2 after. The same work takes 37.50% more time.

      Likely culprits, by growth in their own time (0 of 1)
      Listed: no change. Other growth: +37.50 pts. Savings: no change.

      """,
  )
}

test "--unchanged takes the work from a function's samples" with scenarios {
  expect_summary(
    """
      main;parse 100
      main;parse;expr;parse;lex 300
      main;parser 100
      main;draw;copy 400
      main;save;copy 100
      """,
    """
      main;parse;parse 200
      main;parse;expr;parse;lex 600
      main;parser 290
      main;draw;copy 1400
      main;save;copy 600
      """,
    "--unchanged parse",
    """
      1,000 samples before, 3,090 after
      Work: 400 before, 800 after (samples in parse). The same work takes 54.50% more time.

      Likely culprits, by growth in their own time
      #      change  before    after  function               grew most under
      1  +50.00 pts  50.00%  100.00%  copy                   main > draw
      2   +4.50 pts  10.00%   14.50%  parser (may be noise)  main
      Listed: +54.50 pts. Other growth: no change. Savings: no change.

      """,
  )
}

test "--unchanged needs samples in both profiles, and no --work" with scenarios {
  (options, message) = each(
    ("before after --unchanged cache", "--unchanged: after has no samples in cache"),
    ("before after --unchanged regex", "--unchanged: before has no samples in regex"),
    ("before after --unchanged pars", "--unchanged: before has no samples in pars"),
    ("some zero --unchanged parse", "--unchanged: zero has no samples in parse"),
    ("before after --unchanged parse --work 1:1", "--work and --unchanged can't both be given"),
  )

  with_tool(() => {
    write_file("some", "main;parse 5\nmain;draw 5\n")
    write_file("zero", "main;parse 0\nmain;draw 9\n")
    expect run_command("{options} -o graph.svg") == refusal(2, message)
    expect read_file("graph.svg") is none
  })
}

test "the unchanged function's name may begin with a dash" with scenarios {
  with_tool(() => {
    write_file("app", "main;-[View:draw] 5\nmain 1\n")
    expect run_command("app app --unchanged -[View:draw] -o graph.svg").stdout
      .contains("Work: 5 before, 5 after (samples in -[View:draw]). ")
  })
}

test "the picture has the work and the sums, and says what 100% is" with scenarios {
  with_tool(() => {
    svg = run_command("before after --unchanged render").stdout
    expect svg.contains(
      each(
        ">Work: 50 before, 100 after (samples in render). The same work takes 400.00% more time.<",
        ">100% is the time that a unit of work took before. ",
        ">Own time: shrank<",
        ">Listed: +410.00 pts. Other growth: no change. Savings: -10.00 pts.<",
      )
    )

    alike = run_command("before before --work 2:1").stdout
    expect alike.contains(">100% is the whole of each run") and not alike.contains("Listed")
  })
}

test "a long name is cut short in the picture, and can't add markup" with scenarios {
  with_tool(() => {
    name = "<b>{"x".repeat(200)}"
    write_file("long", "{name} 1\n")
    svg = run_command("long long --width 900 --unchanged {name}").stdout
    expect svg.contains("(samples in &lt;b&gt;xx") and svg.contains("x…).</text>")
    expect svg.contains(">The same work takes the same time.<")
  })
}

test "a new wrapper doesn't move what's under it" with scenarios {
  expect_summary(
    "main;checkout;price 400\nmain;checkout;tax 100\nmain;search 500\n",
    "main;traced;checkout;price 400\nmain;traced;checkout;tax 1100\nmain;traced;search 500\n",
    "--hide traced",
    """
      1,000 samples before, 2,000 after

      Likely culprits, by growth in their own share
      #      change  before   after  function  grew most under
      1  +45.00 pts  10.00%  55.00%  tax       main > checkout

      """,
  )
}

test "profiles that differ only in hidden wrappers show no change" with scenarios {
  expect_summary(
    "main;retry;fetch;read 300\nmain;render 100\n",
    "main;fetch;read 600\nmain;traced;render 200\n",
    "--hide retry --hide traced",
    """
      400 samples before, 800 after

      No function's own share grew

      """,
  )
}

test "a wrapper is hidden wherever it is in a stack" with scenarios {
  expect_summary(
    "start;run;traced;load;traced;parse 200\nstart;run;save 600\nstart;gc 200\n",
    "start;run;traced;load;traced;parse 500\nstart;run;save 200\nstart;gc 300\n",
    "--hide start --hide traced",
    """
      1,000 samples before, 1,000 after

      Likely culprits, by growth in their own share
      #      change  before   after  function  grew most under
      1  +30.00 pts  20.00%  50.00%  parse     run > load
      2  +10.00 pts  20.00%  30.00%  gc        (top level)

      """,
  )
}

test "hiding comes before recursion is folded" with scenarios {
  expect_summary(
    "main;walk;walk;visit 250\nmain;print 750\n",
    "main;walk;memo;walk;memo;walk;visit 400\nmain;memo;walk;visit 200\nmain;print 400\n",
    "--hide memo",
    """
      1,000 samples before, 1,000 after

      Likely culprits, by growth in their own share
      #      change  before   after  function  grew most under
      1  +35.00 pts  25.00%  60.00%  visit     main > walk

      """,
  )
}

test "--hide matches a whole name exactly, and needn't match any" with scenarios {
  expect_summary(
    "main;wrap;wrapper;Wrap;hash 100\nmain;idle 300\n",
    "main;wrap;wrapper;Wrap;hash 300\nmain;idle 100\n",
    "--hide wrap --hide absent",
    """
      400 samples before, 400 after

      Likely culprits, by growth in their own share
      #      change  before   after  function  grew most under
      1  +50.00 pts  25.00%  75.00%  hash      main > wrapper > Wrap

      """,
  )
}

test "--hide works with --work" with scenarios {
  expect_summary(
    "main;auth;retry;cache_get 200\nmain;auth;query 300\nmain;render 500\n",
    "main;auth;retry;query 1600\nmain;render 1000\n",
    "--hide retry --work 100:200",
    """
      1,000 samples before, 2,600 after
      Work: 100 before, 200 after. The same work takes 30.00% more time.

      Likely culprits, by growth in their own time
      #      change  before   after  function  grew most under
      1  +50.00 pts  30.00%  80.00%  query     main > auth
      Listed: +50.00 pts. Other growth: no change. Savings: -20.00 pts.

      Vanished calls
      before  function   was under
      20.00%  cache_get  main > auth

      """,
  )
}

test "--hide works with --unchanged" with scenarios {
  expect_summary(
    "main;parse 200\nmain;render 800\n",
    "main;traced;parse 400\nmain;traced;render 2400\n",
    "--hide traced --unchanged parse",
    """
      1,000 samples before, 2,800 after
      Work: 200 before, 400 after (samples in parse). The same work takes 40.00% more time.

      Likely culprits, by growth in their own time
      #      change  before    after  function  grew most under
      1  +40.00 pts  80.00%  120.00%  render    main
      Listed: +40.00 pts. Other growth: no change. Savings: no change.

      """,
  )
}

test "the unchanged function can't be hidden" with scenarios {
  first = "main;traced;parse 200\nmain;render 800\n"
  second = "main;traced;parse 400\nmain;render 2400\n"
  with_profiles(first, second, () => {
    hide = each("--hide traced", "--hide retry --hide traced --hide memo")
    expect run_command("before after {hide} --unchanged traced -o graph.svg")
      == refusal(2, "--hide and --unchanged can't both name traced")
    expect read_file("graph.svg") is none
  })
}

test "the picture is the one for profiles that never had the wrapper" with scenarios {
  name = each("traced", "-[Tracer:run]", "wrap<A,B>")
  with_tool(() => {
    write_file("wrapped", after.replace("main;", "{name};main;{name};"))
    expect run_command("before wrapped --hide {name}") == run_command("before after")
  })
}

test "a comment that ends in a number has no samples" with scenarios {
  expect_summary(
    "# duration: 1000\nmain;a 50\nmain;b 50\n",
    "main;a 50\nmain;b 50\n",
    "",
    "100 samples before, 100 after\n\nNo function's own share grew\n",
  )
}

test "a comment may be on any line, and any other # is part of a name" with scenarios {
  expect_summary(
    "# host web1\n#<Class:App>;run 100\n#\nmain;# odd 300\n",
    "#<Class:App>;run 200\r\n  #\tmain;old 900\r\nmain;# odd 200\r\n# end",
    "",
    """
      400 samples before, 400 after

      Likely culprits, by growth in their own share
      #      change  before   after  function  grew most under
      1  +25.00 pts  25.00%  50.00%  run       #<Class:App>

      """,
  )
}

test "comments count in a message's line number" with scenarios {
  with_profiles("# duration: 1000\n# rate: 99\nmain;a\n", after, () => {
    expect run_command("before after -o graph.svg")
      == refusal(1, "before:3: expected a stack, a space and a count, as in `main;parse;lex 12`")
  })
}

// What follows the # is any text, and may end in what looks like a count.
data Comment { place: u8, is_indented: Bool, has_tab: Bool, words: Text?, count: u16? }

fn Comment.line(self) -> Text {
  gap = if @has_tab { "\t" } else { " " }
  var line = if @is_indented { "{gap}#" } else { "#" }
  if @words is some(words) { line.add("{gap}{words.replace("\n", " ")}") }
  if @count is some(count) { line.add("{gap}{count}") }
  line
}

fn with_comments(profile: Str, comments: [Comment], line_ending: Str) -> Text {
  var lines: List<Text> = profile.lines().map(line => "{line}")
  for comment in comments {
    lines.insert(Int(comment.place) % (lines.size + 1), comment.line())
  }

  lines.join(line_ending)
}

test "comments change neither the picture nor the lists" (
  in_before: List<Comment>,
  in_after: List<Comment>,
  has_cr: Bool,
) with scenarios {
  line_ending = if has_cr { "\r\n" } else { "\n" }
  with_tool(() => {
    plain = run_command("before after -o plain.svg")
    write_file("before", with_comments(before, in_before, line_ending))
    write_file("after", with_comments(after, in_after, line_ending))
    expect plain.exit_code == 0 and run_command("before after -o commented.svg") == plain
    expect read_file("commented.svg") == read_file("plain.svg")
  })
}

test "a vanished call may be noise, going by its callees' samples too" with scenarios {
  expect_summary(
    "main;idle 983\nmain;eight 8\nmain;nine;a 4\nmain;nine;b 5\n",
    "main;idle 1000\n",
    "",
    """
      1,000 samples before, 1,000 after

      Likely culprits, by growth in their own share
      #     change  before    after  function  grew most under
      1  +1.70 pts  98.30%  100.00%  idle      main

      Vanished calls
      before  function              was under
       0.90%  nine                  main
       0.80%  eight (may be noise)  main

      """,
  )
}

test "under --work, a vanished call is noise by the test of two rates" with scenarios {
  expect_summary(
    "main;idle 963\nmain;eighteen 18\nmain;nineteen 19\n",
    "main;idle 480\n",
    "--work 2:1",
    """
      1,000 samples before, 480 after
      Work: 2 before, 1 after. The same work takes 4.00% less time.

      No function's own time grew
      Listed: no change. Other growth: no change. Savings: -4.00 pts.

      Vanished calls
      before  function                 was under
       1.90%  nineteen                 main
       1.80%  eighteen (may be noise)  main

      """,
  )
}

test "under --unchanged, a vanished call's noise includes that of the work" with scenarios {
  expect_summary(
    "main;ref 20\nmain;idle 959\nmain;ten 10\nmain;eleven 11\n",
    "main;ref 20\nmain;idle 959\n",
    "--unchanged ref",
    """
      1,000 samples before, 979 after
      Work: 20 before, 20 after (samples in ref). The same work takes 2.10% less time.

      No function's own time grew
      Listed: no change. Other growth: no change. Savings: -2.10 pts.

      Vanished calls
      before  function            was under
       1.10%  eleven              main
       1.00%  ten (may be noise)  main

      """,
  )
}

test "a half is always rounded up" with scenarios {
  expect_summary(
    "main;idle 743\nmain;old 57\n",
    "main;idle 618\nmain;a 57\nmain;b 125\n",
    "",
    """
      800 samples before, 800 after

      Likely culprits, by growth in their own share
      #      change  before   after  function  grew most under
      1  +15.63 pts      0%  15.63%  b         main
      2   +7.13 pts      0%   7.13%  a         main

      Vanished calls
      before  function  was under
       7.13%  old       main

      """,
  )
}

test "the overall change and the sums round a half away from zero" with scenarios {
  expect_summary(
    "main;idle 743\nmain;old 57\n",
    "main;idle 743\nmain;new 114\n",
    "--work 1:1",
    """
      800 samples before, 857 after
      Work: 1 before, 1 after. The same work takes 7.13% more time.

      Likely culprits, by growth in their own time
      #      change  before   after  function  grew most under
      1  +14.25 pts      0%  14.25%  new       main
      Listed: +14.25 pts. Other growth: no change. Savings: -7.13 pts.

      Vanished calls
      before  function  was under
       7.13%  old       main

      """,
  )
}

test "a number with an exponent is rounded only once" with scenarios {
  with_profiles("a 1\nb 999\n", "a 123499996\n", () => {
    svg = run_command("before after --work 1:1").stdout
    expect svg.contains("(12349999.60%)") and svg.contains(">1.23e7%<")
  })
}
