// Comparing the time for the same work, with --work and --unchanged.
import server/scenarios { read_file, run_command, write_file }
import ../main { expect_summary, refusal, with_tool }

test "--work ranks by time, and accounts for all of the change" with scenarios {
  expect_summary(
    """
      main;search;escape 1000
      main;search;rank 6000
      main;checkout;cache_get 200
      main;checkout;sum 2500
      main;log 300
      """,
    """
      main;search;escape 1560
      main;search;rank 7200
      main;checkout;tax;compile 6000
      main;checkout;sum 2880
      main;log 384
      """,
    "--work 1000:1200 --top 2",
    """
      10,000 samples before, 18,024 after
      Work: 1,000 before, 1,200 after. The same work takes 50.20% more time.

      Likely culprits, by growth in their own time (2 of 3)
      #      change  before   after  function  grew most under
      1  +50.00 pts      0%  50.00%  compile   main > checkout > tax
      2   +3.00 pts  10.00%  13.00%  escape    main > search
      Listed: +53.00 pts. Other growth: +0.20 pts. Savings: -3.00 pts.

      Vanished calls
      before  function   was under
       2.00%  cache_get  main > checkout

      """,
  )
}

test "a faster callee leaves its caller unranked" with scenarios {
  expect_summary(
    "main;a 1000\nmain;a;b 9000\n",
    "main;a 1000\nmain;a;b 1000\n",
    "--work 1:1",
    """
      10,000 samples before, 2,000 after
      Work: 1 before, 1 after. The same work takes 80.00% less time.

      No function's own time grew
      Listed: no change. Other growth: no change. Savings: -80.00 pts.

      """,
  )
}

test "with --top 0, the sums follow the heading" with scenarios {
  expect_summary(
    "main;a 300\nmain;b 100\n",
    "main;a 900\nmain;b 200\n",
    "--work 1:2 --top 0",
    """
      400 samples before, 1,100 after
      Work: 1 before, 2 after. The same work takes 37.50% more time.

      Likely culprits, by growth in their own time (0 of 1)
      Listed: no change. Other growth: +37.50 pts. Savings: no change.

      """,
  )
}

test "an even slowdown is reported, but no function is ranked" with scenarios {
  expect_summary(
    "main;a 300\nmain;b 100\n",
    "main;a;a 200\nmain;a 400\nmain;b 200\n",
    "--work 4:5",
    """
      400 samples before, 800 after
      Work: 4 before, 5 after. The same work takes 60.00% more time.

      Everything changed alike, so no function is ranked

      """,
  )
}

test "a malformed --work is refused, and nothing is saved" with scenarios {
  work = each(
    "0:5",
    "5:0",
    "5",
    "5:",
    ":5",
    "1:2:3",
    "-1:5",
    "+1:5",
    "1.5:2",
    "1,000:2",
    "",
    "a:b",
    "1:9223372036854775808",
  )
  with_tool(() => {
    expect run_command("before after --work={work} -o graph.svg")
      == refusal(2, "--work has to be B:A, two whole numbers from 1 to 2^63 - 1")
    expect read_file("graph.svg") is none
  })
}

test "--unchanged takes the work from a function's samples" with scenarios {
  expect_summary(
    """
      main;parse 100
      main;parse;expr;parse;lex 300
      main;parser 100
      main;draw;copy 400
      main;save;copy 100
      """,
    """
      main;parse;parse 200
      main;parse;expr;parse;lex 600
      main;parser 290
      main;draw;copy 1400
      main;save;copy 600
      """,
    "--unchanged parse",
    """
      1,000 samples before, 3,090 after
      Work: 400 before, 800 after (samples in parse). The same work takes 54.50% more time.

      Likely culprits, by growth in their own time
      #      change  before    after  function               grew most under
      1  +50.00 pts  50.00%  100.00%  copy                   main > draw
      2   +4.50 pts  10.00%   14.50%  parser (may be noise)  main
      Listed: +54.50 pts. Other growth: no change. Savings: no change.

      """,
  )
}

test "--unchanged needs samples in both profiles, and no --work" with scenarios {
  (options, message) = each(
    ("before after --unchanged cache", "--unchanged: after has no samples in cache"),
    ("before after --unchanged regex", "--unchanged: before has no samples in regex"),
    ("before after --unchanged pars", "--unchanged: before has no samples in pars"),
    ("some zero --unchanged parse", "--unchanged: zero has no samples in parse"),
    ("before after --unchanged parse --work 1:1", "--work and --unchanged can't both be given"),
  )

  with_tool(() => {
    write_file("some", "main;parse 5\nmain;draw 5\n")
    write_file("zero", "main;parse 0\nmain;draw 9\n")
    expect run_command("{options} -o graph.svg") == refusal(2, message)
    expect read_file("graph.svg") is none
  })
}

test "the unchanged function's name may begin with a dash" with scenarios {
  with_tool(() => {
    write_file("app", "main;-[View:draw] 5\nmain 1\n")
    expect run_command("app app --unchanged -[View:draw] -o graph.svg").stdout
      .contains("Work: 5 before, 5 after (samples in -[View:draw]). ")
  })
}

test "the picture has the work and the sums, and says what 100% is" with scenarios {
  with_tool(() => {
    svg = run_command("before after --unchanged render").stdout
    expect svg.contains(
      each(
        ">Work: 50 before, 100 after (samples in render). The same work takes 400.00% more time.<",
        ">100% is the time that a unit of work took before. ",
        ">Own time: shrank<",
        ">Listed: +410.00 pts. Other growth: no change. Savings: -10.00 pts.<",
      )
    )

    alike = run_command("before before --work 2:1").stdout
    expect alike.contains(">100% is the whole of each run") and not alike.contains("Listed")
  })
}

test "a long name is cut short in the picture, and can't add markup" with scenarios {
  with_tool(() => {
    name = "<b>{"x".repeat(200)}"
    write_file("long", "{name} 1\n")
    svg = run_command("long long --width 900 --unchanged {name}").stdout
    expect svg.contains("(samples in &lt;b&gt;xx") and svg.contains("x…).</text>")
    expect svg.contains(">The same work takes the same time.<")
  })
}
