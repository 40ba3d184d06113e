// Hiding wrappers, with --hide.
import server/scenarios { read_file, run_command, write_file }
import ../main { after, expect_summary, refusal, with_profiles, with_tool }

test "a new wrapper doesn't move what's under it" with scenarios {
  expect_summary(
    "main;checkout;price 400\nmain;checkout;tax 100\nmain;search 500\n",
    "main;traced;checkout;price 400\nmain;traced;checkout;tax 1100\nmain;traced;search 500\n",
    "--hide traced",
    """
      1,000 samples before, 2,000 after

      Likely culprits, by growth in their own share
      #      change  before   after  function  grew most under
      1  +45.00 pts  10.00%  55.00%  tax       main > checkout

      """,
  )
}

test "profiles that differ only in hidden wrappers show no change" with scenarios {
  expect_summary(
    "main;retry;fetch;read 300\nmain;render 100\n",
    "main;fetch;read 600\nmain;traced;render 200\n",
    "--hide retry --hide traced",
    """
      400 samples before, 800 after

      No function's own share grew

      """,
  )
}

test "a wrapper is hidden wherever it is in a stack" with scenarios {
  expect_summary(
    "start;run;traced;load;traced;parse 200\nstart;run;save 600\nstart;gc 200\n",
    "start;run;traced;load;traced;parse 500\nstart;run;save 200\nstart;gc 300\n",
    "--hide start --hide traced",
    """
      1,000 samples before, 1,000 after

      Likely culprits, by growth in their own share
      #      change  before   after  function  grew most under
      1  +30.00 pts  20.00%  50.00%  parse     run > load
      2  +10.00 pts  20.00%  30.00%  gc        (top level)

      """,
  )
}

test "hiding comes before recursion is folded" with scenarios {
  expect_summary(
    "main;walk;walk;visit 250\nmain;print 750\n",
    "main;walk;memo;walk;memo;walk;visit 400\nmain;memo;walk;visit 200\nmain;print 400\n",
    "--hide memo",
    """
      1,000 samples before, 1,000 after

      Likely culprits, by growth in their own share
      #      change  before   after  function  grew most under
      1  +35.00 pts  25.00%  60.00%  visit     main > walk

      """,
  )
}

test "--hide matches a whole name exactly, and needn't match any" with scenarios {
  expect_summary(
    "main;wrap;wrapper;Wrap;hash 100\nmain;idle 300\n",
    "main;wrap;wrapper;Wrap;hash 300\nmain;idle 100\n",
    "--hide wrap --hide absent",
    """
      400 samples before, 400 after

      Likely culprits, by growth in their own share
      #      change  before   after  function  grew most under
      1  +50.00 pts  25.00%  75.00%  hash      main > wrapper > Wrap

      """,
  )
}

test "a hidden function is ranked for its own samples, but never listed as vanished"
    with scenarios {
  expect_summary(
    "main;load 800\nmain;retry 100\nmain;retry;save 100\n",
    "main;traced;load 700\nmain;traced 200\nmain;save 100\n",
    "--hide traced --hide retry",
    """
      1,000 samples before, 1,000 after

      Likely culprits, by growth in their own share
      #      change  before   after  function  grew most under
      1  +20.00 pts      0%  20.00%  traced    main

      """,
  )
}

test "--hide works with --work" with scenarios {
  expect_summary(
    "main;auth;retry;cache_get 200\nmain;auth;query 300\nmain;render 500\n",
    "main;auth;retry;query 1600\nmain;render 1000\n",
    "--hide retry --work 100:200",
    """
      1,000 samples before, 2,600 after
      Work: 100 before, 200 after. The same work takes 30.00% more time.

      Likely culprits, by growth in their own time
      #      change  before   after  function  grew most under
      1  +50.00 pts  30.00%  80.00%  query     main > auth
      Listed: +50.00 pts. Other growth: no change. Savings: -20.00 pts.

      Vanished calls
      before  function   was under
      20.00%  cache_get  main > auth

      """,
  )
}

test "--hide works with --unchanged" with scenarios {
  expect_summary(
    "main;parse 200\nmain;render 800\n",
    "main;traced;parse 400\nmain;traced;render 2400\n",
    "--hide traced --unchanged parse",
    """
      1,000 samples before, 2,800 after
      Work: 200 before, 400 after (samples in parse). The same work takes 40.00% more time.

      Likely culprits, by growth in their own time
      #      change  before    after  function  grew most under
      1  +40.00 pts  80.00%  120.00%  render    main
      Listed: +40.00 pts. Other growth: no change. Savings: no change.

      """,
  )
}

test "the unchanged function can't be hidden" with scenarios {
  first = "main;traced;parse 200\nmain;render 800\n"
  second = "main;traced;parse 400\nmain;render 2400\n"
  with_profiles(first, second, () => {
    hide = each("--hide traced", "--hide retry --hide traced --hide memo")
    expect run_command("before after {hide} --unchanged traced -o graph.svg")
      == refusal(2, "--hide and --unchanged can't both name traced")
    expect read_file("graph.svg") is none
  })
}

test "the picture is the one for profiles that never had the wrapper" with scenarios {
  name = each("traced", "-[Tracer:run]", "wrap<A,B>")
  with_tool(() => {
    write_file("wrapped", after.replace("main;", "{name};main;{name};"))
    expect run_command("before wrapped --hide {name}") == run_command("before after")
  })
}
