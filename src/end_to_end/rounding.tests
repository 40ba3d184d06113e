// How the numbers in the lists are rounded.
import server/scenarios { run_command }
import ../main { expect_summary, with_profiles }

test "a half is always rounded up" with scenarios {
  expect_summary(
    "main;idle 743\nmain;old 57\n",
    "main;idle 618\nmain;a 57\nmain;b 125\n",
    "",
    """
      800 samples before, 800 after

      Likely culprits, by growth in their own share
      #      change  before   after  function  grew most under
      1  +15.63 pts      0%  15.63%  b         main
      2   +7.13 pts      0%   7.13%  a         main

      Vanished calls
      before  function  was under
       7.13%  old       main

      """,
  )
}

test "the overall change and the sums round a half away from zero" with scenarios {
  expect_summary(
    "main;idle 743\nmain;old 57\n",
    "main;idle 743\nmain;new 114\n",
    "--work 1:1",
    """
      800 samples before, 857 after
      Work: 1 before, 1 after. The same work takes 7.13% more time.

      Likely culprits, by growth in their own time
      #      change  before   after  function  grew most under
      1  +14.25 pts      0%  14.25%  new       main
      Listed: +14.25 pts. Other growth: no change. Savings: -7.13 pts.

      Vanished calls
      before  function  was under
       7.13%  old       main

      """,
  )
}

test "a number with an exponent is rounded only once" with scenarios {
  with_profiles("a 1\nb 999\n", "a 123499996\n", () => {
    svg = run_command("before after --work 1:1").stdout
    expect svg.contains("(12349999.60%)") and svg.contains(">1.23e7%<")
  })
}

test "a value under 0.01 is written <0.01, even if it's nearer to 0.01" with scenarios {
  expect_summary(
    "main;idle 99991\nmain;old 9\n",
    "main;idle 99981\nmain;nine 9\nmain;ten 10\n",
    "",
    """
      100,000 samples before, 100,000 after

      Likely culprits, by growth in their own share
      #      change  before   after  function  grew most under
      1   +0.01 pts      0%   0.01%  ten       main
      2  +<0.01 pts      0%  <0.01%  nine      main

      Vanished calls
      before  function  was under
      <0.01%  old       main

      """,
  )
}
