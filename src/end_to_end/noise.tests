// Which rows of the lists are marked "may be noise".
import server/scenarios
import ../main { expect_summary }

test "under --work, up to nine new samples may be noise" with scenarios {
  expect_summary(
    "main;hash 100\nmain;idle 900\n",
    "main;hash 100\nmain;idle 881\nmain;nine 9\nmain;ten 10\n",
    "--work 7:7",
    """
      1,000 samples before, 1,000 after
      Work: 7 before, 7 after. The same work takes the same time.

      Likely culprits, by growth in their own time
      #     change  before  after  function             grew most under
      1  +1.00 pts      0%  1.00%  ten                  main
      2  +0.90 pts      0%  0.90%  nine (may be noise)  main
      Listed: +1.90 pts. Other growth: no change. Savings: -1.90 pts.

      """,
  )
}

test "a vanished call may be noise, going by its callees' samples too" with scenarios {
  expect_summary(
    "main;idle 983\nmain;eight 8\nmain;nine;a 4\nmain;nine;b 5\n",
    "main;idle 1000\n",
    "",
    """
      1,000 samples before, 1,000 after

      Likely culprits, by growth in their own share
      #     change  before    after  function  grew most under
      1  +1.70 pts  98.30%  100.00%  idle      main

      Vanished calls
      before  function              was under
       0.90%  nine                  main
       0.80%  eight (may be noise)  main

      """,
  )
}

test "under --work, a vanished call is noise by the test of two rates" with scenarios {
  expect_summary(
    "main;idle 963\nmain;eighteen 18\nmain;nineteen 19\n",
    "main;idle 480\n",
    "--work 2:1",
    """
      1,000 samples before, 480 after
      Work: 2 before, 1 after. The same work takes 4.00% less time.

      No function's own time grew
      Listed: no change. Other growth: no change. Savings: -4.00 pts.

      Vanished calls
      before  function                 was under
       1.90%  nineteen                 main
       1.80%  eighteen (may be noise)  main

      """,
  )
}

test "under --unchanged, a vanished call's noise includes that of the work" with scenarios {
  expect_summary(
    "main;ref 20\nmain;idle 959\nmain;ten 10\nmain;eleven 11\n",
    "main;ref 20\nmain;idle 959\n",
    "--unchanged ref",
    """
      1,000 samples before, 979 after
      Work: 20 before, 20 after (samples in ref). The same work takes 2.10% less time.

      No function's own time grew
      Listed: no change. Other growth: no change. Savings: -2.10 pts.

      Vanished calls
      before  function            was under
       1.10%  eleven              main
       1.00%  ten (may be noise)  main

      """,
  )
}
