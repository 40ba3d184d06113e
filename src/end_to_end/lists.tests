// What's in the lists of culprits and vanished calls, and in what order.
import server/scenarios { CommandResult, run_command }
import ../main { expect_summary, with_profiles }

test "ties go by name, and a function that only moved vanishes but isn't ranked" with scenarios {
  first = "main;old;sort 300\nmain;old;scan 100\nmain;idle 600\n"
  second = """
    main;new;sort 300
    main;old;scan 100
    main;idle 200
    main;y;zip 100
    main;x;zip 100
    main;alloc 200
    """
  summary = """
    1,000 samples before, 1,000 after

    Likely culprits, by growth in their own share
    #      change  before   after  function  grew most under
    1  +20.00 pts      0%  20.00%  alloc     main
    2  +20.00 pts      0%  20.00%  zip       main > x

    Vanished calls
    before  function  was under
    30.00%  sort      main > old

    """

  with_profiles("", second, () => {
    expect run_command("- after -o graph.svg", input: first) == CommandResult { stdout: summary }
  })
}

test "a culprit's callers are folded, and only the nearest four are shown" with scenarios {
  expect_summary(
    "main;next;auth;next;handler 100\nmain;even;odd;base 100\nmain;idle 800\n",
    """
      main;a;b;c;d;deep 100
      main;next;auth;next;handler 300
      main;even;odd;even;odd;even;odd;base 200
      main;idle 400
      """,
    "",
    """
      1,000 samples before, 1,000 after

      Likely culprits, by growth in their own share
      #      change  before   after  function  grew most under
      1  +20.00 pts  10.00%  30.00%  handler   main > next > auth > next
      2  +10.00 pts  10.00%  20.00%  base      main > even > odd
      3  +10.00 pts      0%  10.00%  deep      … > a > b > c > d

      """,
  )
}

test "--top keeps the largest of the outermost vanished calls" with scenarios {
  expect_summary(
    """
      main;idle 600
      main;z;gone 100
      main;z 50
      main;cache;hash 60
      main;cache;copy 40
      timer 150
      """,
    "main;idle 950\nmain;z 50\n",
    "--top 2",
    """
      1,000 samples before, 1,000 after

      Likely culprits, by growth in their own share
      #      change  before   after  function  grew most under
      1  +35.00 pts  60.00%  95.00%  idle      main

      Vanished calls (2 of 3)
      before  function  was under
      15.00%  timer     (top level)
      10.00%  cache     main

      """,
  )
}

test "a call vanishes by its whole chain of callers, but not by being folded away" with scenarios {
  expect_summary(
    "even;odd;even 300\neval;leaf 200\nidle 500\n",
    "even;odd;even;odd 300\neval;call;eval;leaf 200\nidle 500\n",
    "",
    """
      1,000 samples before, 1,000 after

      Likely culprits, by growth in their own share
      #      change  before   after  function  grew most under
      1  +30.00 pts      0%  30.00%  odd       even

      Vanished calls
      before  function  was under
      20.00%  leaf      eval

      """,
  )
}
