# flamediff

Merges two profiles, from before and after a slowdown, into one flame graph, and points to the
functions where the extra time went.

    stet build -o tmp/flamediff
    tmp/flamediff examples/before.folded examples/after.folded -o tmp/graph.svg --top 3

That saves the picture, and prints its ranking. Without `-o`, it prints the SVG.

    8,143 samples before, 22,607 after

    Likely culprits, by growth in their own share (3 of 6)
    #      change  before   after  function       grew most under
    1  +15.10 pts      0%  15.10%  regex_compile  … > handle_request > render > template > format_price
    2   +5.85 pts   2.46%   8.31%  malloc         … > render > template > format_price > regex_compile
    3   +2.77 pts  11.13%  13.89%  socket_read    … > handle_request > auth > load_session > db_query

    Vanished calls
    before  function           was under
     8.17%  session_cache_get  main > serve > handle_request > auth

A profile has one folded stack on each line, such as `main;parse;lex 12`: the calls from the
outermost to the innermost, and then a whole number of samples. Either profile can be `-`, for
standard input. `--help` lists the options. The exit code is 1 for a bad profile, 2 for a bad command
line or a file that can't be read, and 3 if the output can't be written.

## Reading the picture
- **Everything is a share of its run,** so the runs needn't be equally long. "+15 pts" means 15
  percentage points more of the run. When one function grows, the others' shares shrink a little.
- **A box's width** is the average of its shares of the two runs. Hover over it for exact counts.
- **Its color** is the change in its *own* samples, those in which it was the function running. Red
  grew, blue shrank and gray is the same. A hatched box has vanished.
- **Recursion is folded:** `a;a;a` is drawn as `a`, and `a;b;a;b;c` as `a;b;c`.
- **Children narrower than `--min-width`** become one box, such as "(6 small calls)". That doesn't
  affect the lists below the graph.
- **Culprits** are ranked by the growth in their own share, added up over all of their callers.

## How sure it is
These are proved for every input, about the numbers that the picture is drawn from:
- A box's count is exactly its own samples plus its children's, in each run, even when tiny children
  are merged. The bottom box's count is all of the samples that were read.
- A function isn't ranked, and has no red box, unless a folded stack in which it was the one running
  took a larger share. So a caller is never blamed for what it calls.
- If every folded stack is the same share of both runs, every box is gray and nothing is ranked.
- The full ranking has just the functions whose own share grew, with their exact counts, and the
  largest growth comes first.
- Folding keeps the function that was running, hides no function, invents no call, leaves no run of
  calls that repeats straight away, and doesn't change a stack that has none.

These are only tested, mostly by reading the SVG back and comparing it with an exact model
(test/model.py): reading the files, gathering stacks that begin alike into one box, which children
count as tiny, finding vanished calls, and drawing it all. Example tests cover the strength of a
color, "grew most under", "may be noise" and the escaping of names.

Two profiles of a million stacks each, 1 GB in all, take about 20 seconds and 4 GB of memory. A stack
that's still 100,000 calls deep after folding takes 14 seconds, and a much deeper one can run out of
stack space, which stops the program.
