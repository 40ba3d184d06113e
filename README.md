# flamediff

Merges two profiles, from before and after a slowdown, into one flame graph, and points to the
functions where the extra time went.

    stet build -o tmp/flamediff
    tmp/flamediff examples/before.folded examples/after.folded -o tmp/graph.svg --top 3

That saves the picture, and prints its ranking. Without `-o`, it prints the SVG.

    8,143 samples before, 22,607 after

    Likely culprits, by growth in their own share (3 of 6)
    #      change  before   after  function       grew most under
    1  +15.10 pts      0%  15.10%  regex_compile  … > handle_request > render > template > format_price
    2   +5.85 pts   2.46%   8.31%  malloc         … > render > template > format_price > regex_compile
    3   +2.77 pts  11.13%  13.89%  socket_read    … > handle_request > auth > load_session > db_query

    Vanished calls
    before  function           was under
     8.17%  session_cache_get  main > serve > handle_request > auth

A profile has one folded stack on each line, such as `main;parse;lex 12`: the calls from the
outermost to the innermost, and then a whole number of samples. Either profile can be `-`, for
standard input. `--help` lists the options. The exit code is 1 for a bad profile, 2 for a bad command
line or a file that can't be read, and 3 if the output can't be written.

## Reading the picture
- **Everything is a share of its run,** so the runs needn't be equally long. "+15 pts" means 15
  percentage points more of the run. When one function grows, the others' shares shrink a little.
- **A box's width** is the average of its shares of the two runs. Hover over it for exact counts.
- **Its color** is the change in its *own* samples, those in which it was the function running. Red
  grew, blue shrank and gray is the same. A hatched box has vanished.
- **Recursion is folded:** `a;a;a` is drawn as `a`, and `a;b;a;b;c` as `a;b;c`.
- **Children narrower than `--min-width`** become one box, such as "(6 small calls)". Its color is
  the change in all that it holds. Merging doesn't affect the lists below the graph.
- **Culprits** are ranked by the growth in their own share, added up over all of their callers.

## How sure it is
The proofs start at the profiles' lines once each is parsed, before any folding or merging. They end
at the numbers and names that the picture and the lists are written from. In between, these are
proved for every input:
- **No sample is lost or counted twice.** Each folded stack appears once, in sorted order, with the
  samples of just the lines that fold to it. Every function keeps its own samples.
- **A box's count is exactly its own samples plus its children's,** in each run, even when tiny
  children are merged. The bottom box's count is all of the samples.
- **Each call that's at least `--min-width` wide has exactly one box,** with all of its samples, and
  children are in order of name. The rest are merged into at most one box, which comes last.
- **Every box is placed one row above its caller,** just right of its earlier siblings, and doesn't
  stick out. That's in samples, and not yet in pixels.
- **A caller is never blamed for what it calls.** A function isn't ranked, and has no red box, unless
  a stack that ends in it, as it's written in the profiles, took a larger share.
- **Identical proportions show no change.** If every stack, as it's written, is the same share of
  both profiles, every box is gray and nothing is ranked.
- **A color** is red just when the box's own share grew, and steps up at exactly 10%, 30% and 55%.
- **The ranking** has just the functions whose own share grew, each once, with their exact counts.
  The largest growth comes first, and ties go by name. `--top` keeps the first of them, and the
  report has the full count. The rank that's chosen for a box is its function's place in that list,
  and only a box where it grew gets one.
- **"Grew most under"** leads to a stack in which the culprit was running and grew, and it grew no
  more in any other.
- **The vanished calls** are exactly the outermost calls in the folded stacks from before that no
  sample after passes through, even in recursion that's folded away. Each comes once, with all of its
  folded stacks' samples, largest first. `--top` keeps the first of them.
- **Folding** keeps the function that was running, hides no function, invents no call, leaves no run
  of calls that repeats straight away, and doesn't change a stack that has none.
- **Nothing is saved** until the check that `-o` isn't a profile has passed and the picture is drawn.

The proofs are about runs that finish. They don't rule out an overflow or an index that's out of
range, which is checked at run time and would stop the program.

These are only tested, mostly by reading the SVG and the printed lists back and comparing them with
an exact model (test/model.py):
- reading and parsing the files, and passing the options and each step's results on to the next;
- writing it all out: pixels, color codes, percentages, labels, headings, and that no box is drawn
  twice;
- which boxes are hatched, or marked "(new)";
- the number in "(6 small calls)", "may be noise", and ties in "grew most under" and among vanished
  calls.

Example tests cover the escaping of names and the exit codes. A script tries links, redirections and
descriptors, to test that `-o` doesn't replace a profile and that the picture arrives intact. Nothing
protects a profile that comes through a pipe. A simulation kills a run, cuts its power and fails
its disk, to test that it leaves either the old picture or the whole new one. Another script tests
that deep stacks take about as long as the same number of frames in shallow ones.

Two profiles of a million stacks each, 1 GB in all, take about 20 seconds and 4 GB of memory. If every
stack has mutual recursion and few begin alike, allow up to three times as much of each. A stack
that's still 100,000 calls deep after folding takes under a second, and one of about 115,000 runs out
of stack space, which stops the program.
