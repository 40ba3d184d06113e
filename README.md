# flamediff

Merges two profiles, from before and after a slowdown, into one flame graph, and points to the
functions where the extra time went.

    stet build -o tmp/flamediff
    tmp/flamediff examples/before.folded examples/after.folded -o tmp/graph.svg --top 3

That saves the picture, and prints its ranking. Without `-o`, it prints the SVG.

    8,143 samples before, 22,607 after

    Likely culprits, by growth in their own share (3 of 6)
    #      change  before   after  function       grew most under
    1  +15.10 pts      0%  15.10%  regex_compile  … > handle_request > render > template > format_price
    2   +5.85 pts   2.46%   8.31%  malloc         … > render > template > format_price > regex_compile
    3   +2.77 pts  11.13%  13.89%  socket_read    … > handle_request > auth > load_session > db_query

    Vanished calls
    before  function           was under
     8.17%  session_cache_get  main > serve > handle_request > auth

A profile has one folded stack on each line, such as `main;parse;lex 12`: the calls from the
outermost to the innermost, and then a whole number of samples. A line whose first word is just `#`
is a comment, and any other `#` is part of a name. Either profile can be `-`, for standard input.
`--help` lists the options. The exit code is 1 for a bad profile, 2 for a bad command line or a file
that can't be read, and 3 if the output can't be written.

## Comparing the time for the same work
Shares can mislead. A large regression hides a smaller one, and when a function gets faster, its
caller's share rises. If you know how much work each run did, say so in one of two ways:
- `--work B:A` is the work before and after, such as the requests served. **Both runs have to be
  sampled at the same rate,** or the difference in rate is reported as a change in time.
- `--unchanged NAME` is a function that you know didn't change. A run's work is its samples with
  exactly that name anywhere in the stack. **If NAME did change, that skews everything.** So does a
  change in what it calls, or in how often it's called for the same work.

For example:

    tmp/flamediff examples/before.folded examples/after.folded -o tmp/graph.svg --top 3 --work 1000:2200

    8,143 samples before, 22,607 after
    Work: 1,000 before, 2,200 after. The same work takes 26.19% more time.

    Likely culprits, by growth in their own time (3 of 20)
    #      change  before   after  function       grew most under
    1  +19.05 pts      0%  19.05%  regex_compile  … > handle_request > render > template > format_price
    2   +8.03 pts   2.46%  10.48%  malloc         … > handle_request > list_orders > db_query > decode_row
    3   +6.41 pts  11.13%  17.53%  socket_read    … > handle_request > auth > load_session > db_query
    Listed: +33.49 pts. Other growth: +5.37 pts. Savings: -12.67 pts.

    Vanished calls
    before  function           was under
     8.17%  session_cache_get  main > serve > handle_request > auth

100% is now the time that a unit of work took before, so "after" may pass it. The ranking, the colors
and the percentages all go by that, and the widths stay as they were. The line of sums splits the
overall change among the listed culprits, those past `--top` and the functions that shrank.

If every folded stack is the same share of both runs, an overall change points at the machine and not
at a function. It's still reported, but nothing is ranked and the boxes show shares.

## Hiding wrappers
When a release adds a tracing or retry wrapper, all that's under it is drawn twice, once as vanished
and once as new. `--hide NAME` takes that function out of both profiles, so what it calls rests
directly on its caller. With `--hide traced`, `main;traced;load;traced;parse` is read as
`main;load;parse`. It can be repeated, and also makes room in "grew most under":

    tmp/flamediff examples/before.folded examples/after.folded -o tmp/graph.svg --top 3 \
      --hide serve --hide handle_request --hide template

    8,143 samples before, 22,607 after

    Likely culprits, by growth in their own share (3 of 6)
    #      change  before   after  function       grew most under
    1  +15.10 pts      0%  15.10%  regex_compile  main > render > format_price
    2   +5.85 pts   2.46%   8.31%  malloc         main > render > format_price > regex_compile
    3   +2.77 pts  11.13%  13.89%  socket_read    main > auth > load_session > db_query

    Vanished calls
    before  function           was under
     8.17%  session_cache_get  main > auth

- NAME is a whole name, matched exactly. One that's in neither profile is no error.
- Hiding comes before recursion is folded, so with `--hide memo`, `walk;memo;walk` is drawn as `walk`.
- **A hidden function keeps its own samples,** so that its caller isn't blamed for them. `main;traced`
  stays as it is, and `traced` is ranked if they grow. It's never listed as a vanished call.
- It works with `--work` and `--unchanged`, but can't hide the function that `--unchanged` names.

## Reading the picture
- **Everything is a share of its run,** unless you give the work, so the runs needn't be equally
  long. "+15 pts" means 15 percentage points more of the run. When one function grows, the others'
  shares shrink a little.
- **Percentages and changes** are their exact values, rounded with halves away from zero. One that's
  under 0.01, but isn't zero, is written "<0.01".
- **A box's width** is the average of its shares of the two runs. Hover over it for exact counts.
- **Its color** is the change in its *own* samples, those in which it was the function running. Red
  grew, blue shrank and gray is the same. A hatched box has vanished.
- **Recursion is folded:** `a;a;a` is drawn as `a`, and `a;b;a;b;c` as `a;b;c`.
- **Children narrower than `--min-width`** become one box, such as "(6 small calls)". Its color is
  the change in all that it holds. Merging doesn't affect the lists below the graph. With
  `--min-width 0`, boxes that share a pixel give it their average color.
- **Culprits** are ranked by the growth in their own share or time, added up over all of their
  callers.
- **"(may be noise)"** after a culprit or a vanished call means that sampling alone could explain it.

## Limits
- **Depth.** A stack may be 100,000 calls deep after folding. At about 199,000, the program runs out
  of stack space, exits with 101 and saves nothing.
- **Pipes.** `-o` refuses to replace a profile, but a pipe doesn't say where its bytes came from. So
  `cat before | flamediff - after -o before` does replace it.
- **Line endings.** Lines end in LF or CR LF, and the last needs no ending, so a file that's cut off
  in the middle of a count gives no warning. A CR alone, or a byte-order mark after the first line,
  becomes part of a name.
- **Misread lines.** Two counts on a line, or files that are joined with no line ending between them,
  are misread with no warning, since all but a line's last word is taken for names.
- **Encodings.** Names that differ only in bytes that aren't UTF-8 are one function.
- **Noise.** Counts have to be samples, and not weights such as nanoseconds, for "may be noise" to
  mean anything. The overall change has no such mark.
- **"Grew most under"** names one stack, which may hold little of the growth or be only renamed.
- **Long numbers.** A rank of six digits, or totals of about 18 digits, can run off the picture.

## How sure it is
The rules below are proved for every input, from the profiles' parsed lines to the counts and names
that the picture and the lists are written from. Reading the files and writing the results are only
tested.

A line's *folded stack* is what's left after hiding and then folding. To *grow* is to take a larger
share or, given the work, more samples for each unit of it. When everything changed alike, nothing
counts as growing.
- **No sample is lost or counted twice.** Each folded stack appears once, in sorted order, with the
  samples of just the lines that fold to it. Every function keeps its own samples.
- **A box's count is exactly its own samples plus its children's,** in each run, even when tiny
  children are merged. The bottom box's count is all of the samples.
- **Each call that's at least `--min-width` wide has exactly one box,** with all of its samples, and
  children are in order of name. The rest are merged into at most one box, which comes last.
- **Every box is placed one row above its caller,** just right of its earlier siblings, and doesn't
  stick out. That's in samples, and not yet in pixels.
- **A caller is never blamed for what it calls.** A function isn't ranked, and has no red box, unless
  a stack that ends in it, as it's written in the profiles, grew.
- **Identical proportions show no change.** If every stack, as it's written, is the same share of
  both profiles, every box is gray, nothing is ranked and no call is listed as vanished, whatever
  the work. The same goes for profiles that differ only in passing through hidden functions. But a
  hidden function's own samples still count, so a new wrapper that has some does show a change.
- **Hiding** takes out just the hidden functions, and never a stack's last call. The run lengths, the
  work and each function's own samples are still those of the lines as they're written.
- **Given the work,** a function is never ranked unless its own samples per unit of work grew.
  Everything "changed alike" just when every folded stack kept its share, yet the same work takes a
  different time.
- **The work under `--unchanged`** is the samples of just the lines that have that name, each counted
  once. A name that isn't hidden is refused just when one of the profiles has none.
- **The three sums** are the growth of the listed culprits, that of the other culprits, and the change
  in the functions that shrank. Before rounding, they add up to exactly the overall change.
- **A color** is red just when the box's own samples grew. It gets stronger when their change reaches
  exactly 10%, 30% and 55% of the whole box, in the run where that's larger.
- **The ranking** has just the functions whose own samples grew, each once, with their exact counts.
  The largest growth comes first, and ties go by name. `--top` keeps the first of them, and the
  rest are still counted. A box gets its function's rank only if the function grew there.
- **"Grew most under"** leads to a stack in which the culprit was running and grew, and it grew no
  more in any other.
- **The vanished calls** are just those in the folded stacks from before that no sample after passes
  through, even in recursion that's folded away. Only the outermost are listed, and never a hidden
  function. Each comes once, with all of its samples, largest first, and `--top` keeps the first of
  them. A call goes by its whole chain of callers, so a function that's still running can be listed:
  `eval;leaf` vanishes if it becomes `eval;call;eval;leaf`.
- **Folding** keeps the function that was running, loses no function, invents no call, leaves no run
  of calls that repeats straight away, and doesn't change a stack that has none.
- **Rounding** an exact fraction to a number of decimals gives the nearest value, and takes a half away
  from zero. Making that fraction from the counts, writing its digits and forms like 1.23e7 are only
  tested.
- **Nothing is saved** until the picture is drawn and the check that `-o` isn't a profile has passed.
  That check itself is only tested.

The proofs are about runs that finish. They don't rule out an overflow, an index that's out of range
or a stack that's too deep, each of which is checked at run time and would stop the program.

These are only tested, mostly by reading the SVG and the printed lists back and comparing them with
an exact model (test/support/model.py):
- reading and parsing the files and `--work`, and passing the options and each step's results on to
  the next;
- writing it all out: pixels, color codes, percentages, labels, headings, the line about the work,
  and that no box is drawn twice;
- which boxes are hatched, or marked "(new)";
- the number in "(6 small calls)", "may be noise", and ties in "grew most under" and among vanished
  calls.

Example tests cover the escaping of names, the exit codes and the refusal to hide the `--unchanged`
function. Generated comments test that they change neither the picture nor the lists. A script tries
links, redirections and descriptors, to test that `-o` doesn't replace a profile and that the picture
arrives intact. Nothing protects a profile that comes through a pipe. A simulation kills a run, cuts
its power and fails its disk, to test that it leaves either the old picture or the whole new one.
Another script tests that deep stacks take about as long as the same number of frames in shallow
ones, and a third that, given the work, no text overlaps or runs off the narrowest picture. A fourth
looks at the picture in Chromium, if that's installed, to test that thin boxes show their colors.

Two profiles of a million stacks each, 1 GB in all, take about 20 seconds and 4 GB of memory. If every
stack has mutual recursion and few begin alike, allow up to three times as much of each. A stack
that's 200,000 calls long, and still 100,000 deep after folding, takes under a second. No shape of
recursion is known to be slower.
