# flamediff

When a release makes your program slower, flamediff shows where the extra time went. You give it two
profiles of sampled call stacks, from before and after the slowdown. It merges them into one flame
graph, where each function is a box that rests on its caller, and ranks the likely culprits.

## Running it
From this folder, build it and compare the two example profiles:

    stet build -o tmp/flamediff
    tmp/flamediff examples/before.folded examples/after.folded -o tmp/graph.svg --top 3

That saves the picture, which you can open in a browser, and prints this summary:

    8,143 samples before, 22,607 after

    Likely culprits, by growth in their own share (3 of 6)
    #      change  before   after  function       grew most under
    1  +15.10 pts      0%  15.10%  regex_compile  … > handle_request > render > template > format_price
    2   +5.85 pts   2.46%   8.31%  malloc         … > render > template > format_price > regex_compile
    3   +2.77 pts  11.13%  13.89%  socket_read    … > handle_request > auth > load_session > db_query

    Vanished calls
    before  function           was under
     8.17%  session_cache_get  main > serve > handle_request > auth

The first row says that `regex_compile` wasn't sampled before, and now takes 15.10% of the run.

Each line of a profile has the calls from the outermost to the innermost, and then a whole number of
samples, as in `main;parse;lex 12`. The `stackcollapse` scripts for flame graphs write this format.
(They and `--help` call such lines folded stacks, but on this page only recursion is folded.) A line
whose first word is just `#` is a comment, and any other `#` is part of a name. Either profile can be
`-`, for standard input.

| Option | What it does |
|-|-|
| `-o FILE` | It saves the picture and prints the summary. Without it, the SVG is printed. |
| `--top N` | It lists at most N culprits and N vanished calls. The default is 10. |
| `--title TEXT` | It sets the picture's heading. The default is "Before and after". |
| `--width PIXELS` | It sets the picture's width, from 900 to 1,000,000. The default is 1,200. |
| `--min-width PIXELS` | It merges the boxes that are narrower than this. The default is 4, and 0 merges none. |
| `--work B:A`, `--unchanged NAME` | They compare the time that the same work takes, as described below. |
| `--hide NAME` | It takes a wrapper out of the stacks, as described below. |

The exit code is 1 for a bad profile, 2 for a bad command line or a file that can't be read, and 3 if
the output can't be written. A run that fails before the picture is complete leaves the old file as
it was.

## Reading the picture
- **Everything is a share of its run,** unless you give the work, so the runs needn't be equally
  long. "+15 pts" means 15 percentage points more of the run. When one function grows, the others'
  shares shrink a little.
- **Percentages and changes** are their exact values, rounded with halves away from zero. One that's
  under 0.01, but isn't zero, is written "<0.01".
- **A box's width** is the average of its shares of the two runs. Hover over it for exact counts.
- **Its color** is the change in its *own* samples, those in which it was the function running. Red
  grew, blue shrank and gray is the same. A hatched box has vanished.
- **Recursion is folded:** `a;a;a` is drawn as `a`, and `a;b;a;b;c` as `a;b;c`.
- **Children narrower than `--min-width`** become one box, such as "(6 small calls)". Its color is
  the change in all that it holds. Merging doesn't affect the lists below the graph. With
  `--min-width 0`, boxes that share a pixel give it their average color.
- **Culprits** are ranked by the growth in their own share or time, added up over all of their
  callers.
- **A vanished call** was sampled before, and not at all after. A call goes by its whole chain of
  callers, so a function that's still running can be listed: `eval;leaf` vanishes if it becomes
  `eval;call;eval;leaf`.
- **"(may be noise)"** after a culprit or a vanished call means that sampling alone could explain it.

## Comparing the time for the same work
Shares can mislead. A large regression hides a smaller one, and when a function gets faster, its
caller's share rises. If you know how much work each run did, say so in one of two ways:
- `--work B:A` is the work before and after, such as the requests served. **Both runs have to be
  sampled at the same rate,** or the difference in rate is reported as a change in time.
- `--unchanged NAME` is a function that you know didn't change. A run's work is its samples with
  exactly that name anywhere in the stack, each counted once. **If NAME did change, that skews
  everything.** So does a change in what it calls, or in how often it's called for the same work.

For example:

    tmp/flamediff examples/before.folded examples/after.folded -o tmp/graph.svg --top 3 --work 1000:2200

    8,143 samples before, 22,607 after
    Work: 1,000 before, 2,200 after. The same work takes 26.19% more time.

    Likely culprits, by growth in their own time (3 of 20)
    #      change  before   after  function       grew most under
    1  +19.05 pts      0%  19.05%  regex_compile  … > handle_request > render > template > format_price
    2   +8.03 pts   2.46%  10.48%  malloc         … > handle_request > list_orders > db_query > decode_row
    3   +6.41 pts  11.13%  17.53%  socket_read    … > handle_request > auth > load_session > db_query
    Listed: +33.49 pts. Other growth: +5.37 pts. Savings: -12.67 pts.

    Vanished calls
    before  function           was under
     8.17%  session_cache_get  main > serve > handle_request > auth

100% is now the time that a unit of work took before, so "after" may pass it. The ranking, the colors
and the percentages all go by that, and the widths stay as they were. The line of sums splits the
overall change among the listed culprits, those past `--top` and the functions that shrank.

If every stack is the same share of both runs once its recursion is folded, an overall change points at
the machine and not at a function. The summary then says that everything changed alike. It still
reports the change, but nothing is ranked and the boxes show shares.

## Hiding wrappers
When a release adds a tracing or retry wrapper, all that's under it is drawn twice, once as vanished
and once as new. `--hide NAME` takes that function out of both profiles, so what it calls rests
directly on its caller. With `--hide traced`, `main;traced;load;traced;parse` is read as
`main;load;parse`. It can be repeated, and also makes room in "grew most under":

    tmp/flamediff examples/before.folded examples/after.folded -o tmp/graph.svg --top 3 \
      --hide serve --hide handle_request --hide template

    8,143 samples before, 22,607 after

    Likely culprits, by growth in their own share (3 of 6)
    #      change  before   after  function       grew most under
    1  +15.10 pts      0%  15.10%  regex_compile  main > render > format_price
    2   +5.85 pts   2.46%   8.31%  malloc         main > render > format_price > regex_compile
    3   +2.77 pts  11.13%  13.89%  socket_read    main > auth > load_session > db_query

    Vanished calls
    before  function           was under
     8.17%  session_cache_get  main > auth

- NAME is a whole name, matched exactly. One that's in neither profile is no error.
- Hiding comes before recursion is folded, so with `--hide memo`, `walk;memo;walk` is drawn as `walk`.
- **A hidden function keeps its own samples,** so that its caller isn't blamed for them. `main;traced`
  stays as it is, and `traced` is ranked if they grow. It's never listed as a vanished call.
- It works with `--work` and `--unchanged`, but can't hide the function that `--unchanged` names.

## Limits
- **Depth.** A stack may be 100,000 calls deep after folding. At about 199,000, the program runs out
  of stack space, exits with 101 and saves nothing.
- **Pipes.** `-o` refuses to replace a profile, but a pipe doesn't say where its bytes came from. So
  `cat before | flamediff - after -o before` does replace it.
- **Line endings.** Lines end in LF or CR LF, and the last needs no ending, so a file that's cut off
  in the middle of a count gives no warning. A CR alone, or a byte-order mark after the first line,
  becomes part of a name.
- **Misread lines.** Two counts on a line, or files that are joined with no line ending between them,
  are misread with no warning, since all but a line's last word is taken for names.
- **Encodings.** Names that differ only in bytes that aren't UTF-8 are one function.
- **Noise.** Counts have to be samples, and not weights such as nanoseconds, for "may be noise" to
  mean anything. The overall change has no such mark.
- **"Grew most under"** names one stack, which may hold little of the growth or be only renamed.
- **Long numbers.** A rank of six digits, or totals of about 18 digits, can run off the picture.

## Speed
Two profiles of a million stacks each, 1 GB in all, take about 20 seconds and 4 GB of memory. If every
stack has mutual recursion and few begin alike, allow up to three times as much of each. A stack
that's 200,000 calls long, and still 100,000 deep after folding, takes under a second. No shape of
recursion is known to be slower.

## What's proved and what's tested
`stet prove` proves these rules for every input, from the parsed lines to the counts and names that
the picture and the lists are written from. The proofs cover runs that finish. An overflow, a bad
index or a stack that's too deep is caught at run time, and stops the program. To *grow* is to take a
larger share of the run or, given the work, more samples for each unit of it.

- **No sample is lost or counted twice.** Hiding and folding change neither the run lengths, the work
  nor any function's own samples. Folding leaves no immediate repeat, and invents no call.
- **A box's count is exactly its own samples plus its children's,** even when tiny ones are merged.
  Each call that's wide enough has one box, which rests on its caller, measured in samples.
- **A caller is never blamed for what it calls.** A function isn't ranked, and has no red box, unless
  a stack that ends in it grew. A color's strength steps up at exactly the right change.
- **Identical proportions show no change,** whatever the work: no color, culprit or vanished call. The
  same goes for profiles that differ only in passing through hidden functions.
- **The ranking** has just the functions whose own samples grew, largest first, with exact counts,
  unless everything changed alike. "Grew most under" leads to a stack where each grew most.
- **The vanished calls** are just those in the folded stacks from before that no sample after passes
  through. Only the outermost are listed, largest first, and never a hidden function.
- **The three sums** add up to exactly the overall change, before they're rounded.
- **Rounding** an exact fraction gives the nearest value, and takes a half away from zero.
- **Nothing is saved** until the picture is drawn and the check that `-o` isn't a profile has passed.

The rest is only tested. That includes reading the files and options, passing each step's results to
the next, and the check on `-o` itself. It also includes all that's written out: pixels, percentages,
labels, hatching, "(new)", "may be noise", and ties in "grew most under" and among vanished calls.
`stet test --scripts` runs the tests beside each module, and these:

| Tests | What they check |
|-|-|
| src/end_to_end/ | Whole commands give the right output, and a crash leaves the old picture or the new one. |
| test/against_model.py | The picture and the summary of random profiles match a slow, exact model. |
| test/run.sh, test/output.sh | The exit codes are right, and no link or redirection lets `-o` replace a profile. |
| test/large.sh, test/depth.py | Large profiles work, and deep stacks take about as long as shallow ones. |
| test/layout.py | Given the work, no text overlaps or runs off the narrowest picture. |
| test/pixels.py | Thin boxes show their colors in Chromium, if that's installed. |
