# Notes

## Open questions
- **What is a profile?** SPEC.md names no format. The command reads folded stacks
  (`main;parse;lex 12`), which most profilers can write.
- **What counts as growth?** Nothing in a profile says how much work its run did, so the command
  compares shares of each run. A slowdown that hits everything alike shows no change, as SPEC.md
  asks. It also follows that when one function gets much *faster*, the others' shares rise, and they
  can be ranked though they take no longer than before. That includes its own caller: if `a;b` falls
  from 90 samples to 10 while `a` stays at 10, `a` is ranked first. The alternative is to be told
  how much work each run did.
- **Whose samples set a box's width?** Both runs', with each run counting for half. That is what
  leaves room for a call that vanished.
- **Does every vanished call have to be named?** One that's narrower than `--min-width` and past
  `--top` is only counted, as in "Vanished calls (10 of 12)". Either option can bring it back.
- **Should recursion that takes varied paths be folded?** An interpreter's `eval;add;eval;mul;eval`
  isn't, so its graph stays tall. Jumping back to the first `eval` would fold it, but would hide
  `add` and `mul`. The ranking is the same either way.
- **Does a stack of over 100,000 calls after folding matter?** From about 115,000, the program
  panics, with exit code 101, and saves nothing. It could refuse such a stack, or cut it short.
- **Should `-o` refuse every file that looks like a profile?** `cat before | flamediff - after -o
  before` replaces the profile, because a pipe doesn't say where its bytes came from.
- **Should a last line with no line ending be refused?** It's accepted, so a file that's cut off in
  the middle of a count gives no warning. Nor does a byte-order mark after the first line, or a file
  whose lines end in CR alone: those characters become part of a name.

## Rules that always hold
1. A box's count is exactly its own samples plus its children's, even when tiny children are merged.
2. No sample is lost or counted twice.
3. A caller is never blamed for growth that belongs wholly to what it calls.
4. Profiles with identical proportions show no change.
5. Folding recursion never moves a sample to another function, hides a function or invents a call.
6. The function whose own share grew most is ranked first, however thinly it's spread over the graph.
7. Every box rests on its caller and is as wide as its samples, and a call that vanished is still
   shown: as a box, in the list, or at least in the list's count.
8. A call that's still sampled is never said to have vanished, however its recursion is folded.

## Other rules
- A line's count is its last word, so names may have spaces. Space around a name is dropped, and
  blank lines are skipped. There are no comment lines.
- An empty name becomes `[unknown]`, and bytes that aren't UTF-8 become U+FFFD.
- Lines with the same stack add up. A profile's counts have to add up to between 1 and 2^63 - 1.
- Only a run of calls that repeats straight away is folded, so `next;auth;next;handler` is kept.
- Children are in byte order of their names, and the merged box comes last. A single tiny child
  becomes "(1 small call)" too. A merged box's own samples are all that it holds. A box of exactly
  `--min-width` isn't tiny.
- A color's strength is the change in own share, as a part of the whole box in the run where the box
  is larger. It steps up on reaching 10%, 30% and 55%.
- Culprits that tie go by name. A culprit's rank is written on the boxes where it grew, if it fits.
  If it grew equally in several stacks, "grew most under" takes the first by name.
- A culprit is marked "may be noise" if its growth is at most three standard errors. That takes each
  count to be a number of samples, and doesn't change its rank.
- A call in the graph has vanished if no stack after the slowdown has a beginning that folds to its
  chain of callers and itself. So `a;b;a;b` keeps `a;b;a` from vanishing, though it adds no samples
  to that box. "(new)" is the same the other way around. A merged box is marked only if all of its
  calls would be.
- The list has only the outermost vanished calls, largest first, and `--top` limits it too. Ties go
  by their chains' names. With `--top 0`, each list still has its heading and its count.
- `-o` refuses to replace either profile, even by a link or if it's read as `- < FILE`. A run that
  fails before the picture is complete leaves the old file as it was.
- If `-o` leads to standard output, as /dev/stdout does, only the picture is printed.
