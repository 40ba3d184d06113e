# Notes

## Open questions
None.

## Rules that always hold
Growth is in a function's share of its run or, with `--work` or `--unchanged`, in its samples per
unit of work. With `--hide`, the calls in rules 7 and 8 are those of the functions that aren't hidden.

1. A box's count is exactly its own samples plus its children's, even when tiny children are merged.
2. No sample is lost or counted twice.
3. A caller is never blamed for growth that belongs wholly to what it calls.
4. Profiles with identical proportions show no change, whatever work they did.
5. Folding recursion never moves a sample to another function, hides a function or invents a call.
6. The function whose own samples grew most is ranked first, however thinly it's spread over the
   graph, unless rule 4 leaves nothing ranked.
7. Every box rests on its caller and is as wide as its samples, and a call that vanished is still
   shown: as a box, in the list, or at least in the list's count.
8. A call that's still sampled is never said to have vanished, however its recursion is folded.
9. Given the work, a function whose own samples per unit of work didn't grow is never ranked,
   whatever its callees or any others did. Nor is a box red unless its own did.
10. Before rounding, the three sums add up to exactly the overall change.
11. Two profiles that differ only in passing through a hidden function show no change, and no
    vanished call.
12. The run lengths, the work and each function's own samples are the same with `--hide` as without.
13. Adding or removing comments changes neither the picture nor the lists.
14. Every percentage and change that's shown is its exact value, rounded once, with halves away from
    zero. But one that's between 0 and 0.01 is "<0.01", even if it's nearer to 0.01.

## Other rules
- A line's count is its last word, so names may have spaces. Space around a name is dropped, and
  blank lines are skipped. Blank lines and comments count in a message's line number.
- An empty name becomes `[unknown]`, and bytes that aren't UTF-8 become U+FFFD.
- Lines with the same stack add up. A profile's counts have to add up to between 1 and 2^63 - 1.
- Only a run of calls that repeats straight away is folded, so `next;auth;next;handler` is kept.
- A vanished call that's narrower than `--min-width` and past `--top` is only counted.
- Children are in byte order of their names, and the merged box comes last. A single tiny child
  becomes "(1 small call)" too. A merged box's own samples are all that it holds. A box of exactly
  `--min-width` isn't tiny.
- A color's strength is the change in own share, or own time, as a part of the whole box in the run
  where the box is larger by that measure. It steps up on reaching 10%, 30% and 55%.
- A box that's under 4 pixels wide has no white outline. Those under a pixel are also blended, so a
  column of pixels has their average color, as strongly as they fill it, at any zoom. Vanished boxes
  keep their dashed outline, and those under 0.005 pixels are blended in its color.
- A function that only moves to a new caller isn't ranked, but its box there may be red.
- Culprits that tie go by name. A culprit's rank is written on the boxes where it grew, if it fits.
  If it grew equally in several stacks, "grew most under" takes the first by name.
- A culprit is marked "may be noise" if its growth is at most three standard errors. That takes each
  count to be a number of samples, and doesn't change its rank. With b and a for its own samples,
  the test under `--work B:A` is (aB − bA)² ≤ 9(a + b)AB. Under `--unchanged` it's the usual test of
  two shares, with b + B and a + A as the totals.
- A vanished call is marked by the same test, with b for its samples in the list, which include its
  callees', and with a = 0. That changes neither the list's order and count nor the hatching.
- A call in the graph has vanished if no stack after the slowdown has a beginning that folds to its
  chain of callers and itself. So `a;b;a;b` keeps `a;b;a` from vanishing, though it adds no samples
  to that box. "(new)" is the same the other way around. A merged box is marked only if all of its
  calls would be.
- The list has only the outermost vanished calls, largest first, and `--top` limits it too. Ties go
  by their chains' names. With `--top 0`, each list still has its heading and its count.
- `-o` refuses to replace either profile, even by a link or if it's read as `- < FILE`. A run that
  fails before the picture is complete leaves the old file as it was.
- If `-o` leads to standard output, as /dev/stdout does, only the picture is printed.
- `--work B:A` takes two whole numbers from 1 to 2^63 - 1, in digits alone. With `--unchanged NAME`,
  a run's work is its samples whose stack has exactly that name anywhere, each counted once.
- A malformed `--work`, both options together, or a NAME with no samples in one of the profiles exits
  with 2 and saves nothing. The message names the option or NAME. An empty profile still exits with 1.
- Given the work, 100% is the time that a unit of work took before, so "after" is samples × B / A over
  the before run's total. That decides the ranking, "grew most under", colors, ranks on boxes and the
  percentages on hovering. Widths and merging still go by shares.
- Given the work, a second line says how much more or less time the same work takes. A line after the
  culprits adds up the changes of those listed, of those past `--top`, and of the functions that
  shrank. The picture has both lines, and says what 100% means.
- If every folded stack is the same share of both runs, yet the same work takes a different time, the
  boxes are drawn as without the option. The heading is "Everything changed alike, so no function is
  ranked", and there's no line of sums. The shares have to be exactly equal, and the legend still
  says "Own time".
- A percentage has no commas, as in "5000.00%". An overall change that's tiny is "<0.01% more time".
- Given the work, the picture's text never overlaps or runs off the edge, but for a rank of six
  digits or more. A line that's too long breaks between sentences, and a NAME that still doesn't fit
  is cut short. In the picture's list, a number from 10,000 drops its decimals, and one from
  10,000,000 is written like 1.23e7.
- `--hide NAME` may be repeated. It takes exactly that name out of every stack of both profiles, except
  as the last call, before recursion is folded. Stacks that become the same add up. A NAME that's in
  neither profile is no error, and neither the picture nor the summary says what was hidden.
- A hidden function is never listed as a vanished call, since it may still be passed through. Its box
  is hatched, or marked "(new)", just when its caller's is.
- Hiding the function that `--unchanged` names exits with 2 and saves nothing, before either profile
  is read. The message gives the name.
