# Notes

## Rules that always hold
Growth is in a function's share of its run or, given the work, in its samples per unit of work. A
*call* is a function together with its whole chain of callers, after hiding and folding.

1. A box's count is exactly its own samples plus its children's, even when tiny children are merged.
2. No sample is lost or counted twice.
3. Every box rests on its caller and is as wide as its samples.
4. A caller is never blamed for growth that belongs wholly to what it calls. Whatever any others did,
   a function is never ranked, and a box is never red, unless its own samples grew.
5. The function whose own samples grew most is ranked first, however thinly it's spread over the
   graph, unless rule 6 leaves nothing ranked.
6. Profiles with identical proportions show no change and no vanished call, whatever work they did.
   The same goes for profiles that differ only in passing through a hidden function.
7. Folding recursion never moves a sample to another function, loses a function or invents a call.
8. The run lengths, the work and each function's own samples are the same with `--hide` as without.
9. A call is only said to have vanished if no stack after the slowdown has a beginning that folds to
   its whole chain. So `a;b;a;b` keeps `a;b;a` from vanishing, though it adds no samples to that
   box. But a function that's still running under another chain can be listed.
10. A call that vanished is still shown, unless it's a hidden function: as a box, in the list, or at
    least in the list's count.
11. Before rounding, the three sums add up to exactly the overall change.
12. Adding or removing comments changes neither the picture nor the lists.
13. Every percentage and change that's shown is its exact value, rounded once, with halves away from
    zero. But any that's between 0 and 0.01 is "<0.01", even from 0.005 up.

## Other rules
### Profiles and options
- A line's count is its last word, so names may have spaces. Space around a name is dropped, and
  blank lines are skipped. Blank lines and comments count in a message's line number.
- An empty name becomes `[unknown]`, and bytes that aren't UTF-8 become U+FFFD.
- Lines add up if they have the same stack after hiding and folding. A profile whose counts don't add
  up to between 1 and 2^63 - 1 is a bad one, whatever the options.
- Only a run of calls that repeats straight away is folded, so `next;auth;next;handler` is kept.
- `--work B:A` takes two whole numbers from 1 to 2^63 - 1, in digits alone.
- These exit with 2, save nothing, and name the option or the function in their message: a malformed
  `--work`, `--work` together with `--unchanged`, and an `--unchanged` function that's hidden or has no
  samples in one of the profiles. Except for that lack of samples, they're refused before either
  profile is read.
- `-o` refuses to replace a profile even by a link, or if it's read as `- < FILE`. If it leads to
  standard output, as /dev/stdout does, only the picture is printed.

### Boxes
- Children are in byte order of their names, and the merged box comes last. A single tiny child
  becomes "(1 small call)" too. A merged box's own samples are all that it holds. A box of exactly
  `--min-width` isn't tiny, and merging goes by shares even if the work is given.
- A color's strength is the change in own share, or own time, as a part of the whole box in the run
  where the box is larger by that measure. It steps up on reaching 10%, 30% and 55%.
- A box that's under 4 pixels wide has no white outline. Those under a pixel are also blended, so a
  column of pixels has their average color, as strongly as they fill it, at any zoom. Vanished boxes
  keep their dashed outline, and those under 0.005 pixels are blended in its color.
- A box is hatched just when its call vanished, by rule 9, and "(new)" is the same the other way
  around. A merged box is marked only if all of its calls would be. A hidden function may still be
  passed through, so its box is marked just when its caller's is.
- A culprit's rank is written on the boxes where it grew, if it fits. A function that only moves to a
  new caller isn't ranked, but its box there may be red.

### Lists
- Culprits that tie go by name. If one grew equally in several stacks, "grew most under" takes the
  first by name.
- Only the outermost vanished calls are listed, with their callees' samples. The largest comes first,
  and ties go by their chains' names.
- With `--top 0`, each list still has its heading and its count.
- A row of either list is marked "may be noise" if its change is at most three standard errors. With
  b and a for the row's samples before and after, the test under `--work B:A` is
  (aB − bA)² ≤ 9(a + b)AB. Otherwise it's the usual test of two shares, whose totals under
  `--unchanged` are b + B and a + A.

### Text
- Given the work, "after" is samples × B / A over the before run's total, and "grew most under" goes
  by that too. The picture has the line about the work and the line of sums, and says what 100% means.
- Everything changed alike only if the shares are exactly equal. The heading is then "Everything
  changed alike, so no function is ranked", there's no line of sums, and the legend says "Own time".
- A percentage has no commas, as in "5000.00%". An overall change that's tiny is "<0.01% more time".
- Given the work, the picture's text never overlaps or runs off the edge, but for the long numbers in
  README.md's limits. A line that's too long breaks between sentences, and a NAME that still doesn't
  fit is cut short. In the picture's list, a number from 10,000 drops its decimals, and one from
  10,000,000 is written like 1.23e7.
- Neither the picture nor the summary says what was hidden.
