# Notes

## Open questions
- **What is a profile?** SPEC.md names no format. The command reads folded stacks
  (`main;parse;lex 12`), which most profilers can write.
- **What counts as growth?** Nothing in a profile says how much work its run did, so the command
  compares shares of each run. A slowdown that hits everything alike shows no change, as SPEC.md
  asks. It also follows that when one function gets much *faster*, the others' shares rise, and they
  can be ranked though they take no longer than before.
- **Whose samples set a box's width?** Both runs', with each run counting for half. That is what
  leaves room for a call that vanished.

## Rules that always hold
1. A box's count is exactly its own samples plus its children's, even when tiny children are merged.
2. No sample is lost or counted twice.
3. A caller is never blamed for growth that belongs wholly to what it calls.
4. Profiles with identical proportions show no change.
5. Folding recursion never moves a sample to another function, hides a function or invents a call.
6. The function whose own share grew most is ranked first, however thinly it's spread over the graph.
7. Every box rests on its caller and is as wide as its samples, and a call that vanished is still
   shown.
