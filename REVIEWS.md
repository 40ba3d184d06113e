# Reviews

## 2027-01-07, after `--hide`
**No bug found.** I tried these on the built program:
- The 16 given cases. On 600 random pairs without `--hide`, the picture and the lists are byte for
  byte those of the build before that ticket.
- 2,500 random pairs with `--hide`, by shares, `--work` and `--unchanged`. The ranking matched exact
  fractions, and the run lengths and the work didn't move. Hiding a wrapper with no samples of its own
  matched cutting it out by hand, and adding such wrappers at random showed no change.
- Hiding names such as `-[NSObject perform:]`, `f(int, char)`, `--`, `[unknown]` and bytes that aren't
  UTF-8. Names with markup and control characters, a byte-order mark, CR LF, UTF-16, and counts and
  work of 2^63 - 1. I looked at one picture in a browser.
- Size: a million stacks each (18 s, 2.3 GB), 100,000 calls deep with a wrapper between each two,
  20,000 hidden names, `--top 200000`, and names of 20 MB (each under 3 s).
- Pipes, its own SVG as a profile, one pipe as both profiles, and a full or closed standard output.

### For the owner to decide
Each of these follows README.md or NOTES.md, but could hurt a user. In a profile, `/` ends a line.
1. **A hidden wrapper with samples of its own is still drawn and ranked.** With `--hide traced`,
   `main;load 100` against `main;traced;load 90 / main;traced 10` ranks `traced` first, in a red box.
   The ticket says to take it out of the stacks, but then `main` would be blamed, against SPEC.md.
   Most real wrappers have a few such samples. This is the open question in NOTES.md.
2. **A comment that ends in a number counts as samples, with no warning.** Put `# duration: 1000`
   above `main;a 50 / main;b 50`, and compare that with the same two lines alone. Both functions are
   ranked at +45.45 pts, and `# duration:` is a vanished call.
3. **A change in recursion alone can list a running function as vanished.** `main;eval;leaf 100`
   against `main;eval;call;eval;leaf 100` lists `leaf` under `main > eval`, though `eval` still calls
   it. Where two cycles overlap, even one more whole turn does so: `a;b;a;b;c;leaf 100` against
   `a;b;a;b;c;b;a;b;c;leaf 100`, which only repeats `b;a;b;c`. That fits NOTES.md's definition of
   vanished, but its rule 8 sounds stronger.
4. **A profile that's cut off in a count gives a wrong answer, with no warning.** If
   `main;a 500 / main;b 500` loses its last digit in the before file, `b` is ranked at +40.91 pts.
5. **A profile that's piped in can be lost.** `cat before | flamediff - after -o before` replaces it
   with the picture.
6. **A stack that's 120,000 calls deep after folding** exits with 101 and a trace. 118,000 works.
