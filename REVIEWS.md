# Reviews

## 2027-01-07, after `--hide`
**No bug found.** I tried these on the built program:
- The 16 given cases. On 600 random pairs without `--hide`, the picture and the lists are byte for
  byte those of the build before that ticket.
- 2,500 random pairs with `--hide`, by shares, `--work` and `--unchanged`. The ranking matched exact
  fractions, and the run lengths and the work didn't move. Hiding a wrapper with no samples of its own
  matched cutting it out by hand, and adding such wrappers at random showed no change.
- Hiding names such as `-[NSObject perform:]`, `f(int, char)`, `--`, `[unknown]` and bytes that aren't
  UTF-8. Names with markup and control characters, a byte-order mark, CR LF, UTF-16, and counts and
  work of 2^63 - 1. I looked at one picture in a browser.
- Size: a million stacks each (18 s, 2.3 GB), 100,000 calls deep with a wrapper between each two,
  20,000 hidden names, `--top 200000`, and names of 20 MB (each under 3 s).
- Pipes, its own SVG as a profile, one pipe as both profiles, and a full or closed standard output.

### For the owner to decide
Each of these follows README.md or NOTES.md, but could hurt a user. In a profile, `/` ends a line.
1. **A hidden wrapper with samples of its own is still drawn and ranked.** With `--hide traced`,
   `main;load 100` against `main;traced;load 90 / main;traced 10` ranks `traced` first, in a red box.
   The ticket says to take it out of the stacks, but then `main` would be blamed, against SPEC.md.
   Most real wrappers have a few such samples. This is the open question in NOTES.md.
2. **A comment that ends in a number counts as samples, with no warning.** Put `# duration: 1000`
   above `main;a 50 / main;b 50`, and compare that with the same two lines alone. Both functions are
   ranked at +45.45 pts, and `# duration:` is a vanished call.
3. **A change in recursion alone can list a running function as vanished.** `main;eval;leaf 100`
   against `main;eval;call;eval;leaf 100` lists `leaf` under `main > eval`, though `eval` still calls
   it. Where two cycles overlap, even one more whole turn does so: `a;b;a;b;c;leaf 100` against
   `a;b;a;b;c;b;a;b;c;leaf 100`, which only repeats `b;a;b;c`. That fits NOTES.md's definition of
   vanished, but its rule 8 sounds stronger.
4. **A profile that's cut off in a count gives a wrong answer, with no warning.** If
   `main;a 500 / main;b 500` loses its last digit in the before file, `b` is ranked at +40.91 pts.
5. **A profile that's piped in can be lost.** `cat before | flamediff - after -o before` replaces it
   with the picture.
6. **A stack that's 120,000 calls deep after folding** exits with 101 and a trace. 118,000 works.

## 2027-01-07, a second look
**Three small bugs. None makes a count or a ranking wrong.** I read the code, and tried what the
review above didn't:
- Real profiles of a recursive Python program, and their pictures in Chromium, where I also measured
  pixels, and the text of long names in several scripts.
- Nearly every Unicode character in a name, odd titles, and the edges of the options.
- `-o` onto links, a FIFO, a private file and a log. Eight runs saving one file at once, a run that's
  killed, and one that can't finish writing.
- A profile that's replaced, emptied or added to while it's read. Shuffled lines, 20 million lines,
  gzip, and its own summary as a profile.
- Stacks that are built to make folding slow.

### Bugs
1. **With `--min-width 0`, a regression that's spread thinly is drawn as blank space.**

       echo 'main;idle 3000' > before
       { cat before; seq -f 'main;page%g;malloc 1' 3000; } > after
       flamediff before after --min-width 0 -o graph.svg

   The right quarter of the graph should have a gray row on `main` and a red row on that, since each
   box is as wide as its samples and "Red grew". In Chromium both rows are white, so the picture has
   no red box, and that quarter reads as `main`'s own time. The boxes are in the SVG, and `malloc` is
   ranked first. With 300 in place of 3000 the boxes are a pixel wide, and the strongest red is
   already pale. With the default `--min-width`, the merged box is red, as it should be.
2. **One stack of 1.4 MB takes a minute.** Compare `m 1` with what this Python prints:

       w = [f"f{i}" for i in range(50000)]
       print(";".join(w + w[:-1] + w[-3:-1] * 50000 + ["leaf"]), 1)

   It's 100,000 calls deep after folding, which README.md says "takes under a second". It took 59 s.
   The same size, with `w + w[:-2] + w[-4:-2] * 50000`, took 0.5 s. I built this input for the purpose,
   and a real profile is unlikely to have it.
3. **A rank of six digits runs off the picture.** Compare `m 1` with `seq -f 'm;f%g 1' 0 99999`, under
   `--work 1:1 --top 100000`. NOTES.md says that, given the work, text never runs off the edge.
   `#100000` starts 2.6 pixels left of it, so part of the `#` is cut off.

### For the owner to decide
These follow README.md or NOTES.md too, and are in addition to the six above. `/` ends a line.
1. **"Grew most under" can point away from the cause.** `main;old;malloc 500 / main;idle 500` against
   `main;new;malloc 500 / main;idle 200 / main;leak;malloc 300` says `main > new`, which was only
   renamed. And if `malloc` gains 10 samples under each of `main;page0;render` to `main;page99;render`,
   and 11 under `main;log`, it says `main > log`, which has 1% of the growth.
2. **Vanished calls are never marked as noise.** Two runs of the same Python program, of about 1,000
   samples each, had 134 vanished calls. The largest had 4 samples.
3. **Counts that are weights defeat "may be noise".** `m;a 5 / m;b 5` against `m;a 6 / m;b 4` is marked,
   but not if each sample counts for 250,000, as with perf's periods or with nanoseconds. Only NOTES.md
   says that counts have to be samples.
4. **A few samples in the `--unchanged` function give a sure-sounding headline.**
   `main;ref 2 / main;a 5000 / main;b 5000` against `main;ref 1 / main;a 5001 / main;b 5000`, with
   `--unchanged ref`, says "The same work takes 100.00% more time." Only the culprits are marked as noise.
5. **A misread profile gives no warning.** Compare each of these with `main;a 500 / main;b 500`:
   - The same lines ending in CR alone. They're one stack of 500 samples, and `a` is at +50.00 pts.
   - Two copies joined by `cat`, if the first has no last line ending. 500 samples are lost, and `b` is
     at +16.67 pts. If each copy has a byte-order mark instead, `main` is listed as vanished.
   - Two counts on each line, as in `main;a 500 500`. `a 500` vanishes, and `a` is at +50.00 pts.
6. **Names that differ only in bytes that aren't UTF-8 become one function.** In Latin-1,
   `m;café 900 / m;cafè 100` against `m;café 100 / m;cafè 900` says "No function's own share grew".
