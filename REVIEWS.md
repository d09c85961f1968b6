# Reviews

## After the scan limit (b6f8883)

Unless a case says otherwise, a module is 4 samples, dark is 30, light is 210, a glare is 255, and the
reader is new with the default margin. Modules are counted from 0, and a range includes both ends.

### Bugs

**1. A clean label with nothing beside it can be unread.**
- Input: the label of 442224442222 at 2.4 samples to a module, starting 0.8 of a sample in. To draw it, write
  8 values of 210, then each module's level 24 times, then 8 more of 210. Each sample is the mean of the next
  10 values, which makes 400 samples.
- Right answer: 442224442222. Rule 2 in NOTES.md says that a clean label is read, and README.md gives 577 as
  the lowest clean margin.
- What it did: `:too_close(239)`. With 7 or 9 values in front it gave 406 and 464, and with 0 to 6 it read
  the label with 680 or more. With more paper around it, the margin was 239 in both directions, and a scan
  limit of 1 gave `:gave_up`.
- The package's simulator shows it too: 644644222226, `Scene { samples_per_module: 2.4 }` and
  `random.new(46471)` give `:too_close(494)`.
- How often: 2,208 of 3 million such scans, at 2 to 6 samples to a module, of numbers that have only 2s, 4s
  and 6s. All were at 2.3, 2.4, 3.4 or 3.5 samples, and the lowest margin was 208. It happened to none of
  3 million random numbers. None was misread.

**2. On bright paper, a glare makes two pieces of one label "mixed labels".**
- Input: a reader that joins pieces, and the label of 286418558205 with light at 225. Each piece has its other
  modules at 120. Scan 0–109 with a glare on 69 and 70, then 56–165, then 0–109 with no glare.
- Right answer: "partial", "partial", and then 286418558205, as it gives with light at 210 or 220. NOTES.md and
  README.md say that a glared digit is no disagreement, and this glare is 30 levels above the paper.
- What it did: "partial", "mixed labels", "mixed labels". The two clean pieces alone are read, with a margin
  of 790.
- How often: with one glare of 1 to 14 modules on one of the two pieces, 60 of 30,000 cartons with light at
  235, and none with light at 210. None was misread.

### For the owner to decide

README.md or NOTES.md names each of these gaps, in whole or in part. Each was tried.

- **A low required margin gives wrong numbers when a guard is missing,** although rule 9 says "at any required
  margin". With the first 23 to 50 modules lost to paper in all ten wrapped scans, 498 of 1,500 cartons were
  misread at a margin of 1, and none at 500. README.md has 15% for a similar trial.
- **After a missed change of carton, the reader gives up on the good carton.** With a limit of 10, 15 scans of
  the ticket's misprint were followed by a carton with noise of 25%. Of 3,000, the first result was `:gave_up`
  for 2,984, a wrong number for 12, and the right one for 4. README.md's row says that 99% are read, but its
  example stops at `:gave_up` and has the carton pulled.
- **Two small flaws can give a wrong number with a clean label's margin,** so 650 doesn't stop it. One scan of
  111011101113 with glares on 40–41 and 47–50 reads 102011101113, with 760. The survey's misprint with a
  glare was misread in 21 of 3,000.
- **Pieces of two labels can spell a third number.** Of 3,000 pairs with the same digits in places 3 to 7,
  0–109 of one and 56–165 of the other did so 315 times.
- **A crease can shift joined digits.** Take 91–99 out of 000000244550. The first 110 modules of the rest, and
  then the last 110, with the others at 120, read 000000024550 with 609. The whole scan is `:too_close(25)`.
  This was 1 in 80,000 creased labels. README.md gives rates for creases in whole scans only.
- **A darker label that's cut short can hide a clean, pale one.** Modules 0–146 of 659000510163, followed by
  the label of 938921752579 with dark at 120, give "end missing". The first is "no label" alone, and the
  second is read alone. Rule 2 says "whatever else is printed beside it", but NOTES.md also counts such print
  as a second label.
- **Print alone can get "gave up",** although README.md says that sweeps between cartons use up nothing. With a
  limit of 10 and 30 sweeps over each of 500 stretches of wrapped lettering, one did.
- **Some bad cartons never get "gave up"** (the two open questions in NOTES.md). With a limit of 3, 100 scans of
  a label that's torn off after 80 modules were all "no label", and 100 copies of the ticket's A were all
  "end missing".
- **Rule 5 says that only an exact repeat counts as one,** but a scan that differs only far from the bars is
  left out of the average too. A, A with sample 1 at 209, and B read "from 2 scans". The middle scan does
  count toward a limit. A test expects this, so perhaps just the rule needs rewording.

### What else was tried, and held

- Clean labels at 2 to 49 samples to a module, and with as little as 3 levels of contrast, alone and beside
  black lettering. Apart from bug 1, all were read.
- 600,000 labels with one glare, scratch, patch or smudge, and blur, slant, wrinkles, shadow and noise beyond
  the stated limits. None was misread.
- 160,000 pairs of clean pieces, cut at random, on eight backgrounds. None was misread or mixed.
- 1,000 runs of 60 scans with repeats and reversals, limits of 1 to 40, four margins, and joining on and off.
  Every answer matched a caller that counts for itself.
- Lettering and ITF-14 barcodes gave no number, and `Number.parse` refused malformed text.
- Nothing panicked.
