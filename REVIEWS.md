# Reviews

## After the scan limit (b6f8883)

Unless a case says otherwise, a module is 4 samples, dark is 30, light is 210, a glare is 255, and the
reader is new with the default margin. Modules are counted from 0, and a range includes both ends.

### Bugs

**1. A clean label with nothing beside it can be unread.**
- Input: the label of 442224442222 at 2.4 samples to a module, starting 0.8 of a sample in. To draw it, write
  8 values of 210, then each module's level 24 times, then 8 more of 210. Each sample is the mean of the next
  10 values, which makes 400 samples.
- Right answer: 442224442222. Rule 2 in NOTES.md says that a clean label is read, and README.md gives 577 as
  the lowest clean margin.
- What it did: `:too_close(239)`. With 7 or 9 values in front it gave 406 and 464, and with 0 to 6 it read
  the label with 680 or more. With more paper around it, the margin was 239 in both directions, and a scan
  limit of 1 gave `:gave_up`.
- The package's simulator shows it too: 644644222226, `Scene { samples_per_module: 2.4 }` and
  `random.new(46471)` give `:too_close(494)`.
- How often: 2,208 of 3 million such scans, at 2 to 6 samples to a module, of numbers that have only 2s, 4s
  and 6s. All were at 2.3, 2.4, 3.4 or 3.5 samples, and the lowest margin was 208. It happened to none of
  3 million random numbers. None was misread.

**2. On bright paper, a glare makes two pieces of one label "mixed labels".**
- Input: a reader that joins pieces, and the label of 286418558205 with light at 225. Each piece has its other
  modules at 120. Scan 0–109 with a glare on 69 and 70, then 56–165, then 0–109 with no glare.
- Right answer: "partial", "partial", and then 286418558205, as it gives with light at 210 or 220. NOTES.md and
  README.md say that a glared digit is no disagreement, and this glare is 30 levels above the paper.
- What it did: "partial", "mixed labels", "mixed labels". The two clean pieces alone are read, with a margin
  of 790.
- How often: with one glare of 1 to 14 modules on one of the two pieces, 60 of 30,000 cartons with light at
  235, and none with light at 210. None was misread.

### For the owner to decide

README.md or NOTES.md names each of these gaps, in whole or in part. Each was tried.

- **A low required margin gives wrong numbers when a guard is missing,** although rule 9 says "at any required
  margin". With the first 23 to 50 modules lost to paper in all ten wrapped scans, 498 of 1,500 cartons were
  misread at a margin of 1, and none at 500. README.md has 15% for a similar trial.
- **After a missed change of carton, the reader gives up on the good carton.** With a limit of 10, 15 scans of
  the ticket's misprint were followed by a carton with noise of 25%. Of 3,000, the first result was `:gave_up`
  for 2,984, a wrong number for 12, and the right one for 4. README.md's row says that 99% are read, but its
  example stops at `:gave_up` and has the carton pulled.
- **Two small flaws can give a wrong number with a clean label's margin,** so 650 doesn't stop it. One scan of
  111011101113 with glares on 40–41 and 47–50 reads 102011101113, with 760. The survey's misprint with a
  glare was misread in 21 of 3,000.
- **Pieces of two labels can spell a third number.** Of 3,000 pairs with the same digits in places 3 to 7,
  0–109 of one and 56–165 of the other did so 315 times.
- **A crease can shift joined digits.** Take 91–99 out of 000000244550. The first 110 modules of the rest, and
  then the last 110, with the others at 120, read 000000024550 with 609. The whole scan is `:too_close(25)`.
  This was 1 in 80,000 creased labels. README.md gives rates for creases in whole scans only.
- **A darker label that's cut short can hide a clean, pale one.** Modules 0–146 of 659000510163, followed by
  the label of 938921752579 with dark at 120, give "end missing". The first is "no label" alone, and the
  second is read alone. Rule 2 says "whatever else is printed beside it", but NOTES.md also counts such print
  as a second label.
- **Print alone can get "gave up",** although README.md says that sweeps between cartons use up nothing. With a
  limit of 10 and 30 sweeps over each of 500 stretches of wrapped lettering, one did.
- **Some bad cartons never get "gave up"** (the two open questions in NOTES.md). With a limit of 3, 100 scans of
  a label that's torn off after 80 modules were all "no label", and 100 copies of the ticket's A were all
  "end missing".
- **Rule 5 says that only an exact repeat counts as one,** but a scan that differs only far from the bars is
  left out of the average too. A, A with sample 1 at 209, and B read "from 2 scans". The middle scan does
  count toward a limit. A test expects this, so perhaps just the rule needs rewording.

### What else was tried, and held

- Clean labels at 2 to 49 samples to a module, and with as little as 3 levels of contrast, alone and beside
  black lettering. Apart from bug 1, all were read.
- 600,000 labels with one glare, scratch, patch or smudge, and blur, slant, wrinkles, shadow and noise beyond
  the stated limits. None was misread.
- 160,000 pairs of clean pieces, cut at random, on eight backgrounds. None was misread or mixed.
- 1,000 runs of 60 scans with repeats and reversals, limits of 1 to 40, four margins, and joining on and off.
  Every answer matched a caller that counts for itself.
- Lettering and ITF-14 barcodes gave no number, and `Number.parse` refused malformed text.
- Nothing panicked.

## A second look at the same code (86c4229)

Traces are drawn as above. "68–165" is a trace of the label with its other modules at 120, unless the case
says otherwise. "Blurred over 9" means that each sample is then the rounded mean of the 9 around it. Every
example gives the same answers with its traces reversed.

### Bugs

**1. Two scans, each with one small glare in a different place, can give a wrong number with a clean margin.**
- Input: a reader with the defaults, and the whole label of 116616611160. Scan it with a glare on 30 and 31,
  and then with a glare on 99 and 100.
- Right answer: 116616611160, or unread. Each glared digit is clean in the other scan, so the two scans show the
  right number at least as well as the wrong one, and rule 3 leaves a tie unread. A glare that moves is what
  combining is for. README.md has no misreads for it, and warns only of two flaws that are there at once.
- What it did: `:too_close(3)`, and then **016616621160 with a margin of 762**. It does so in either order, at a
  required margin of 650, and with joining on. The second scan alone is `:too_close(0)`.
- How often: with a glare of 1 to 14 modules on the digits of each of two scans, 1 of 500,000 random numbers
  (930081322817, with 130–131 and then 80–86, reads 930080322807). Of numbers that are about half 1s, it was
  10 of 60,000. The simulator shows it too, in 13 of 200 seeds: the first number, a blur of 0.5, noise of 0.03,
  and a glare 3 wide that starts at 30, and then at 98.

**2. Two pieces from the same end can give a wrong number, though no scan showed the start guard.**
- Input: a reader that joins pieces, and the label of 141762642262. Scan 68–165 with a glare on 143 and 144,
  which are in the stop guard, and then 68–165 with no glare.
- Right answer: unread. Rules 9 and 11 need both guards and every digit, and neither scan has the start guard
  or the first four digits. README.md allows for print that passes for a guard, but there's no print here.
- What it did: "partial", and then **626642642262 with a margin of 703**, in either order and at a required
  margin of 650. If the glared scan is followed by clean scans of 0–109 and 56–165, both are "mixed labels".
- How often: with a glare on 143–144 or 143–145, and pieces that begin at 62 to 72, 2 of 300,000 random
  numbers were misread. For 2,697 of them, a clean 0–109 after the glared scan was "mixed labels".

**3. Blur alone can make one flawless label "mixed labels".** Both inputs are for a reader that joins pieces.
- Input: 47–115, 0–109 and 56–165 of 451843178020, each blurred over 9.
- Right answer: "no label", "partial", and then the number. The first scan has no guard, so it isn't a piece,
  and the other two alone are read with 787.
- What it did: "partial", "mixed labels", "mixed labels".
- Another input: 0–109 and 56–165 of 899233283374, each blurred over 11, which is about 0.8 of a module.
- Right answer: the number, or at worst "partial" or "too close". NOTES.md says that a blurred digit is no
  disagreement, and the whole label at that blur is read with 583.
- What it did: "partial", "mixed labels".
- How often: 57 of 16,000 random cartons ended as "mixed labels" on bare paper or cardboard, with a stretch of
  90 to 115 modules sliding along the label, a blur of 0.3 to 0.9, and noise of 3%. None was misread.

**4. A clean, sharp piece can be ignored because of where its sweep ends.**
- Input: a reader that joins pieces, and 0–125 and then 66–165 of 536393675895, with the other modules at 210.
- Right answer: "partial", and then the number. The first has one guard and ten whole digits, and they share
  five. README.md says that clean pieces are read exactly when they share two digits.
- What it did: "no label", "partial". With 0–122 in place of 0–125, it reads the number with 854.
- How often: 90 of 9,192 clean pairs that share two digits went unread on paper, and 8 of 9,233 on cardboard.
  Most had a number that ends in 8, and a sweep that ends at 145 to 150, as with 0–148 and 56–165 of
  467915258468 on paper. The rest that were looked at ended at 125 to 127, 135 or 136.

### For the owner to decide

There's no gap to add to the list above. The crease gap also showed in whole scans: 1 of 600 creased labels
was misread, when each had up to 300 scans.

### What else was tried, and held

Most trials used random numbers, serials padded with zeros, and numbers made of just one to three digits.

- Overexposure, crushed blacks, gamma, bars printed too fat or too thin, slants of up to 40%, flickering light,
  dead samples, and labels printed light on dark. Many were unread, and none was misread.
- Up to 300 scans of one misprint, fixed glare, dark mark, lost guard or stretch of lettering, at three levels
  of noise. None added up to a wrong number.
- 25,000 imitations of Code 128, Code 39, ITF-14, PDF417 and a row of a 2D code. None gave a number, or kept a
  clean label beside it from being read.
- 210,000 pairs of pieces with one glare, scratch, patch, dark mark or misprinted digit. None was misread.
- Clean pieces at 2 to 77 samples to a module, in different sizes and directions. All 6,000 pairs were read.
- 3,000 traces of 8,192 samples packed with pieces and guards, with joining and a limit. The slowest took 59 ms.
- README.md's three examples run in a new project that adds the package, and so does the demo.
- Nothing panicked.
