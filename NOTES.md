# Notes

## Open questions
- Is a misread much worse than an unread carton? I assumed so, and three rules below cost reads:
  - Scans that show two labels aren't combined. With three glares on each label none are read, where 40%
    could be, at about 1 misread in 1,000 cartons. Two labels with the same number lose out as well.
  - A scan with only one guard has to pass the test of stray ink. If every sweep leaves the label early
    for cardboard, 82% are read, where 89% could be.
  - Digits that may have slipped aren't combined. With three glares anywhere, 72% are read, and not 80%.
- Should one unreadable digit always leave a carton unread? The checksum now restores it if the margin
  allows, and then can't catch a second fault. A misprint and a glare misread 93 cartons in 20,000, two
  specks of dirt about 20, and a crease 4. Refusing would lose about 2% of cartons with a fixed glare.
- Does your scanner sample at points, or gather the light over each sample? Rule 2 holds for the second.
  Sampled at points, a perfectly sharp label is unread in half of its scans at 2.1 samples to a module,
  in up to 7% from 2.6 on, and in about 1% at 4. None was misread, and ten scans always read it.
- Rule 5 is exact for exact repeats. A scan that's only nearly the same, as from a stopped carton, counts
  as new. Twenty such copies got up to 14% of doubtful scans read, though none was misread. How alike must
  two scans be to count as one? I set no threshold, since that could refuse real scans that do help.
- Should a margin below the default be refused? Other print can pass for a noisy label (README.md), so
  rule 8 may not hold there. It's still allowed, since 200 restores a hidden digit.

## Rules that must always hold
1. Every number that I'm given satisfies the checksum.
2. A clean label with its quiet zones is read, and reads the same in either direction, whatever else
   is printed beside it.
3. If the best number doesn't beat the runner-up by the margin that I asked for, the carton is
   reported as unread.
4. The number is the best valid one for the scan, and the margin is its lead over the next best.
5. Scanning a carton again helps only as far as the new scans show something new.
6. Reading takes a fixed workspace and comes to an end, whatever the scanner sends.
7. A scan that's answered "no label" makes no difference to any later answer.
8. Other print never gives me a number, at the default margin.
9. I'm never given a number unless both of its label's guards were seen, in its scan or in the scans
   combined, at any required margin.
10. A number with both guards in view and enough of a lead is read.

## Other rules
- A margin that equals the required one is enough. The requirement is at least 1, so a tie is unread.
- An unread verdict doesn't give the best guess.
- The label has twelve digits, of which one is the check digit. It can't change, since it's printed.
- A scan whose digits drift 5 modules or more from their even places isn't combined with others.
- Nor is one in which twelve digits as wide as its clear ones would be 4 modules or more too long or too
  short for its guards, as when a crease hides a part of the label.
- If a guard is hidden, the digits that a second flaw cuts off from the other guard aren't combined
  with other scans, since they may be a place out.
- A scan with an end missing is combined on the same terms as one that's too close.
- The guards of combined scans are judged on their average. If that has none in view, a scan gets the
  answer that it has alone.
- An exact repeat of one of the last 32 scans that were combined isn't combined again, or counted in
  `scan_count`. It gets the answer that the carton has so far.
- At most 16,777,216 scans of a carton are combined. Later ones are still read alone if they can be.
- If a trace holds two labels, the one with the stronger end marks is read, and the other isn't
  reported. If the stronger is too noisy or glared to be sure of, the other may be read instead.
- A scan that shows two labels isn't combined with others, so one of them has to be clear in a single scan.
- Print that has a guard, with bars beside it that are nearly all digits, counts as a second label.
- Bars have to be darker than their background.
