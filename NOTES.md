# Notes

## Open questions
- Should pieces of a repetitive number be joined beside print? Lettering next to a sweep's last digit can
  pass for a guard, and a row of 0s agrees with itself a place out. That misread 7 in 10,000 turned cartons
  with serials below a million, against rules 9 and 11. So I don't join those pieces, although they overlap.
- Is it right to join pieces whose only difference is a last digit with lettering beyond it? Print may have
  finished a digit that was cut short, so I took it as no disagreement. Two such labels can then give a third
  number (README.md). Waiting for another piece would prevent that, and cost a few reads.
- Should two pieces that are also "too close" or "end missing" be read from their average if they don't
  overlap? They are, as they were before, since the ticket says that they're still combined.

## Rules that must always hold
1. Every number that I'm given satisfies the checksum.
2. A clean label with its quiet zones is read, and reads the same in either direction, whatever else
   is printed beside it. This is for a scanner that gathers the light over each sample.
3. If the best number doesn't beat the runner-up by the margin that I asked for, the carton is
   reported as unread.
4. The number is the best valid one for the scan, and the margin is its lead over the next best.
5. Scanning a carton again helps only as far as the new scans show something new. An exact repeat adds
   nothing, and only an exact repeat counts as one.
6. Reading takes a fixed workspace and comes to an end, whatever the scanner sends.
7. A scan that's answered "no label" makes no difference to any later answer.
8. Other print never gives me a number, at the default margin or above.
9. I'm never given a number unless both of its label's guards were seen, in its scan or in the scans
   combined, at any required margin.
10. A number with both guards in view and enough of a lead is read.
11. Pieces give me a number only if they show both guards and every digit, overlap, and don't clearly
    disagree, at any required margin.
12. Joining pieces is off unless I ask for it, and then changes no answer and costs no time. With it on,
    all of these rules still hold, and a scan that's read alone keeps its number, margin and speed.

## Other rules
- A misread is much worse than an unread carton, so a rule that prevents misreads may cost reads.
- A margin that equals the required one is enough. The requirement may be below the default, but it's
  at least 1, so a tie is unread.
- An unread verdict doesn't give the best guess.
- The label has twelve digits, of which one is the check digit. It can't change, since it's printed.
- A scan whose digits drift 5 modules or more from their even places isn't combined with others.
- Nor is one in which twelve digits as wide as its clear ones would be 4 modules or more too long or too
  short for its guards, as when a crease hides a part of the label.
- If a guard is hidden, the digits that a second flaw cuts off from the other guard aren't combined
  with other scans, since they may be a place out.
- A scan with an end missing is combined on the same terms as one that's too close.
- The guards of combined scans are judged on their average. If that has none in view, a scan gets the
  answer that it has alone.
- An exact repeat of one of the last 32 scans that were combined isn't combined again, or counted in
  `scan_count`. It gets the answer that the carton has so far.
- At most 16,777,216 scans of a carton are combined. Later ones are still read alone if they can be.
- If a trace holds two labels, the one with the stronger end marks is read, and the other isn't
  reported. If the stronger is too noisy or glared to be sure of, the other may be read instead.
- A scan that shows two labels isn't combined with others, so one of them has to be clear in a single scan.
- Print that has a guard, with bars beside it that are nearly all digits, counts as a second label.
- Bars have to be darker than their background.

## Other rules, for a reader that joins pieces
- A piece shows one guard with its quiet zone, and at least four whole digits that run on from it. A scan
  that shows both guards or two labels isn't one.
- A digit that lacks only its last module or two may count as whole, and so does one that paper completes.
- A piece's digits end at its first flaw. Any beyond that aren't used, since they may be a place out.
- Pieces are joined once two from opposite ends share at least two digits. The checksum never fills a gap.
- A digit is shared only if it looks the same from both ends. One that's glared doesn't count as shown.
- If one of them runs into print, they also mustn't agree with one end's digits moved some places inward.
- A digit counts once, however many pieces show it. `scan_count` is how many pieces were kept, and an
  exact repeat of one of the last 32 isn't kept. At most 16,777,216 are.
- Until they can be joined, a piece is "partial". One that's "too close" or "end missing" without the
  option keeps that answer, and is still combined with whole scans. If that gives a read, it comes first.
- If two pieces clearly show different digits in one place, that scan is "mixed labels". So is every later
  one, unless it's read alone or has neither a label nor a piece. Those scans aren't combined, so rule 10
  doesn't reach their average.
- A digit that's blurred, glared or cut short is no disagreement.
- A read, or a change of carton, forgets the pieces and any disagreement.
