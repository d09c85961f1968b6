# Notes

## Open questions
- Should a majority settle a dispute under blur? With three specks, it read about 91% of low serials in six
  scans, and not 84%. But two glares with soft edges in most of the scans then gave a wrong number in up to
  3 of 1,000 cartons that were chosen for it, against rule 15. So it doesn't.
- Is rule 15 meant for joined pieces too? They keep a 1 against a 0 or a 2 in one place, which gets a carton
  read with a glare on white paper. But a speck there, and a second flaw on a digit that no piece shows
  clean, can give a wrong number. It's taken to be about averages, and that read is kept.

## Rules that must always hold
1. Every number that I'm given satisfies the checksum.
2. A clean label with its quiet zones is read, and reads the same in either direction, whatever else
   is printed beside it. This is for a scanner that gathers the light over each sample. The exception is a
   perfectly sharp label of only 2s, 4s and 6s, which may be "too close" at a few small sizes.
3. If the best number doesn't beat the runner-up by the margin that I asked for, the carton is
   reported as unread.
4. The number is the best valid one for the scan, and the margin is its lead over the next best.
5. Scanning a carton again helps only as far as the new scans show something new. An exact repeat adds
   nothing. A scan that differs from an earlier one only away from the label may be left out of the
   average too, but no other counts as a repeat.
6. Reading takes a fixed workspace and comes to an end, whatever the scanner sends.
7. A scan that's answered "no label" makes no difference to any later answer.
8. Other print never gives me a number, at the default margin or above.
9. I'm never given a number unless both of its label's guards were seen, in its scan or in the scans
   combined, at any required margin.
10. A number with both guards in view and enough of a lead is read, unless the scans combined dispute it.
11. Pieces are joined only if they show both guards and every digit, overlap, and don't clearly disagree,
    at any required margin. This is about joining them, and not about reading scans from their average.
12. Joining pieces is off unless I ask for it, and then changes no answer and costs no time. With it on,
    all of these rules still hold, and a scan that's read alone keeps its number, margin and speed.
13. No reading rests on more scans than the scan limit, or on a scan from before the reader gave up.
14. There's no scan limit unless I ask for one. Without one, it changes no answer and costs no time.
15. When scans are combined, a speck or a glare on a digit that another of them shows clean never gives me a
    wrong number. A scan that's read alone stays read, whatever earlier scans showed. README.md gives the
    limit that noise sets on telling a clean digit.
16. Blur or glare doesn't make pieces of one label "mixed labels". Pieces that clearly differ still are.
    README.md gives the limits of telling which it is.
17. Sweeps of just one end of a label never give me a wrong number. As with rule 9, this goes by the
    guards that seem to be in view, and README.md says how often print passes for one.

## Other rules
- A misread is much worse than an unread carton, so a rule that prevents misreads may cost reads.
- A margin that equals the required one is enough. The requirement may be below the default, but it's
  at least 1, so a tie is unread.
- An unread verdict doesn't give the best guess.
- The label has twelve digits, of which one is the check digit. It can't change, since it's printed.
- A scan whose digits drift 5 modules or more from their even places isn't combined with others.
- Nor is one in which twelve digits as wide as its clear ones would be 4 modules or more too long or too
  short for its guards, as when a crease hides a part of the label.
- If a guard is hidden, the digits that a second flaw cuts off from the other guard aren't combined
  with other scans, since they may be a place out.
- If combined scans dispute the number that their average would give, a scan gets the answer that it has
  alone. It's still combined. README.md says what a dispute is.
- A scan with an end missing is combined on the same terms as one that's too close.
- The guards of combined scans are judged on their average. If that has none in view, a scan gets the
  answer that it has alone.
- An exact repeat of one of the last 32 scans that were combined isn't combined again, or counted in
  `scan_count`. It gets the answer that the carton has so far.
- At most 16,777,216 scans of a carton are combined. Later ones are still read alone if they can be.
- If a trace holds two labels, the one with the stronger end marks is read, and the other isn't
  reported. If the stronger is too noisy or glared to be sure of, the other may be read instead.
- A scan that shows two labels isn't combined with others, so one of them has to be clear in a single scan.
- Print that has a guard, with bars beside it that are nearly all digits, counts as a second label.
- Bars have to be darker than their background.

## Other rules, for a reader that joins pieces
- A piece shows one guard with its quiet zone, and at least four whole digits that run on from it. A scan
  that shows both guards or two labels isn't one.
- A digit that lacks only its last module or two may count as whole, and so does one that paper completes.
- A piece's digits end at its first flaw. Any beyond that aren't used, since they may be a place out.
- Pieces are joined once two from opposite ends share at least two digits. The checksum never fills a gap.
- A digit is shared only if it looks the same from both ends. One that's glared doesn't count as shown.
- If one of them runs into print, they also mustn't agree with one end's digits moved some places inward.
- Nor may the start's digits look like the stop's read backward, unless a sharp piece shows the start guard well.
- A digit counts once, however many pieces show it. `scan_count` is how many pieces were kept, and an
  exact repeat of one of the last 32 isn't kept. At most 16,777,216 are.
- Until they can be joined, a piece is "partial". One that's "too close" or "end missing" without the
  option keeps that answer, and is still combined with whole scans. If that gives a read, it comes first,
  even if the pieces don't overlap.
- If two pieces clearly show different digits in one place, that scan is "mixed labels". So is every later
  one, unless it's read alone or has neither a label nor a piece. Those scans aren't combined, so rule 10
  doesn't reach their average.
- A digit that's blurred, glared or cut short is no disagreement. Nor is a last digit with print beyond it.
- Nor is a doubtful digit: one that fits badly for its lead, or any digit of a piece whose guard fits badly or
  is unevenly lit. But while the two ends' best views differ like that, the pieces aren't joined.
- Once two pieces from one end have differed like that, no doubtful digit is used to fill a place.
- A 0 or a 2 disagrees with a 1 only if it's sharp, unfaded and on paper below 245. Otherwise it may be glared,
  and the pieces aren't joined until a scan from its end shows the 1.
- Once pieces have shown both a 1 and a 0 or a 2 in each of two places, they aren't joined.
- A read, a change of carton or giving up forgets the pieces and any disagreement.

## Other rules, for a reader with a scan limit
- The limit is a whole number from 1 up. The scan that reaches it is "gave up" in place of its own reason,
  with no digits. If that scan gives a read, alone or with the others, I get the reading.
- After giving up, the reader starts over as on a change of carton, and keeps its settings.
- A read, or a change of carton, starts the count again.
- There's one count for whole scans and pieces, whether or not they can be combined.
- A trace that's too long isn't counted. Nor is a scan that's answered "no label".
- Nor is an exact repeat, in either direction, of one of the last 32 scans that were counted. But a scan
  that's combined, or kept as a piece, is always counted.
