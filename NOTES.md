# Notes

## Rules that must always hold
These hold with or without joining pieces, and with or without a scan limit. Where one rests on judging what
a scan shows, README.md and its page DETAILS.md say how that can go wrong.

1. Every number that I'm given satisfies the checksum.
2. A clean label with its quiet zones is read, and reads the same in either direction, whatever else is
   printed beside it. This is for a scanner that gathers the light over each sample. The exception is a
   perfectly sharp label of only 2s, 4s and 6s, which may be "too close" at a few small sizes.
3. The number is the best valid one for the scan, and its margin is its lead over the next best. If that's
   less than the margin that I asked for, the carton is reported as unread.
4. I'm never given a number unless both of its label's guards seem to be in view, in its scan or in the scans
   combined, at any required margin. So sweeps of just one end never give me a wrong number.
5. A number with both guards in view and enough of a lead is read, unless the scans combined dispute it. A scan
   that can be read alone gets that reading, and gets it as quickly, whatever earlier scans showed.
6. When scans are averaged, a speck or a glare on a digit that another of them shows clean never gives me a
   wrong number. Joined pieces are only that safe if other pieces show both of two flawed digits clean.
7. Scanning a carton again helps only as far as the new scans show something new. An exact repeat adds
   nothing. A scan that differs from an earlier one only away from the label may be left out of the average
   too, but no other counts as a repeat.
8. Other print never gives me a number, at the default margin or above.
9. A scan that's answered "no label" makes no difference to any later answer.
10. Pieces are joined only if they show both guards and every digit, overlap, and don't clearly disagree, at
    any required margin. This is about joining them, and not about reading scans from their average.
11. Blur or glare doesn't make pieces of one label "mixed labels". Pieces that clearly differ still are.
12. No reading rests on more scans than the scan limit, or on a scan from before the reader gave up.
13. Reading takes a fixed workspace and comes to an end, whatever the scanner sends.

## Other rules
- A misread is much worse than an unread carton, so a rule that prevents misreads may cost reads.
- The label's layout can't change, since it's printed.
- Bars have to be darker than their background.
- If a trace holds two labels, the one with the stronger end marks is read, and the other isn't reported. If
  the stronger is too noisy or glared to be sure of, the other may be read instead.
- Print that has a guard, with bars beside it that are nearly all digits, counts as a second label.
- An exact repeat of one of the last 32 scans that were averaged, or kept as pieces, is left out of
  `scan_count`. It gets the answer that the carton has so far.
- At most 16,777,216 scans of a carton are averaged, and as many are kept as pieces. Later ones are still read
  alone if they can be.

### Averaging scans
- A scan isn't averaged if it shows two labels, or if its digits drift 5 modules or more from their even places.
  Nor is one in which twelve digits as wide as its clear ones would be 4 modules or more too long or too short
  for its guards, as when a crease hides a part of the label.
- If a guard is hidden, the digits that a second flaw cuts off from the other guard aren't averaged, since they
  may be a place out.
- The guards of averaged scans are judged on their average. If that has none in view, or its number is disputed,
  a scan gets the answer that it has alone, and stays in the average.
- Once a carton's pieces are mixed, its later scans aren't averaged, so rule 5 doesn't reach them.

### Joining pieces
- A piece's digits end at its first flaw. Any beyond that aren't used, since they may be a place out.
- A digit that lacks only its last module or two may count as whole, and so does one that paper completes.
- A digit is shared only if it looks the same from both ends. One that's glared doesn't count as shown.
- Once two pieces from one end have clearly differed, no doubtful digit is used to fill a place.
- If a 0 or a 2 may be a glared 1 that the other end shows, the pieces wait until a scan from its own end shows
  the 1.
- For joined pieces, `scan_count` is how many were kept.
