# Notes

## Open questions
- SPEC.md doesn't define the barcode, so its bars, its length of 12 digits and its Damm check digit
  were chosen here. They can't change once labels have been printed. Is one check digit enough? It
  can restore a hidden digit or catch a wrong one, but not both on one label.
- SPEC.md gives no required margin, so the caller chooses it. The default of 500 was set from
  simulated scans, and should be tried on a real scanner's. It prefers unread cartons to misread
  ones, so a label with one digit hidden in every scan is usually unread. A margin of 200 reads it.
- SPEC.md doesn't size the fixed workspace. It holds a trace of 8,192 samples.

## Rules that must always hold
1. Every number that I'm given satisfies the checksum.
2. A clean carton is read, and reads the same in either direction.
3. If the best number doesn't beat the runner-up by the margin that I asked for, the carton is
   reported as unread.
4. The number is the best valid one for the scan, and the margin is its lead over the next best.
5. Scanning a carton again helps only as far as the new scans show something new.
6. Reading takes a fixed workspace and comes to an end, whatever the scanner sends.

## Other rules
- A margin that equals the required one is enough. The requirement is at least 1, so a tie is unread.
- An unread verdict doesn't give the best guess.
- A scan with no label is answered with `:no_label`, and leaves the earlier scans as they were.
- A scan whose digits drift 5 modules or more from their even places isn't combined with others.
- If a trace holds two labels, the one with the stronger end marks is read, and the other isn't
  reported.
- Bars have to be darker than their background.
