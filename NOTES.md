# Notes

## Open questions
- SPEC.md doesn't define the barcode, so its bars, its length of 12 digits and its Damm check digit
  were chosen here. They can't change once labels have been printed.
- SPEC.md gives no required margin, so the caller chooses it. The default can only be set from
  simulated scans, and should be tried on a real scanner's.

## Rules that must always hold
1. Every number that I'm given satisfies the checksum.
2. A clean carton is read, and reads the same in either direction.
3. If the best number doesn't beat the runner-up by the margin that I asked for, the carton is
   reported as unread.
4. The number is the best valid one for the scan, and the margin is its lead over the next best.
5. Scanning a carton again helps only as far as the new scans show something new.
6. Reading takes a fixed workspace and comes to an end, whatever the scanner sends.
