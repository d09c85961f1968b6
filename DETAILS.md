# Details, limits and measurements

[README.md](README.md) says how to use the reader, and lists
[the ways to get a wrong number](README.md#the-ways-to-get-a-wrong-number). This page says how each answer is
decided, when a good carton goes unread, and what was measured. All of the scans were simulated.

- [Clean labels](#clean-labels)
- [When a scan shows a label](#when-a-scan-shows-a-label)
- [When a label gives a number](#when-a-label-gives-a-number)
- [When scans dispute a digit](#when-scans-dispute-a-digit)
- [Joining pieces](#joining-pieces)
- [Giving up on a carton](#giving-up-on-a-carton)
- [How well it reads](#how-well-it-reads)
- [Time and memory](#time-and-memory)

## Clean labels

- The bars' width may drift by about 13% from its average over a digit, and by more within one, as long as no
  digit ends up more than about 5 modules from its even place.
- Each sample should gather the light over its whole width. A sharp label that's sampled at points is unread in
  half or more of its scans at 2.1 samples to a module, and in under 10% from 2.6 on. None was misread, and ten
  scans always read it.
- A perfectly sharp label of only 2s, 4s and 6s may be `:too_close` at 2.3, 2.4, 3.4 or 3.5 samples to a module.
  The lowest clean margin that's been found is such a label's 208. That happened to none of 3 million random
  numbers.
- Most of a darker label, even with one end cut off, counts as a second label. It can then keep a clean, paler
  one beside it from being read.

## When a scan shows a label

A scan shows a label if at least one guard is in view, and at most 12% of its variation is stray ink. Stray ink
is darkness where the best number's label has none, from one quiet zone to the other, with noise and glare left
out. A scan with both guards and a margin of 500 shows a label whatever its stray ink.

Any other scan is answered `:no_label`, unless it's a piece and the reader joins them. So is one with too little
left to judge, which means about eight digits hidden, or noise of about 35% of the contrast at 4 samples to a
module.

A noisy label and some print look alike, so each is sometimes taken for the other. About 6% of scans with noise
of 25% are answered `:no_label`, and so are some with many small glares, or in a very deep shadow.

| A sweep over 600 modules of | Taken for a label |
|-|-:|
| Sharp lettering | 0.2% |
| Lettering under wrinkled wrap, from fine to bold | 0.4 to 0.6% |
| Lettering as fine as the label's bars, with noise of 15% | 2.9% |

Such a sweep is unread, but it's combined with the carton's scans. The carton may then take more or fewer of
them, or have a digit disputed.

## When a label gives a number

A number needs both guards in view, and a lead of the required margin, in its scan or in the scans combined. With
only one guard, the digits may be a place out, and about one number in ten stays valid when it's shifted.

| The lead | Both guards | One guard |
|-|-|-|
| Is enough | `:read` | `:end_missing` |
| Falls short | `:too_close` | `:too_close` |

A reader combines a scan with an end missing like one that's too close, so two scans that each show a different
guard can be read together.

A guard is in view if it fits about as well as the digits do, so something else can pass for one. With a guard
lost to printed cardboard in all ten scans, 2% of 1,500 cartons were still read, each correctly. With one lost to
blank paper, none were read at the default margin. The other way round, a whole label whose width drifts by 20% is
answered `:end_missing` in 2% of its scans.

## When scans dispute a digit

A dark speck on just two modules can turn a 0 or a 2 into a perfect 1, and a glare can do the opposite. So an
average gives no number if one of its scans clearly shows another digit in one of its places, however many scans
agree with the number. Only the light can settle such a dispute.

| A scan shows | The dispute is settled for |
|-|-|
| A digit other than a 1, with a glare that's obviously brighter than the paper | The other scans |
| A 0 or a 2 that's sharp and unfaded, on paper of up to about 238, with both guards in view | That 0 or 2, since no glare could have made it |

Under blur or on bright paper, a dispute usually lasts until a scan is read alone. That accounts for nearly all
of the unread cartons with specks in [the survey](#how-well-it-reads). If every wrapped scan has a speck that makes
a 1, hardly any carton is read. Small glares cost reads too. With two in each of six wrapped scans, 84% of numbers
that are about half 1s are read.

## Joining pieces

This program reads a label from two sweeps that each show only one of its ends.

```stet
import random

import depot/carton { Number, Reader }
import depot/carton/simulation { Scene }

fn main() {
  var rng = random.new(1)
  label = carton.modules_of(Number.from_serial(31_415_926_535))

  var reader = Reader.new(joins_pieces: true)
  for (start, end) in [(0, 110), (56, 166)] {
    match reader.add_scan(simulation.scan(label[start..end], Scene {}, edit rng)) {
      :read(reading) => Console.print("{reading.number}, from {reading.scan_count} pieces")
      :unread(reason) => Console.print("Unread: {reason}")
    }
  }

  reader.next_carton()
}
```

```text
Unread: partial
314159265352, from 2 pieces
```

A piece shows one guard with about 6 modules of its quiet zone, and at least four whole digits that run on from
it. A scan that shows both guards or two labels isn't one. Pieces may come in any order, direction and size.

| The carton's pieces | A piece is answered |
|-|-|
| Clearly show different digits in one place | `:mixed_labels`. So is every later scan, unless it's read alone or has neither a label nor a piece |
| Show all twelve digits, two from opposite ends share two, and nothing is in doubt | `:read` or `:too_close`, by the lead of their best valid number |
| Otherwise | `:partial`, or `:too_close` or `:end_missing` if it would get that without joining |

Until pieces are mixed, a scan that would be read without joining, alone or in an average, gets that reading, even
if the pieces don't overlap. The checksum never fills a gap between pieces. Each digit counts once, by the piece
that shows it best, so clean pieces get about their whole label's margin. For the same reason, more pieces do
little against heavy noise.

### When pieces are in doubt

A difference that blur or a glare could explain is only a doubt. The pieces aren't mixed, but nor are they joined
until a better scan settles it. These differences are doubts:

- One of the digits fits badly for its lead.
- One of them is in a piece whose guard fits badly, or whose light jumps from the guard to the digits.
- A 0 or a 2 differs from a 1. That's only a disagreement if it's sharp, its bars are unfaded, and its paper is
  below 245.

Pieces are also held back in three other cases.

- A 1 may be a speck's, and the checksum only catches that in one place. So once pieces have shown both a 1 and a
  0 or a 2 in each of two places, they aren't joined.
- Print can pass for a guard, which puts a piece's digits some places out. They can still agree if a number
  repeats itself, so beside print, pieces aren't joined if they'd also agree some places out. A number that's
  nearly all 0s is then unread.
- A glare can make the stop guard pass for the start guard, and six digits look like a digit backward. So pieces
  aren't joined if the start's digits are mostly the stop's turned round, unless a sharp piece shows the start
  guard exactly. A number such as 626642642262 is then unread from blurred pieces.

### How well pieces are read

Each figure is for 20,000 cartons under wrinkled wrap. A stretch slides along the label by 8 modules a sweep, for
up to 10 sweeps. None of these cartons was misread. slow/pieces.sh runs them.

| Modules in the stretch | Read with cardboard beyond it | With paper | With lettering |
|-|-:|-:|-:|
| 115 | 99.6% | 100% | 97.4% |
| 100 | 99% | 100% | 94% |
| 96 | 98% | | |
| 92 | 54% | | |
| 88 | 3% | | |

So the shortest stretch that's still read is about 96 modules. Each end needs its guard, some quiet zone and seven
digits. Most of what lettering costs comes from print that passes for a guard. A sweep is then left out for showing
both guards, or its digits are misplaced and give `:mixed_labels`.

Telling one label from two has these limits.

- Two labels may be `:partial` and not `:mixed_labels`. Under wrinkled wrap, that's about 1 in 13 pairs that differ
  in just one shared digit.
- One label can be `:mixed_labels`. That's up to about 1 in 1,000 slides on printed cardboard, where a stroke can
  finish a digit that was cut short, or under a blur of 0.9 of a module. With a glare on a blurred piece, it's about
  4 in 10,000. In a sharp scan under wrinkles and shadow, it's about 2% of the soft glares that fall just on a 1's
  last bar.
- Lettering can pass for more digits under a blur of a whole module, which can also give `:mixed_labels`.
- With three glares or heavy noise, about 3 in 100 scans that have both guards pass for a piece, and more do if
  there's a crease as well.

## Giving up on a carton

The scan that reaches the limit is answered `:gave_up` in place of its own reason. If it gives a read, alone or
with the others, you get the reading. Either way the reader starts over, as on `next_carton`, and keeps its
settings. Any read, or a change of carton, starts the count again.

Whole scans and pieces share one count, whether or not they can be combined. These aren't counted:

- A trace that's too long isn't.
- Nor is a scan that's answered `:no_label`. So a reader never gives up on a carton whose label it can't find at all,
  and sweeps between cartons seldom use up anything. Print that's taken for a label does count.
- Nor is an exact repeat of one of the last 32 scans that were counted, in either direction, unless it's combined or
  kept as a piece. So a scanner that's stuck on one trace only gets `:gave_up` with a limit of 1.

A limit doesn't replace `next_carton`. If you miss a change of carton, a bad label's scans since the reader last
gave up are combined with the next carton's, which can delay its read. They also still count, so `:gave_up` usually
comes before the next carton's read, and a caller that stops there pulls a good carton.

In these rows, the change of carton was missed after a misprinted label, and scanning went on after `:gave_up`. Each
has 3,000 cartons with noise of 25%, and up to 10 scans of each. They were measured with one misprint, and aren't
in the survey.

| Scan limit | Scans of the misprinted label | The next carton was read | Misread |
|-|-:|-:|-:|
| None | 5 | 0% | 0 |
| 10 | 10 | 100% | 0 |
| 10 | 15 | 99% | 0 |

## How well it reads

The survey passes 20,000 cartons to a row, with up to 10 scans of each and the default margin. All but the clean
ones are blurred, noisy, wrinkled and in uneven light. Lettered ones have 400 modules of lettering on each side.
Glares fall on the digits, unless the row says otherwise, and a speck darkens 1 to 4 modules of the digits. The
rows are in survey/rows.stet, and slow/misreads.sh runs those whose misreads are rare.

| Carton | Read | Scans needed | Misread |
|-|-:|-:|-:|
| Clean | 100% | 1.0 | 0 |
| Under wrinkled wrap | 100% | 1.0 | 0 |
| Blurred by a whole module | 100% | 1.3 | 0 |
| Noise of 25% of the contrast | 97% | 4.1 | 0 |
| One glare that moves between scans | 100% | 2.3 | 0 |
| Three glares that move | 97% | 4.6 | 2 |
| Three glares that move, and can also hide the ends | 74% | 6.0 | 0 |
| A glare on one end or the other, in every scan | 86% | 4.9 | 0 |
| Every sweep leaves the label early, for cardboard | 66% | 5.1 | 0 |
| Every sweep leaves the label early, for blank paper | 55% | 4.9 | 0 |
| One glare that moves, and three sweeps over lettering before each scan | 99.6% | 2.4 | 0 |
| One speck that moves | 100% | 1.7 | 0 |
| The same, on serials below a million | 99.9% | 1.8 | 0 |
| Three specks that move | 95% | 2.7 | 9 |
| The same, on serials below a million | 86% | 2.9 | 35 |
| Lettered and clean | 100% | 1.0 | 0 |
| Lettered, under wrinkled wrap | 100% | 1.0 | 0 |
| Lettered, blurred by a whole module | 100% | 1.3 | 0 |
| Lettered, with noise of 25% | 95% | 4.2 | 0 |
| Lettered, with three glares that move | 98% | 4.6 | 0 |
| A crease hides 1 to 14 modules | 9% | 2.6 | 2 |
| A wrinkle shows 1 to 14 modules twice | 25% | 3.3 | 2 |
| The same, in sharp scans | 12% | 2.6 | 1 |
| Two scratches that each whiten 2 modules of the digits | 27% | 2.2 | 22 |
| Two labels in every scan, with three glares on each | 0% | | 0 |
| No label, but a dashed strip that copies a digit's bars | 0% | | 0 |
| No label, but fourteen digits, of which the middle twelve are valid | 0% | | 0 |
| One glare that never moves | 1.4% | 3.7 | 0 |
| One digit printed as another | 0% | | 0 |
| That misprint, and a glare too | 0.1% | 4.2 | 98 |

Low serials have the most 0s for a speck to turn into 1s. Of the 44 misreads with specks, 42 were of a scan that was
read alone. In the other two, no scan showed either wrong digit clean. Nor did one in the two misreads with three
glares, of which a run of 200,000 had one.

With pieces joined, no row of these tables loses as much as a point, and none gained a misread. The three rows that
lose an end in every scan are then read in over 99%, in 3 scans or fewer, and the row whose glares can hide the
ends in 81%.

A required margin of 650 stops most of the misreads that come from two flaws on the label, and it costs reads and
scans. Compare these rows with the same ones above.

| Carton, at a margin of 650 | Read | Scans needed | Misread |
|-|-:|-:|-:|
| Clean | 100% | 1.0 | 0 |
| Under wrinkled wrap | 100% | 1.1 | 0 |
| Blurred by a whole module | 98% | 2.7 | 0 |
| Noise of 25% of the contrast | 82% | 6.1 | 0 |
| One glare that moves between scans | 100% | 2.7 | 0 |
| Three glares that move | 87% | 5.9 | 0 |
| Two scratches | 8% | 2.7 | 3 |
| A misprint and a glare | 0% | | 0 |

A second scan that differs from the first only by a flicker adds more than 10 to the margin in about one pair in
ten, and twenty such scans have added up to 227. They got up to 14% of doubtful scans read, none wrongly.

## Time and memory

These are the times on one core of an AMD EPYC, from bench/main.stet. A scan that's combined takes 50 µs more, plus
the time for the rest of its trace, which is searched again for a second label.

| Trace | Time |
|-|-:|
| A label in 1,024 samples | 50 µs |
| A label in 8,192 samples | 90 µs |
| 8,192 samples of cardboard | 0.4 ms |
| A label in 4,096 samples of lettering | 0.9 ms |
| 8,192 samples of lettering | 2 ms, or 4 ms at the finest size |
| The slowest that a search could find, which is 8,192 samples packed with imitation guards | 91 ms |

Joining and a scan limit cost no time while they're off. Their own times were measured on an Intel Xeon.

- With joining on, a scan that's read alone takes no longer, and any other is searched for a piece too. That makes a
  piece in 1,024 samples take 0.5 ms more, 8,192 samples of cardboard 0.4 ms more, and 8,192 of lettering 4 ms more.
  The most that was seen is 12 ms more.
- With a scan limit, an unread scan of 8,192 samples takes about 20 µs more.

A Reader is about 6 KB, of which the pieces take about 1.2 KB. A call uses about 240 KB of stack, whatever the trace
holds, and no more with joining on.
