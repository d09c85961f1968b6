# carton

Reads an invented barcode from a blurry line of brightness samples, such as a scanner sees through
wrinkled plastic wrap. It returns the likeliest 12-digit number that satisfies the checksum, with its
margin over the runner-up. If that margin is too small, or one of the label's ends isn't in view, the
carton is unread, and further scans are combined until it isn't. A reader can also join pieces of a
label, as on a turned carton, and give up on a carton after so many scans. Reading never touches the heap.

## Using it

Add the package with `stet add PATH/TO/THIS/FOLDER depot/carton`.

```stet
import random

import depot/carton { Number, Reader }
import depot/carton/simulation { Scene }

fn main() {
  // A simulated scanner stands in for yours. A sample is 0 for black, and 255 for white.
  var rng = random.new(1)
  label = carton.modules_of(Number.from_serial(31_415_926_535))

  var reader = Reader.new()
  for _ in 0..10 {
    samples = simulation.scan(label, Scene { blur: 0.8, noise: 0.2 }, edit rng)
    if reader.add_scan(samples) is :read(reading) {
      Console.print("{reading.number}, with a margin of {reading.margin}")
      break
    }
  }

  // Always do this between cartons, or one's scans may be combined with the next one's.
  reader.next_carton()
}
```

| Call | What it does |
|-|-|
| `read_scan(samples, required_margin)` | Reads one scan. The verdict is `:read(reading)`, `:unread(:too_close(margin))`, `:unread(:end_missing)` or `:unread(:no_label)` |
| `Reader.new(required_margin, joins_pieces, scan_limit)` | Makes a reader that combines scans. The required margin is 500 unless you give one. It joins pieces only if you ask, and can then also answer `:unread(:partial)` or `:unread(:mixed_labels)`. It has a scan limit only if you give one, and can then also answer `:unread(:gave_up)` |
| `reader.add_scan(samples)` | Reads the scan alone if it can, and otherwise with the carton's earlier scans |
| `reader.next_carton()` | Forgets the scans so far, which also happens after a read, or on giving up |
| `Number.from_serial(n)`, `Number.parse(text)` | Add a check digit to 11 digits, or check all 12 |
| `modules_of(number)` | Gives the label to print: 166 equally wide modules, dark or light. label.stet has the layout |

Unless pieces are joined, a trace needs the whole label with its quiet zones. It needs 2 or more samples
to a module, and may have any other print around it: finer or bolder, darker or paler. It can have up to
8,192 samples, and a longer one fails with `TraceTooLong`. The bars' width may drift by about 13% from its
average over a digit, and by more within one, as long as no digit ends up more than about 5 modules from
its even place. Each sample should gather the light over its whole width. A sharp label that's sampled at
points is unread in half or more of its scans at 2.1 samples to a module, and in under 10% from 2.6 on.
None was misread, and ten scans always read it.

The demo draws each scan beside its verdict:

    stet build demo/main.stet -o tmp/demo && tmp/demo

## When a scan shows a label

A scan shows a label if **at least one guard is in view, and at most 12% of its variation is stray
ink**. The guards are the bars at a label's two ends. Stray ink is darkness where the best number's
label has none, from one quiet zone to the other, with noise and glare left out. A scan with both
guards and a margin of 500 shows a label whatever its stray ink.

Any other scan is answered `:no_label`, and changes nothing in the reader, unless it's a piece and the
reader joins them. So is one with too little left to judge: about eight digits hidden, or noise of about
35% of the contrast at 4 samples to a module.

The rule has a limit, since a noisy label and some print look alike.

| A sweep over 600 modules of | Taken for a label |
|-|-:|
| Sharp lettering | 0.2% |
| Lettering under wrinkled wrap, from fine to bold | 0.4 to 0.6% |
| Lettering as fine as the label's bars, with noise of 15% | 2.9% |

Such a sweep is unread, but it's combined with the carton's scans, so the carton may take
more or fewer of them, or have a digit disputed. Lettering alone hasn't been seen to reach a margin of 300, but a dashed strip
that copies a digit's bars has reached 470. So a required margin below the default could get a number
from print. The other way round, about 6% of scans with noise of 25% are answered `:no_label`, and so
are some with many small glares, or in a very deep shadow.

## When a label gives a number

**A number needs both guards in view, and a lead of the required margin,** in its scan or in the scans
combined. With only one guard, the digits may be a place out, and about one number in ten stays valid
when it's shifted.

| The lead | Both guards | One guard |
|-|-|-|
| Is enough | `:read` | `:end_missing` |
| Falls short | `:too_close` | `:too_close` |

Combined scans can also be unread because they dispute a digit, as the next section says.

`:end_missing` tells an operator to look at the scanner's aim, or at the label's edge. A reader combines
such a scan like one that's too close, so two scans that each show a different guard can be read together.

The rule has two limits.

- **A guard is in view if it fits about as well as the digits do,** so something else can pass for one.
  With a guard lost to printed cardboard in all ten scans, 2% of 1,500 cartons were still read, each
  correctly. With one lost to blank paper none were at the default margin, but at a required margin of 1,
  15% got a wrong number. The other way round, a whole label whose width drifts by 20% is answered
  `:end_missing` in 2% of its scans.
- **Two guards don't vouch for the digits between them.** Where a crease hides a part of the label, or a
  wrinkle shows one twice, some digits can still slip or be mistaken. The table below says how often.

## Specks and glares that move

A dark speck on just two modules can turn a 0 or a 2 into a perfect 1, and a glare can do the opposite. So
**an average gives no number if one of its scans clearly shows another digit in one of its places,** however
many scans agree with the number. The scan then gets the answer that it has alone.

Only the light can settle such a dispute.

| A scan shows | The dispute is settled for |
|-|-|
| A digit other than a 1, with a glare that's plainly brighter than the paper | The other scans |
| A 0 or a 2 that's sharp and unfaded, on paper of up to about 238, with both guards in view | That 0 or 2, since no glare could have made it |

The rule has these limits.

- **Under blur or on bright paper, a dispute usually lasts until a scan is read alone.** That's nearly all of the
  unread cartons with specks in the table below. If every wrapped scan has a speck that makes a 1, hardly any
  carton is read. Small glares cost reads too: with two in each of six wrapped scans, 84% of numbers that are
  about half 1s are read.
- **Noise can keep a clean digit from being clear, or pass for a glare.** In trials with two flaws aimed to spell
  another valid number, none was misread under wrinkled wrap. With noise of up to 15%, or of 22%, as many as
  1 in 1,000 were.
- **It needs a scan that shows one of the flawed digits clean.** Flaws on the same two digits in every scan can
  still give a wrong number.
- **It only applies to scans that are combined.** One scan with two glares, or two specks, can spell another
  valid number with a clean label's margin. It's then read alone, whatever the earlier scans showed. Nor does a
  whole scan correct pieces, which can be misread in that way unless other pieces show both of those digits clean.

## Joining pieces

On a turned carton, each sweep runs off the bars before it reaches the other end.

```stet
import random

import depot/carton { Number, Reader }
import depot/carton/simulation { Scene }

fn main() {
  var rng = random.new(1)
  label = carton.modules_of(Number.from_serial(31_415_926_535))

  var reader = Reader.new(joins_pieces: true)
  for (start, end) in [(0, 110), (56, 166)] {
    match reader.add_scan(simulation.scan(label[start..end], Scene {}, edit rng)) {
      :read(reading) => Console.print("{reading.number}, from {reading.scan_count} pieces")
      :unread(:partial) => Console.print("Keep scanning")
      :unread(:mixed_labels) => Console.print("Scan this one by hand")
      :unread(_) => {}
    }
  }

  reader.next_carton()
}
```

**A piece** shows one guard with about 6 modules of its quiet zone, and at least four whole digits that run
on from it. A scan that shows both guards or two labels isn't one. Pieces come in any order, direction
and size.

| The carton's pieces | A piece is answered |
|-|-|
| Clearly show different digits in one place | `:mixed_labels`. So is every later scan, unless it's read alone or has neither a label nor a piece |
| Show all twelve digits, two from opposite ends share two, and nothing is in doubt | `:read` or `:too_close`, by the lead of their best valid number |
| Otherwise | `:partial`, or `:too_close` or `:end_missing` if it gets that without the option |

A scan that's read without the option, alone or in an average, gets that reading. Each digit counts once,
by the piece that shows it best, so clean pieces get about their whole label's margin. For the same
reason, pieces aren't averaged, and more of them do little against heavy noise.

**A difference that blur or a glare could explain is only a doubt.** The pieces aren't mixed, but nor are they
joined until a better scan settles it. That goes for:

- a digit that fits badly for its lead
- any digit of a piece whose guard fits badly, or whose light jumps from the guard to the digits
- a 0 or a 2 against a 1, unless it's sharp, its bars are unfaded, and its paper is below 245

A 1 may be a speck's, and the checksum only catches that in one place. So once pieces have shown both a 1 and
a 0 or a 2 in each of two places, they aren't joined.

These are 20,000 cartons to a row, under wrinkled wrap. A stretch slides along the label by 8 modules a
sweep, for up to 10 sweeps. None was misread, but **one misread is known,** as the limits below say.

| Modules in the stretch | Read with cardboard beyond it | With paper | With lettering |
|-|-:|-:|-:|
| 115 | 99.6% | 100% | 98% |
| 100 | 99% | 100% | 94% |
| 96 | 98% | | |
| 92 | 54% | | |
| 88 | 3% | | |

So **the shortest stretch that's still read is about 96 modules.** Each end needs its guard, some quiet
zone and seven digits.

Joining has these limits.

- **Two labels can spell a third number.** If a slide runs from one label onto another that has the same
  digits wherever the pieces overlap, 8% of cartons get a number that's on neither. With an unrelated
  label, none of 20,000 did.
- **A piece's last digit may have been cut short,** so it can't always disagree, and never does if lettering
  follows it. With a second label that differs in just one shared digit, 0.02% got a third number on
  cardboard, and 0.2% beside lettering.
- **Print can pass for a guard.** A sweep is then left out for showing both, or its digits are misplaced
  and give `:mixed_labels`. That's most of what lettering costs. Misplaced digits can still agree if a
  number repeats itself, so beside print, pieces aren't joined if they'd also agree some places out. A
  number that's nearly all 0s is then unread.
- **Sweeps of one end can be averaged as whole scans,** if lettering beyond them passes for the last digits
  and the other guard. That's the one known misread, with 115 modules. The same scans give it without the option.
- **A glare can make the stop guard pass for the start guard,** and six digits look like a digit backward. So
  pieces aren't joined if the start's digits are mostly the stop's turned round, unless a sharp piece shows
  the start guard exactly. A number such as 626642642262 is then unread from blurred pieces.
- **Two labels may be `:partial` and not `:mixed_labels`.** Under wrinkled wrap, that's about 1 in 13 pairs that
  differ in just one shared digit.
- **One label can still be `:mixed_labels`.** That's up to about 1 in 1,000 slides on printed cardboard,
  where a stroke can finish a digit that was cut short, or under a blur of 0.9 of a module. With a glare on
  a blurred piece, it's about 4 in 10,000. In a sharp scan under wrinkles and shadow, it's about 2% of the
  soft glares that fall just on a 1's last bar.
- **Lettering can pass for more digits** under a blur of a whole module, which can also give `:mixed_labels`.

A scan that's read alone takes no longer with the option. Any other is searched for a piece too. On an
Intel Xeon, that makes a piece in 1,024 samples take 0.5 ms more, 8,192 samples of cardboard 0.4 ms more,
and 8,192 of lettering 4 ms more. The most that was seen is 12 ms more. The pieces take about 1.2 KB of
every Reader, and a call needs no more stack.

## Giving up on a carton

A reader keeps trying a bad label for ever, unless you give it a **scan limit**, a whole number from 1 up.

```stet
import random

import depot/carton { Number, Reader }
import depot/carton/simulation { Glare, Scene }

fn main() {
  var rng = random.new(1)
  label = carton.modules_of(Number.from_serial(31_415_926_535))

  // A glare hides the same three digits in every scan.
  scene = Scene { noise: 0.05, glares: [Glare { start: 53.0, width: 30.0 }] }

  var reader = Reader.new(scan_limit: 10)
  for count in 1..=30 {
    match reader.add_scan(simulation.scan(label, scene, edit rng)) {
      :read(reading) => Console.print("{reading.number}")
      :unread(:gave_up) => Console.print("Pull this carton, which is unread after {count} scans")
      :unread(_) => continue
    }

    break
  }

  reader.next_carton()
}
```

The scan that reaches the limit is answered `:gave_up` in place of its own reason, with no digits. If it
gives a read, alone or with the others, you get the reading. Either way the reader starts over, as on
`next_carton`, and keeps its settings. Any read, or a change of carton, starts the count again.

Whole scans and pieces share one count, whether or not they can be combined. These aren't counted:

- **A trace that's too long.**
- **A scan that's answered `:no_label`.** So a reader never gives up on a carton whose label it can't find at
  all, and sweeps between cartons seldom use up anything. Print that's taken for a label does count.
- **An exact repeat** of one of the last 32 scans that were counted, in either direction, unless it's
  combined or kept as a piece. So a scanner that's stuck on one trace only gets `:gave_up` with a limit of 1.

**A limit doesn't replace `next_carton`.** A bad label's scans since the reader last gave up are still
combined with the next carton's, which can delay its read, or spell a number that's on neither.
They also still count, so **`:gave_up` usually comes before the next carton's read,** and a caller that stops
there pulls a good carton. The rows below go on scanning after it.

In these rows, the change of carton was missed after a misprinted label. Each has 3,000 simulated cartons
with noise of 25%, and up to 10 scans of each. They were measured with one misprint, and aren't in the survey.

| Scan limit | Scans of the misprinted label | The next carton was read | Misread |
|-|-:|-:|-:|
| None | 5 | 0% | 0 |
| 10 | 10 | 100% | 0 |
| 10 | 15 | 99% | 0 |

Without a limit, a reader does none of this work. With one, an unread scan of 8,192 samples takes about
20 µs more on an Intel Xeon.

## How it works

The steps are in reader/.

1. **locating** finds the strongest marks that could be a label's ends. If those can't be read,
   **guards** finds every place with both guards, at any contrast. **line** redraws each at a fixed size.
2. **matching** compares each stretch with the blurred **templates** of each digit, at nine widths.
3. **trellis** finds the cheapest path through positions and running checksums together, and the
   cheapest that spells another number. The margin is the difference. **decoding** tries both directions.
4. **recognizing** checks the guards and measures the stray ink, which tell a label from other print.
5. **blending** lines up scans that fell short with the first of them, and their average is searched.
   **looks** judges each scan's digits, and **disputes** holds back a number that one of them rules out.
6. For pieces, **following** and **runs** read outward from each lone guard, **pieces** checks that
   there's just one, **views** judges its digits, and **joining** gives the best of them to the trellis.

These are the times on one core of an AMD EPYC (bench/main.stet). A scan that's combined takes 50 µs
more, plus the time for the rest of its trace, which is searched again for a second label.

| Trace | Time |
|-|-:|
| A label in 1,024 samples | 50 µs |
| A label in 8,192 samples | 90 µs |
| 8,192 samples of cardboard | 0.4 ms |
| A label in 4,096 samples of lettering | 0.9 ms |
| 8,192 samples of lettering | 2 ms, or 4 ms at the finest size |
| The slowest that a search could find, which is 8,192 samples packed with imitation guards | 91 ms |

A Reader is about 6 KB, and a call uses about 240 KB of stack, whatever the trace holds.

## How well it reads

A margin makes a misread unlikely, and not impossible. Raise it for fewer misreads and more unread
cartons. A clean scan has a margin of about 750. **A perfectly sharp label of only 2s, 4s and 6s may be
`:too_close`** at 2.3, 2.4, 3.4 or 3.5 samples to a module, and the lowest clean margin that's been found is
such a label's 208. That happened to none of 3 million random numbers.

These are 20,000 simulated cartons to a row, with up to 10 scans of each and the default margin
(survey/main.stet). All but the clean ones are blurred, noisy, wrinkled and in uneven light. Lettered
ones have 400 modules of lettering on each side. No real scanner has been tried.

| Carton | Read | Scans needed | Misread |
|-|-:|-:|-:|
| Clean | 100% | 1.0 | 0 |
| Under wrinkled wrap | 100% | 1.0 | 0 |
| Blurred by a whole module | 100% | 1.3 | 0 |
| Noise of 25% of the contrast | 97% | 4.1 | 0 |
| One glare that moves between scans | 100% | 2.3 | 0 |
| Three glares that move | 97% | 4.6 | 2 |
| Three glares that move, and can also hide the ends | 74% | 6.0 | 0 |
| A glare on one end or the other, in every scan | 86% | 4.9 | 0 |
| Every sweep leaves the label early, for cardboard | 66% | 5.1 | 0 |
| Every sweep leaves the label early, for blank paper | 55% | 4.9 | 0 |
| One glare that moves, and three sweeps over lettering before each scan | 99.6% | 2.4 | 0 |
| One speck that moves | 100% | 1.7 | 0 |
| The same, on serials below a million | 99.9% | 1.8 | 0 |
| Three specks that move | 95% | 2.7 | 9 |
| The same, on serials below a million | 86% | 2.9 | 35 |
| Lettered and clean | 100% | 1.0 | 0 |
| Lettered, under wrinkled wrap | 100% | 1.0 | 0 |
| Lettered, blurred by a whole module | 100% | 1.3 | 0 |
| Lettered, with noise of 25% | 95% | 4.2 | 0 |
| Lettered, with three glares that move | 98% | 4.6 | 0 |
| A crease hides 1 to 14 modules | 9% | 2.6 | 2 |
| A wrinkle shows 1 to 14 modules twice | 25% | 3.3 | 2 |
| The same, in sharp scans | 12% | 2.6 | 1 |
| Two labels in every scan, with three glares on each | 0% | | 0 |
| No label, but a dashed strip that copies a digit's bars | 0% | | 0 |
| No label, but fourteen digits, of which the middle twelve are valid | 0% | | 0 |
| One glare that never moves | 1.4% | 3.7 | 0 |
| One digit printed as another | 0% | | 0 |
| That misprint, and a glare too | 0.1% | 4.2 | 98 |

A speck darkens 1 to 4 modules of the digits. **Where specks leave a digit in dispute, the carton is unread,** and
low serials have the most 0s for a speck to turn into 1s. Of the 44 misreads with specks, 42 were of a scan that
was read alone. In the other two, no scan showed either wrong digit clean. Nor did one in the two misreads with
three glares, of which a run of 200,000 had one.

Glares fall on the digits, unless the row says otherwise. slow/misreads.sh runs the rows whose misreads
are rare at this length, and slow/pieces.sh those on pieces.

With pieces joined, no row of these tables loses as much as a point. The three rows that lose an end in
every scan are read in over 99%, in 3 scans or fewer, and the row whose glares can hide the ends in 81%. No
row gained a misread.

The checksum restores an unreadable digit when the margin allows, since one flaw is far commoner than two.
It then can't catch a second flaw, as in the last row. A crease, or two scratches, can do the same harm.
A required margin of 650 stops most of those misreads, and it costs reads and scans:

| Carton | Misread at 500 | At 650 | Read at 500 | At 650 | Scans needed at 500 | At 650 |
|-|-:|-:|-:|-:|-:|-:|
| A misprint and a glare | 98 (0.5%) | 0 | 0.1% | 0% | | |
| Two scratches that each whiten 2 modules of the digits | 22 (0.1%) | 3 | 27% | 8% | 2.2 | 2.7 |
| Clean | 0 | 0 | 100% | 100% | 1.0 | 1.0 |
| Under wrinkled wrap | 0 | 0 | 100% | 100% | 1.0 | 1.1 |
| Blurred by a whole module | 0 | 0 | 100% | 98% | 1.3 | 2.7 |
| Noise of 25% of the contrast | 0 | 0 | 97% | 82% | 4.1 | 6.1 |
| One glare that moves between scans | 0 | 0 | 100% | 100% | 2.3 | 2.7 |
| Three glares that move | 2 | 0 | 97% | 87% | 4.6 | 5.9 |

## What's proved

These hold for any trace. The claims are in carton.stet, proved.stet, number.stet and reader/.

**None of them says that a number is the one on the carton, or that a good label is read.** They take the
reader's view of a trace as given, and forming that view is only tested:

- finding a label or a piece, and scoring how well each digit fits
- judging whether a guard is in view, and whether a digit is clear, doubtful, glared or cut short
- judging which digits a scan rules out or is certain of, and recording that for each scan that's combined
- judging which end a piece is from
- choosing which scans to combine, averaging them, and not taking a new scan for a repeat

### Any reading

- **Reading never panics, and always ends.** The compiler also checks that it never allocates. How much
  stack and time it takes is only measured.
- **Every `Number` satisfies the checksum,** since no other can be made. Changing one digit, or swapping
  two neighbors that differ, always breaks the checksum.
- **A reading's margin is at least the one that you required.**
- Any scan gets the same verdict and margin in either direction, alone or combined with others.
- A trace is refused exactly when it's too long.

### Whole scans

Joining pieces, or a scan limit, can change these answers as the last two sections say.

- **A reading has the valid number that fits best, and its margin is the exact lead over the next best,**
  among all twelve-digit numbers, both directions and every drift that the trellis allows. That's on one
  stretch of the trace, or for combined scans, on their average. A number on another stretch, such as a
  second label's, doesn't compete.
- **A scan that shows a label is read exactly when that lead is at least the required margin, and both
  guards are in view,** in the scan or in the average. `:too_close` gives a lead that falls short, and
  otherwise it's `:end_missing`. A scan that isn't combined is judged alone, and so is one whose average would
  give a number that's disputed.
- **A number is disputed exactly when a scan rules out one of its digits, and no scan is certain of that digit.**
  How many scans there are, and their order, make no difference.
- A label between the trace's strongest end marks is never passed over, if it has both guards in view, and
  leads by 500 and by the required margin. One sample label is also read during the proof.

### What a reader remembers

- A scan that's read alone, or has no label, gets the same answer from a reader, whatever that has seen.
  The exception is a piece that's `:no_label` alone, in a reader that joins pieces.
- A trace that's refused or answered `:no_label` makes no difference to any later answer.
- A read forgets the carton's scans, pieces, count and any disagreement, as `next_carton` does.
- **An exact repeat adds nothing,** for a carton that has had up to 32 scans. It leaves the carton unread,
  and the reader unchanged.
- If all of a carton's scans are copies of one, each gets the verdict and margin that it has alone, however
  many there are. This is with joining off, and any scan limit but 1.

### With a scan limit

- **No reading rests on more scans than the limit, or on a scan from before the reader gave up.** Giving up
  leaves it just like a new reader with the same settings.
- A reader gives up on just the unread scan that brings its count to the limit. Each unread scan with a
  label or a piece adds 1, unless it's left out as a repeat.
- **A limit changes no answer until the reader gives up,** and that scan would have been unread anyway.
  `:gave_up` can take the place of any reason but `:no_label`. Without a limit, a reader never gives up.

### With pieces joined

- **Pieces are joined only if they show every digit, two places are shown alike from both ends, and no
  place has a disagreement that's beyond doubt,** at any required margin. That doubtful ones hold them up,
  and that other pieces do get joined, is only tested.
- Joined pieces give the valid number that fits best, going by one piece in each place, exactly when its
  lead is at least the required margin. Otherwise they give that lead as `:too_close`.
- Once pieces disagree, every scan that's unread alone and shows a label or a piece is `:mixed_labels`,
  until the reader starts over.
- With joining off, nothing is joined, and no scan is `:partial` or `:mixed_labels`.

A piece that shows nearly all of its label can also be averaged as a whole scan, with joining on or off. A
reading from that average comes first, and the first two rules here don't apply to it.

## What's only tested

- The vector code's costs agree with a plain version.
- Clean cartons are read, and read correctly, at every size and beside any print, including copies of
  the label's own guards. The exception is that label of 2s, 4s and 6s. The table above covers the other
  cartons, and how often they're misread.
- A speck or a glare on a digit that another combined scan shows clean gives no wrong number. Nor do two on
  pieces, if others show both digits clean, or two pieces from the stop end with a glare on its guard.
- Two sharp scans on dull paper are read, although each has a speck that makes a 1.
- Ordinary print is answered `:no_label` as often as its table says, and gives no number at the default
  margin, alone or over ten sweeps. Nor does a dashed strip, or a row of digits without guards.
- A guard that has lost its inner bar isn't in view, and two scans that each lack a different one are read
  together. A clean label has both in view.
- Different scans are lined up and averaged, without the digits that may have slipped by a place, and
  without the scans that show two labels.
- Clean pieces are found at every size, wherever they end, and are read when they share two digits, and not
  otherwise. One shared digit that differs is a disagreement, and one that's glared, smeared or cut short
  isn't. Pieces that are in doubt aren't joined.
- A scan with both guards or two labels isn't a piece. With three glares or heavy noise, about 3 in 100 that
  have both guards do pass for one, and more if there's a crease as well.
- `modules_of` draws a number's digits, and `from_serial`, `serial` and `parse` keep them.
- After more than 32 scans, a repeat of one of the last 32 is still left out, and isn't counted toward a limit.
- A second scan that differs from the first only by a flicker seldom adds to the margin. It adds more
  than 10 in about one pair in ten, and twenty such scans have added up to 227. They got up to 14% of
  doubtful scans read, none wrongly.
- The simulated scanner draws what its scene describes. That it ends, and that its own indexes and
  sums are safe, is proved. It can still run out of memory, and a scene that no list could hold fails with
  `SceneTooLarge`.
