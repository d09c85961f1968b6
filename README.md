# carton

This Stet package reads a carton's barcode from a blurry line of brightness samples, such as a scanner sees through
wrinkled plastic wrap. It finds the likeliest 12-digit number that satisfies the checksum. If it can't be sure
enough of that number, it reports the carton as unread, and combines further scans until it can. Reading takes a
fixed workspace, and never touches the heap.

The barcode is an invented one, and the package has only been tried with a simulated scanner. A label is a row of
166 equally wide *modules*, each dark or light. It has a blank *quiet zone* and a *guard* of wide bars at each end,
with eleven digits and a check digit between them. label.stet has the layout.

[DETAILS.md](DETAILS.md) has the finer rules, the limits and the measurements.

## Reading a carton

Add the package to your project with `stet add PATH/TO/THIS/FOLDER depot/carton`. Then make one reader, give it each
scan as it comes, and call `next_carton` between cartons.

```stet
import random

import depot/carton { Number, Reader }
import depot/carton/simulation { Glare, Scene }

fn main() {
  var rng = random.new(1)
  label = carton.modules_of(Number.from_serial(31_415_926_535))

  var reader = Reader.new(scan_limit: 10)
  for start in [33.0, 103.0, 63.0] {
    // A simulated scanner stands in for yours. A glare hides two digits in each scan.
    scene = Scene { blur: 0.6, noise: 0.05, glares: [Glare { start, width: 20.0 }] }
    samples = simulation.scan(label, scene, edit rng)

    match reader.add_scan(samples) {
      :read(reading) => {
        Console.print("Read {reading.number} from {reading.scan_count} scans")
        break
      }
      :unread(:gave_up | :mixed_labels) => {
        Console.print("Scan this carton by hand")
        break
      }
      :unread(_) => Console.print("Keep scanning")
    }
  }

  // Always do this between cartons, or one's scans may be combined with the next one's.
  reader.next_carton()
}
```

Neither of the first two scans can be read alone, but together they can, so it prints this:

```text
Keep scanning
Read 314159265352 from 2 scans
```

A scan is a *trace* of up to 8,192 samples, in which 0 is black and 255 is white. It may run in either direction. It
needs 2 or more samples to a module, and the whole label with its quiet zones, unless the reader joins pieces. It may
have any other print around the label, whether that's finer or bolder, darker or paler.

`Reader.new` has three settings.

- **`required_margin`** says how sure the reader has to be. A number's *margin* is its lead over the next best valid
  number, and a clean scan has about 750. The reader requires at least 500, unless you give another whole number
  from 1 up. Raise it for fewer wrong numbers and more unread cartons.
- **`joins_pieces`** lets it read a turned carton, on which each sweep shows only one end of the label. It's off
  unless you ask for it. See [Joining pieces](DETAILS.md#joining-pieces).
- **`scan_limit`** makes it give up on a carton that's still unread after that many scans, from 1 up. Without a
  limit, it keeps trying for ever. See [Giving up on a carton](DETAILS.md#giving-up-on-a-carton).

To read one scan without a reader, call `read_scan(samples, required_margin)`. `Number.from_serial(n)` adds the
check digit to eleven digits, `Number.parse(text)` checks all twelve, and `modules_of(number)` gives the label to
print.

## What to do about each answer

An unread answer never includes the best guess, so that nobody acts on it.

| Answer | What it means | What to do |
|-|-|-|
| `:read(reading)` | The reading has the `number`, its `margin` and its `scan_count`. The reader has started over. | Use the number. |
| `:unread(:too_close(margin))` | The best number doesn't lead by enough. This is also the usual answer while scans [dispute a digit](DETAILS.md#when-scans-dispute-a-digit). | Keep scanning. If it lasts, the label may be damaged or misprinted. |
| `:unread(:end_missing)` | The lead is enough, but only one guard was in view, so the digits may be a place out. | Keep scanning. If it lasts, look at the scanner's aim and the label's edge. |
| `:unread(:no_label)` | The scan shows no label, or too little of one to use. | Keep scanning. It doesn't count toward a limit, so it's up to you to notice a carton that gets no other answer. |
| `:unread(:partial)` | The scan is a piece that can't be joined yet. It only comes with `joins_pieces`. | Keep scanning. |
| `:unread(:mixed_labels)` | Two pieces disagree, so they seem to be from different labels. It only comes with `joins_pieces`. | Scan the carton by hand. Only a scan that can be read alone would still give a number. |
| `:unread(:gave_up)` | The carton has reached the `scan_limit`, and the reader has started over. | Pull the carton, or scan it by hand. |
| It fails with `TraceTooLong` | The trace has too many samples. | Send a shorter one. The earlier scans are kept. |

## The ways to get a wrong number

A margin makes a wrong number unlikely, and not impossible. These are all the ways that are known. Where no figure
is given here, [the survey](DETAILS.md#how-well-it-reads) has those that were measured.

With any reader:

- **Two specks or glares in one scan** can spell another valid number with a clean label's margin. That scan is read
  alone, whatever the earlier ones showed. With a speck that makes a 1, and a glare, in each of four blurred scans,
  2.5% of 10,000 serials below a million got a wrong number from a scan read alone.
- **Flaws on the same two digits in every scan** can do so in an average, since no scan shows either digit clean.
- **Noise can hide a dispute between scans,** by keeping a clean digit from being clear, or by passing for a glare.
  In trials with two flaws aimed to spell another valid number, none was misread under wrinkled wrap. With noise of
  up to 15%, or of 22%, as many as 1 in 1,000 were.
- **A misprint with a glare, or two scratches,** can defeat the checksum. It restores one unreadable digit when the
  margin allows, since one flaw is far commoner than two, and it then can't catch a second.
- **A crease that hides a part of the label, or a wrinkle that shows one twice,** can make digits slip or be
  mistaken, although both guards are in view.
- **Lettering can pass for a label's last digits and its far guard,** so that sweeps of just one end are averaged as
  whole scans. One such misread is known, from sweeps of 115 modules.
- **A second label in the trace** may be the one that's read, and you aren't told that there were two.
- **A missed `next_carton`** lets two cartons' scans spell a number that's on neither, even with a scan limit.
- **A required margin below the default** lets more through. With a guard lost to blank paper in all ten scans, 15%
  of cartons got a wrong number at a margin of 1, and a third did in another trial. Other print could give a number
  too. Lettering alone hasn't been seen to reach a margin of 300, but a dashed strip that copies a digit's bars has
  reached 470.

With a reader that joins pieces, also:

- **Two flaws on pieces** can spell another valid number, unless other pieces show both of those digits clean. A
  whole scan doesn't correct them. Pieces keep a 1 against a 0 or a 2 in one place, so it's enough to have a speck
  there, and a second flaw on a digit that no piece shows clean.
- **Pieces of two labels** can spell a third number. If the sweeps run from one label onto another that has the same
  digits wherever the pieces overlap, 8% of cartons get a number that's on neither. With an unrelated label, none
  of 20,000 did. A piece's last digit may have been cut short, so it can't always disagree, and never does if
  lettering follows it. So with a second label that differs in just one shared digit, 0.02% got a third number on
  cardboard, and 0.2% beside lettering.
- **A crease** can shift the digits of joined pieces too, as it did for 1 in 80,000 creased labels.

## What's proved

These hold for any trace. The claims are in carton.stet, proved.stet, number.stet and reader/.

**None of them says that a number is the one on the carton, or that a good label is read.** They take the reader's
view of a trace as given, and forming that view is [only tested](#whats-only-tested).

### Any reading

- **Reading never panics, and always ends.** The compiler also checks that it never allocates. How much
  stack and time it takes is only measured.
- **Every `Number` satisfies the checksum,** since no other can be made. Changing one digit, or swapping
  two neighbors that differ, always breaks the checksum.
- **A reading's margin is at least the one that you required.**
- Any scan gets the same verdict and margin in either direction, alone or combined with others.
- A trace is refused exactly when it's too long.

### Whole scans

Joining pieces, or a scan limit, can change these answers as their own sections below say.

- **A reading has the valid number that fits best, and its margin is the exact lead over the next best,**
  among all twelve-digit numbers, both directions and every drift that the trellis allows. That's on one
  stretch of the trace, or for combined scans, on their average. A number on another stretch, such as a
  second label's, doesn't compete.
- **A scan that shows a label is read exactly when that lead is at least the required margin, and both
  guards are in view,** in the scan or in the average. `:too_close` gives a lead that falls short, and
  otherwise it's `:end_missing`. A scan that isn't combined is judged alone, and so is one whose average would
  give a number that's disputed.
- **A number is disputed exactly when a scan rules out one of its digits, and no scan is certain of that digit.**
  How many scans there are, and their order, make no difference.
- A label between the trace's strongest end marks is never passed over, if it has both guards in view, and
  leads by 500 and by the required margin. One sample label is also read during the proof.

### What a reader remembers

- A scan that's read alone, or has no label, gets the same answer from a reader, whatever that has seen.
  The exception is a piece that's `:no_label` alone, in a reader that joins pieces.
- A trace that's refused or answered `:no_label` makes no difference to any later answer.
- A read forgets the carton's scans, pieces, count and any disagreement, as `next_carton` does.
- **An exact repeat adds nothing,** for a carton that has had up to 32 scans. It leaves the carton unread,
  and the reader unchanged.
- If all of a carton's scans are copies of one, each gets the verdict and margin that it has alone, however
  many there are. This is with joining off, and any scan limit but 1.

### With a scan limit

- **No reading rests on more scans than the limit, or on a scan from before the reader gave up.** Giving up
  leaves it just like a new reader with the same settings.
- A reader gives up on just the unread scan that brings its count to the limit. Each unread scan with a
  label or a piece adds 1, unless it's left out as a repeat.
- **A limit changes no answer until the reader gives up,** and that scan would have been unread anyway.
  `:gave_up` can take the place of any reason but `:no_label`. Without a limit, a reader never gives up.

### With pieces joined

- **Pieces are joined only if they show every digit, two places are shown alike from both ends, and no
  place has a disagreement that's beyond doubt,** at any required margin. That doubtful ones hold them up,
  and that other pieces do get joined, is only tested.
- Joined pieces give the valid number that fits best, going by one piece in each place, exactly when its
  lead is at least the required margin. Otherwise they give that lead as `:too_close`.
- Once pieces disagree, every scan that's unread alone and shows a label or a piece is `:mixed_labels`,
  until the reader starts over.
- With joining off, nothing is joined, and no scan is `:partial` or `:mixed_labels`.

A piece that shows nearly all of its label can also be averaged as a whole scan, with joining on or off. A
reading from that average comes first, and the first two rules here don't apply to it.

## What's only tested

The proofs rest on these jobs, which are only tested:

- The reader finds a label or a piece, judges which end a piece is from, and scores how well each digit fits. The
  vector code's costs agree with a plain version.
- It judges whether a guard is in view, and whether a digit is clear, doubtful, glared or cut short.
- It judges which digits a scan rules out or is certain of, and records that for each scan that's combined.
- It chooses which scans to combine, lines them up and averages them, and doesn't take a new scan for a repeat. It
  leaves out digits that may have slipped by a place, and scans that show two labels.

The tests also check these results:

- Clean cartons are read, and read correctly, at every size and beside any print, including copies of the label's own
  guards. DETAILS.md has [the exceptions](DETAILS.md#clean-labels), and how often other cartons are read or misread.
- A speck or a glare on a digit that another averaged scan shows clean gives no wrong number. Nor do two on pieces,
  if others show both digits clean, or two pieces from the stop end with a glare on its guard.
- Two sharp scans on dull paper are read, although each has a speck that makes a 1. On bright paper or under blur
  they aren't, and one scan that clearly shows a misprinted digit holds back an average too.
- Ordinary print is nearly always answered `:no_label`, and gives no number at the default margin, alone or over ten
  sweeps. Nor does a dashed strip, or a row of digits without guards.
- A guard that has lost its inner bar isn't in view, and two scans that each lack a different one are read together.
  A clean label has both in view.
- Clean pieces are found at every size, wherever they end, and are read when they share two digits, and not
  otherwise. One shared digit that differs is a disagreement, and one that's glared, smeared or cut short isn't.
  Pieces that are in doubt aren't joined, and a scan with both guards or two labels isn't a piece.
- After more than 32 scans, a repeat of one of the last 32 is still left out, and isn't counted toward a limit. A scan
  that differs from an earlier one only by a flicker seldom adds to the margin.
- `modules_of` draws a number's digits, and `from_serial`, `serial` and `parse` keep them.
- The simulated scanner draws what its scene describes. That it ends, and that its own indexes and sums are safe, is
  proved. It can still run out of memory, and a scene that no list could hold fails with `SceneTooLarge`.

## Working on the package

NOTES.md has the rules that must always hold. carton.stet has the reader, and its steps are in reader/.

1. **locating** finds the strongest marks that could be a label's ends. If those can't be read, **guards** finds every
   place with both guards, at any contrast. **line** redraws each at a fixed size.
2. **matching** compares each stretch with the blurred **templates** of each digit, at nine widths.
3. **trellis** finds the cheapest path through positions and running checksums together, and the cheapest that spells
   another number. The margin is the difference. **decoding** tries both directions.
4. **recognizing** checks the guards and measures the stray ink, which tell a label from other print.
5. **blending** lines up scans that fell short with the first of them, and their average is searched. **looks** judges
   each scan's digits, and **disputes** holds back a number that one of them rules out.
6. For pieces, **following** and **runs** read outward from each lone guard, **pieces** checks that there's just one,
   **views** judges its digits, and **joining** gives the best of them to the trellis.

The last two steps share three modules. **fits** explains the words for how far a digit is trusted, **glare** judges
the light on it, and **repeats** remembers which scans have been seen.

`stet prove` checks the claims, and `stet test --scripts` runs the tests and a short survey. Each module's own tests
are beside it, and tests/ has a file for each subject. The scripts in slow/ run the long surveys. To see each scan
drawn beside its verdict, run the demo:

    stet build demo/main.stet -o tmp/demo && tmp/demo
