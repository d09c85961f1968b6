# carton

Reads an invented barcode from a blurry line of brightness samples, such as a scanner sees through
wrinkled plastic wrap. It returns the likeliest 12-digit number that satisfies the checksum, with its
margin over the runner-up. If that margin is too small, the carton is unread, and further scans are
combined until it isn't. Reading never touches the heap.

## Using it

Add the package with `stet add PATH/TO/THIS/FOLDER depot/carton`.

```stet
import random

import depot/carton { Number, Reader }
import depot/carton/simulation { Scene }

fn main() {
  // A simulated scanner stands in for yours. A sample is 0 for black, and 255 for white.
  var rng = random.new(1)
  label = carton.modules_of(Number.from_serial(31_415_926_535))

  var reader = Reader.new()
  for _ in 0..10 {
    samples = simulation.scan(label, Scene { blur: 0.8, noise: 0.2 }, edit rng)
    if reader.add_scan(samples) is :read(reading) {
      Console.print("{reading.number}, with a margin of {reading.margin}")
      break
    }
  }

  // Always do this between cartons, or one's scans may be combined with the next one's.
  reader.next_carton()
}
```

| Call | What it does |
|-|-|
| `read_scan(samples, required_margin)` | Reads one scan. The verdict is `:read(reading)`, `:unread(:too_close(margin))` or `:unread(:no_label)` |
| `Reader.new(required_margin)` | Makes a reader that combines scans. The required margin is 500 unless you give one |
| `reader.add_scan(samples)` | Reads the scan alone if it can, and otherwise with the carton's earlier scans |
| `reader.next_carton()` | Forgets the scans so far, which also happens after a read |
| `Number.from_serial(n)`, `Number.parse(text)` | Add a check digit to 11 digits, or check all 12 |
| `modules_of(number)` | Gives the label to print: 166 equally wide modules, dark or light. label.stet has the layout |

A trace needs the whole label with its quiet zones, at 2 or more samples to a module, and may have
other print around it. It can have up to 8,192 samples, and a longer one fails with `TraceTooLong`.
The bars' width may drift by about 13% from its average over a digit, and by more within one.

The demo draws each scan beside its verdict:

    stet build demo/main.stet -o tmp/demo && tmp/demo

## How it works

The steps are in reader/.

1. **locating** finds the marks at the label's ends, and **line** redraws it at a fixed size.
2. **matching** compares each stretch with the blurred **templates** of each digit, at nine widths.
3. **trellis** finds the cheapest path through positions and running checksums together, and the
   cheapest that spells another number. The margin is the difference. **decoding** tries both directions.
4. **blending** straightens scans that fell short and averages them, and the average is searched again.

A scan of 1,024 samples takes about 80 µs on one core of a 2.1 GHz Xeon, and one of 8,192 about 160 µs.
Combining adds 60 µs, and a long scan with no label takes 300 µs (bench/main.stet). A Reader is under
4 KB, and a call uses about 160 KB of stack.

## How well it reads

A margin makes a misread unlikely, and not impossible. Raise it for fewer misreads and more unread
cartons. A clean scan has a margin of about 750, and the lowest that a search could find was 577.

These are 20,000 simulated cartons to a row, with up to 10 scans of each and the default margin
(survey/main.stet). All but the first row are blurred, noisy, wrinkled and in uneven light. No real
scanner has been tried.

| Carton | Read | Scans needed | Misread |
|-|-:|-:|-:|
| Clean | 100% | 1.0 | 0 |
| Under wrinkled wrap | 100% | 1.0 | 0 |
| Blurred by a whole module | 100% | 1.3 | 0 |
| Noise of 25% of the contrast | 97% | 4.0 | 0 |
| One glare that moves between scans | 100% | 2.3 | 0 |
| Three glares that move | 98% | 4.7 | 0 |
| One glare that never moves | 2% | 3.6 | 0 |
| One digit printed as another | 0% | | 0 |
| That misprint, and a glare too | 0.1% | 4.2 | 117 |

In the last row, the one check digit is spent on what the glare hides, and can't also catch the misprint.

## What's proved

These hold for every call that returns.

- Every `Number` satisfies the checksum, since no other can be made. Changing one digit, or swapping two
  neighbors that differ, always breaks the checksum.
- Any scan gets the same verdict and margin in either direction, alone or combined with others.
- A reading's margin is never below the required one. It's the gap between the costs that the search
  gave its best number and its runner-up. That the search finds the true two is only tested.
- A trace is refused exactly when it's too long, and the reader is then unchanged.
- Reading always ends. The compiler also checks that it never allocates.

## What's only tested

- The search finds the cheapest valid number and the runner-up, as a plain version does on generated
  costs. That its path ends on a valid checksum is also checked on every call.
- The vector code's costs agree with a plain version.
- Clean cartons are read, and read correctly, at every size. The table above covers the others.
- Repeating one doubtful scan doesn't raise its margin beyond what the first repeat gave.
- No trace makes the reader panic. Some indexes and sums keep their run-time checks.
