// Passes three cartons under a simulated scanner, and shows each scan and what the reader makes of
// it.

import random { Rng }

import carton { Number, Reader, Verdict }
import carton/simulation { Glare, Scene }

const wrapped = Scene {
  samples_per_module: 3.0,
  blur: 0.7,
  noise: 0.05,
  slant: 0.04,
  wrinkle: 0.06,
  shadow: 0.2,
}

fn main() {
  var rng = random.new(2027)
  var reader = Reader.new()

  // Each list says where the glare is in each scan.
  pass("A good view", 31_415_926_535, [none], edit reader, edit rng)
  pass("A glare that moves", 27_182_818_284, [40.0, 100.0, 70.0], edit reader, edit rng)
  pass("A glare that stays", 16_180_339_887, [80.0, 80.0, 80.0], edit reader, edit rng)
}

fn pass(
  title: Str,
  serial: carton.Serial,
  glare_starts: [F64?],
  edit reader: Reader,
  edit rng: Rng,
) {
  number = Number.from_serial(serial)
  Console.print("{title}, on carton {number}")
  reader.next_carton()
  for start in glare_starts {
    glares: List<Glare> = if start is some(module) {
      [Glare { start: module, width: 22.0 }]
    } else {
      []
    }

    samples = simulation.scan(carton.modules_of(number), Scene { ..wrapped, glares }, edit rng)
    verdict = reader.add_scan(samples)
    Console.print("  {picture(samples)}\n  {describe(verdict)}")
    if verdict is :read(_) { break }
  }

  Console.print("")
}

fn describe(verdict: Verdict) -> Text {
  match verdict {
    :read(reading) => "read {reading.number} from {reading.scan_count.with_noun("scan", "scans")}, with a margin of {reading.margin}"
    :unread(:too_close(margin)) => "unread, since the margin is only {margin}"
    :unread(:end_missing) => "unread, since one of the label's ends is missing"
    :unread(:no_label) => "unread, since there's no label"
    :unread(:partial) => "unread, since it's only a piece of the label"
    :unread(:mixed_labels) => "unread, since the pieces are from different labels"
    :unread(:gave_up) => "unread, and the reader has given up"
  }
}

// Draws five samples in each column, with a taller block for a darker one.
fn picture(samples: [u8]) -> Text {
  blocks = ["█", "▇", "▆", "▅", "▄", "▃", "▂", "▁", " "]
  samples.chunks(5)
    .map(chunk => blocks[chunk.sum(sample => Int(sample)) / chunk.size * blocks.size / 256])
    .join("")
}
