// Draws simulated scans, with the blur, noise and print that exact traces don't have.

import random { Rng }

import carton { Number, modules_of }
import carton/simulation { Glare, Scene }
import ./scans { modules_in }

// A carton that's a little turned, under wrinkled wrap, with other print beside its label.
pub const wrapped = Scene {
  blur: 0.6,
  noise: 0.05,
  slant: 0.05,
  wrinkle: 0.05,
  shadow: 0.3,
  before: 300,
  after: 200,
}

pub fn scan_of(number: Number, scene: Scene, edit rng: Rng) -> List<u8> {
  simulation.scan(modules_of(number), scene, edit rng)
}

pub fn any_number(edit rng: Rng) -> Number { Number.from_serial(rng.below(100_000_000_000)) }

// A scan with a glare over two digits, which is too many for the checksum to restore.
pub fn scan_hiding(number: Number, first_digit: Int, edit rng: Rng) -> List<u8> {
  glares = [Glare { start: 23.0 + 10.0 * F64(first_digit), width: 20.0 }]
  scan_of(number, Scene { ..wrapped, glares }, edit rng)
}

// A sharp scan, in an ink and on a paper of any two levels that are at least 20 apart.
pub fn scan_in_any_ink(modules: [Bool], samples_per_module: F64, edit rng: Rng) -> List<u8> {
  dark = rng.between(0, 235)
  light = rng.between(dark + 20, 255)
  simulation.scan(modules, Scene { samples_per_module }, edit rng)
    .map(sample => u8(dark + (Int(sample) - 30) * (light - dark) / 180))
}

// Which of five bars, or of five spaces, are wide in each digit of an ITF-14 code.
const case_code_digits = [
  "..ww.", "w...w", ".w..w", "ww...", "..w.w", "w.w..", ".ww..", "...ww", "w..w.", ".w.w.",
]

// An ITF-14 code with its quiet zones, in halves of its narrow bar.
pub fn case_code(edit rng: Rng) -> List<Bool> {
  var pattern = ".".repeat(20) + "##..##.."
  for _ in 0..7 {
    (bars, spaces) = (case_code_digits[rng.below(10)], case_code_digits[rng.below(10)])
    for at in 0..5 {
      pattern.add(if bars[at] == 'w' { "#####" } else { "##" })
      pattern.add(if spaces[at] == 'w' { "....." } else { ".." })
    }
  }

  pattern.add("#####..##" + ".".repeat(20))
  modules_in(pattern)
}
