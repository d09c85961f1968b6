// Draws the survey's cartons and their scans.
//
// A row takes all of its cartons from one stream of random numbers. So drawing one more, or drawing
// them in another order, changes every later carton, and the row's figures with them.

import random { Rng }

import carton { Number }
import carton/simulation { Glare, Lettering, Scene }
import ./rows { EndFault, Print, SecondLabel, Stretch }

// The digits begin after the quiet zone and the start guard.
const first_digit_module = 23

pub fn printed(number: Number, print: Print, edit rng: Rng) -> List<Bool> {
  var modules = carton.modules_of(number)
  match print {
    :good => {}
    :one_wrong_digit => {
      at = rng.below(11)
      digit = (Int(number.digits[at]) + rng.between(1, 9)) % 10
      donor = carton.modules_of(Number.from_serial(digit * 11_111_111_111))
      start = first_digit_module + 10 * at
      modules[start..start + 10].copy_from(donor[start..start + 10])
    }
    :random_bars => {
      for edit is_dark in modules[first_digit_module..][..120] { is_dark = rng.chance(0.5) }
    }
    :part_lost => {
      start = first_digit_module + rng.below(110)
      modules.remove_range(start, start + rng.between(1, 14))
    }
    :part_doubled => {
      start = first_digit_module + rng.below(110)
      modules = copy modules[..start + rng.between(1, 14)] + copy modules[start..]
    }
    :scratched => {
      for _ in 0..2 {
        modules[first_digit_module + rng.below(119)..][..2].fill(false)
      }
    }
    :strip => {
      dash = copy modules[first_digit_module..][..10]
      phase = rng.below(10)
      bars = List.filled_by(rng.between(125, 175), at => dash[(phase + at) % 10])
      modules = List.filled(12, false) + bars + List.filled(12, false)
    }
    :bare_digits => {
      other = carton.modules_of(Number.from_serial(rng.below(100_000_000_000)))
      ends = modules[first_digit_module..][..20]
      bars = copy ends[..10] + copy other[first_digit_module..][..120] + copy ends[10..]
      modules = List.filled(12, false) + bars + List.filled(12, false)
    }
  }

  modules
}

pub fn any_glare(can_reach_ends: Bool, edit rng: Rng) -> Glare {
  (first, range) = if can_reach_ends { (0.0, 156.0) } else { (F64(first_digit_module), 110.0) }
  Glare { start: first + range * rng.float(), width: 5.0 + 10.0 * rng.float() }
}

pub fn with_specks(label: [Bool], count: Size, edit rng: Rng) -> List<Bool> {
  var modules = copy label
  for _ in 0..count {
    width = rng.between(1, 4)
    modules[first_digit_module + rng.between(0, 120 - width)..][..width].fill(true)
  }

  modules
}

// A glare covers some or all of a guard, and may reach two digits. A sweep that leaves the label
// early misses its quiet zone, and up to 40 modules more.
pub fn scan_hiding_an_end(label: [Bool], fault: EndFault, scene: Scene, edit rng: Rng) -> List<u8> {
  var modules = copy label, glares = copy scene.glares
  if rng.chance(0.5) { modules.reverse() }
  match fault {
    :glare =>
      glares.push(Glare { start: 5.0 + 15.0 * rng.float(), width: 5.0 + 20.0 * rng.float() })
    :leaves_for_paper => modules[..rng.between(10, 50)].fill(false)
    :leaves_for_cardboard => modules.remove_range(0, rng.between(10, 50))
  }

  simulation.scan(modules, Scene { ..scene, glares }, edit rng)
}

// The stretch begins at module `first`, which may be before the label.
pub fn scan_stretch(
  label: [Bool],
  stretch: Stretch,
  first: Int,
  scene: Scene,
  edit rng: Rng,
) -> List<u8> {
  (start, end) = (first.clamp(0, label.size), (first + stretch.size).clamp(0, label.size))
  var modules = match stretch.beyond {
    :cardboard => return simulation.scan(label[start..end], scene, edit rng)
    :paper => List.filled(label.size, false)
    :lettering => simulation.letter(label.size, Lettering {}, edit rng)
  }

  modules[start..end].copy_from(label[start..end])
  simulation.scan(modules, scene, edit rng)
}

// Each part is scanned by itself, so that the label has the same slant, shadow and glares as it
// would on plain paper.
pub fn scan_lettered(
  before: [Bool],
  label: [Bool],
  after: [Bool],
  scene: Scene,
  edit rng: Rng,
) -> List<u8> {
  bare = Scene { ..scene, before: 0, after: 0 }
  beside = Scene { ..bare, glares: [] }
  var samples = simulation.scan(before, beside, edit rng)
  samples.append(simulation.scan(label, bare, edit rng))
  samples.append(simulation.scan(after, beside, edit rng))
  samples
}

pub fn any_print(lettering: Lettering, scene: Scene, edit rng: Rng) -> (List<Bool>, Scene) {
  modules = simulation.letter(600, lettering, edit rng)
  (modules, Scene { ..scene, samples_per_module: 2.0 + 4.0 * rng.float() })
}

pub fn sweep_over(lettering: Lettering, scene: Scene, edit rng: Rng) -> List<u8> {
  (modules, sized) = any_print(lettering, scene, edit rng)
  simulation.scan(modules, sized, edit rng)
}

// Returns a number that has the same digits, up to the last three of its serial.
pub fn close_to(number: Number, edit rng: Rng) -> Number {
  Number.from_serial(number.serial() / 1000 * 1000 + rng.below(1000))
}

pub fn second_number(number: Number, kind: SecondLabel, edit rng: Rng) -> Number {
  var digits = Number.from_serial(rng.below(100_000_000_000)).digits
  if kind is not :unrelated { digits[3..9].copy_from(number.digits[3..9]) }
  if kind is :nearly_alike {
    at = rng.between(4, 7)
    digits[at] = u8((digits[at] + rng.between(1, 9)) % 10)
  }

  var serial = 0
  for digit in digits[..11] { serial = 10 * serial + digit }
  Number.from_serial(serial)
}
