// Draws the survey's cartons and their scans.
//
// A row takes all of its cartons from one stream of random numbers. So drawing one more, or drawing
// them in another order, changes every later carton, and the row's figures with them.

import random { Rng }

import carton { Number }
import carton/simulation { Glare, Lettering, Scene }
import ./rows { EndFault, Hazard, Print, Replacement, Stretch, Trial, scans_per_carton }

// One carton, as it passes the scanner.
pub type Carton { number: Number, modules: List<Bool>, scene: Scene, setting: Setting }

// A row's hazard, with whatever has been drawn for one carton and lasts for all of its scans.
type Setting =
  | bare
  | specks(Size)
  | lettering(List<Bool>, List<Bool>)
  | hidden_end(EndFault)
  | label_beside(Number)
  | turned(Slide)

// The first sweep's stretch begins at module `start`, which may be before the label.
data Slide { stretch: Stretch, replacement: Number?, is_backward: Bool, start: Int }

const slide_per_sweep = 8

pub fn Carton.new(trial: Trial, edit rng: Rng) -> Carton {
  number = Number.from_serial(rng.below(trial.serials_below))
  modules = printed(number, trial.print, edit rng)
  scene = Scene { ..trial.scene, samples_per_module: any_size(edit rng) }
  Carton { number, modules, scene, setting: setting_for(trial.hazard, number, edit rng) }
}

fn setting_for(hazard: Hazard?, number: Number, edit rng: Rng) -> Setting {
  given = hazard else return :bare
  match given {
    :specks(count) => :specks(count)
    :lettering(size) => {
      before = simulation.letter(size, Lettering {}, edit rng)
      :lettering(before, simulation.letter(size, Lettering {}, edit rng))
    }
    :hidden_end(fault) => :hidden_end(fault)
    :label_beside => :label_beside(close_to(number, edit rng))
    :turned(stretch) => {
      replacement = stretch.replacement.map(kind => replacement_for(number, kind, edit rng))
      is_backward = rng.chance(0.5)
      :turned(Slide { stretch, replacement, is_backward, start: -rng.below(slide_per_sweep) })
    }
  }
}

// Whether this is the number of one of its labels.
pub fn Carton.bears(self, number: Number) -> Bool {
  number == @number or match @setting {
    :label_beside(other) => number == other
    :turned(slide) => number == slide.replacement
    :bare | :specks(_) | :lettering(_, _) | :hidden_end(_) => false
  }
}

pub fn Carton.place_glares(edit self, trial: Trial, edit rng: Rng) {
  @scene.glares = glares_for(trial, edit rng)
}

// Scans are counted from 1, and each runs in either direction.
pub fn Carton.scan(self, trial: Trial, scan_count: Int, edit rng: Rng) -> List<u8> {
  var samples = match @setting {
    :bare => simulation.scan(@modules, @scene, edit rng)
    :specks(count) => {
      specked = with_specks(@modules, count, edit rng)
      simulation.scan(specked, @scene, edit rng)
    }
    :lettering(before, after) => scan_lettered(before, @modules, after, @scene, edit rng)
    :hidden_end(fault) => scan_hiding_an_end(@modules, fault, @scene, edit rng)
    :label_beside(other) => {
      own = simulation.scan(@modules, @scene, edit rng)
      scene = Scene { ..@scene, glares: glares_for(trial, edit rng) }
      own + simulation.scan(carton.modules_of(other), scene, edit rng)
    }
    :turned(slide) => scan_turned(@modules, slide, scan_count, @scene, edit rng)
  }

  samples.truncate(carton.max_samples)
  if rng.chance(0.5) { samples.reverse() }
  samples
}

// In samples to a module.
fn any_size(edit rng: Rng) -> F64 { 2.0 + 4.0 * rng.float() }

// The digits begin after the quiet zone and the start guard.
const first_digit_module = 23

fn printed(number: Number, print: Print, edit rng: Rng) -> List<Bool> {
  var modules = carton.modules_of(number)
  match print {
    :good => {}
    :one_wrong_digit => {
      at = rng.below(11)
      digit = (Int(number.digits[at]) + rng.between(1, 9)) % 10
      donor = carton.modules_of(Number.from_serial(digit * 11_111_111_111))
      start = first_digit_module + 10 * at
      modules[start..start + 10].copy_from(donor[start..start + 10])
    }
    :random_bars => {
      for edit is_dark in modules[first_digit_module..][..120] { is_dark = rng.chance(0.5) }
    }
    :part_lost => {
      start = first_digit_module + rng.below(110)
      modules.remove_range(start, start + rng.between(1, 14))
    }
    :part_doubled => {
      start = first_digit_module + rng.below(110)
      modules = copy modules[..start + rng.between(1, 14)] + copy modules[start..]
    }
    :scratched => {
      for _ in 0..2 {
        modules[first_digit_module + rng.below(119)..][..2].fill(false)
      }
    }
    :strip => {
      dash = copy modules[first_digit_module..][..10]
      phase = rng.below(10)
      bars = List.filled_by(rng.between(125, 175), at => dash[(phase + at) % 10])
      modules = List.filled(12, false) + bars + List.filled(12, false)
    }
    :bare_digits => {
      other = carton.modules_of(Number.from_serial(rng.below(100_000_000_000)))
      ends = modules[first_digit_module..][..20]
      bars = copy ends[..10] + copy other[first_digit_module..][..120] + copy ends[10..]
      modules = List.filled(12, false) + bars + List.filled(12, false)
    }
  }

  modules
}

fn glares_for(trial: Trial, edit rng: Rng) -> List<Glare> {
  (first, range) = if trial.glares_reach_ends {
    (0.0, 156.0)
  } else {
    (F64(first_digit_module), 110.0)
  }

  List.filled_by(trial.glare_count, _ => Glare {
    start: first + range * rng.float(),
    width: 5.0 + 10.0 * rng.float(),
  })
}

fn with_specks(label: [Bool], count: Size, edit rng: Rng) -> List<Bool> {
  var modules = copy label
  for _ in 0..count {
    width = rng.between(1, 4)
    modules[first_digit_module + rng.between(0, 120 - width)..][..width].fill(true)
  }

  modules
}

// A glare covers some or all of a guard, and may reach two digits. A sweep that leaves the label
// early misses its quiet zone, and up to 40 modules more.
fn scan_hiding_an_end(label: [Bool], fault: EndFault, scene: Scene, edit rng: Rng) -> List<u8> {
  var modules = copy label, glares = copy scene.glares
  if rng.chance(0.5) { modules.reverse() }
  match fault {
    :glare =>
      glares.push(Glare { start: 5.0 + 15.0 * rng.float(), width: 5.0 + 20.0 * rng.float() })
    :leaves_for_paper => modules[..rng.between(10, 50)].fill(false)
    :leaves_for_cardboard => modules.remove_range(0, rng.between(10, 50))
  }

  simulation.scan(modules, Scene { ..scene, glares }, edit rng)
}

fn scan_turned(
  own: [Bool],
  slide: Slide,
  scan_count: Int,
  scene: Scene,
  edit rng: Rng,
) -> List<u8> {
  is_second_half = 2 * scan_count > scans_per_carton
  var label = if is_second_half and slide.replacement is some(other) {
    carton.modules_of(other)
  } else {
    copy own
  }

  if slide.is_backward { label.reverse() }
  first = slide.start + slide_per_sweep * (scan_count - 1)
  (start, end) = (first.clamp(0, label.size), (first + slide.stretch.size).clamp(0, label.size))
  var modules = match slide.stretch.beyond {
    :cardboard => return simulation.scan(label[start..end], scene, edit rng)
    :paper => List.filled(label.size, false)
    :lettering => simulation.letter(label.size, Lettering {}, edit rng)
  }

  modules[start..end].copy_from(label[start..end])
  simulation.scan(modules, scene, edit rng)
}

// Each part is scanned by itself, so that the label has the same slant, shadow and glares as it
// would on plain paper.
fn scan_lettered(
  before: [Bool],
  label: [Bool],
  after: [Bool],
  scene: Scene,
  edit rng: Rng,
) -> List<u8> {
  bare = Scene { ..scene, before: 0, after: 0 }
  beside = Scene { ..bare, glares: [] }
  var samples = simulation.scan(before, beside, edit rng)
  samples.append(simulation.scan(label, bare, edit rng))
  samples.append(simulation.scan(after, beside, edit rng))
  samples
}

pub fn any_print(lettering: Lettering, scene: Scene, edit rng: Rng) -> (List<Bool>, Scene) {
  modules = simulation.letter(600, lettering, edit rng)
  (modules, Scene { ..scene, samples_per_module: any_size(edit rng) })
}

pub fn sweep_over(lettering: Lettering, scene: Scene, edit rng: Rng) -> List<u8> {
  (modules, sized) = any_print(lettering, scene, edit rng)
  simulation.scan(modules, sized, edit rng)
}

// Returns a number that has the same digits, up to the last three of its serial.
fn close_to(number: Number, edit rng: Rng) -> Number {
  Number.from_serial(number.serial() / 1000 * 1000 + rng.below(1000))
}

fn replacement_for(number: Number, kind: Replacement, edit rng: Rng) -> Number {
  var digits = Number.from_serial(rng.below(100_000_000_000)).digits
  if kind is not :unrelated { digits[3..9].copy_from(number.digits[3..9]) }
  if kind is :nearly_alike {
    at = rng.between(4, 7)
    digits[at] = u8((digits[at] + rng.between(1, 9)) % 10)
  }

  var serial = 0
  for digit in digits[..11] { serial = 10 * serial + digit }
  Number.from_serial(serial)
}
