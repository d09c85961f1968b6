// Runs simulated cartons past the built reader, and counts how many are read, unread and misread.
// It also counts the sweeps over other print that are taken for a label.
// It fails if too many are misread or mixed, or too few are read. One argument sets the cartons in
// each row, and a second keeps only the rows that have it in their names. A few rows only run if it
// names them. With --join before those, the readers of all rows join pieces.

import random { Rng }

import carton { Margin, Number, Reader }
import carton/simulation { Glare, Lettering, Scene }

const scans_per_carton = 10

const wrapped = Scene {
  blur: 0.6,
  noise: 0.05,
  slant: 0.05,
  wrinkle: 0.05,
  shadow: 0.3,
  before: 150,
  after: 150,
}

// A wrinkle can hide a part of the label in a crease, or show it twice. A strip repeats one digit's
// bars, and has no guards. Bare digits are another valid number's, with a digit for each guard.
// Each of two scratches turns 2 modules among the digits to paper.
type Print =
  | good
  | one_wrong_digit
  | random_bars
  | part_lost
  | part_doubled
  | strip
  | bare_digits
  | scratched

// What hides one end of the label, or the other, in every scan.
type EndFault = glare | leaves_for_paper | leaves_for_cardboard

// On a turned carton, each sweep shows only `size` modules of the label, and the next is further
// along. The rest of the label's length is something else.
data Stretch { size: Size, beyond: Beyond }

type Beyond = cardboard | paper | lettering

const slide_per_sweep = 8

// Another label, which the second half of a slide runs over. Pieces of 115 modules share some or
// all of places 3 to 8, and `alike` has the first label's digits there. So has `nearly_alike`,
// except for one of those in places 4 to 7, which they always share.
type SecondLabel = unrelated | alike | nearly_alike

data Trial {
  name: Text,
  scene: Scene = wrapped,
  print: Print = :good,
  serials_below: Int = 100_000_000_000,
  // Each covers from a half to one and a half digits.
  glare_count: Size = 0,
  glares_move: Bool = true,
  glares_reach_ends: Bool = false,
  // Each darkens 1 to 4 modules among the digits, in a new place in every scan.
  speck_count: Size = 0,
  end_fault: EndFault? = none,
  stretch: Stretch? = none,
  second_label: SecondLabel? = none,
  joins_pieces: Bool = false,
  // How many modules of lettering are on each side of the label.
  lettering_size: Size = 0,
  // Whether a label with a close number, and glares of its own, is beside it. Either may be read.
  has_neighbor: Bool = false,
  // How many sweeps over lettering alone come before each scan.
  stray_sweeps: Size = 0,
  required_margin: Margin = carton.default_margin,
  least_read_percent: Int = 0,
  most_misread_in_10_000: Int = 0,
  // These wrong numbers are accepted as limits. They're counted in the row, but don't fail it.
  known_misreads: List<Text> = [],
  // These are the cartons that end as "mixed labels".
  most_mixed_in_10_000: Int = 10_000,
  // It takes thousands of cartons to judge this row, so it's left to slow/misreads.sh.
  is_long: Bool = false,
}

fn Trial.is_chosen_by(self, word: Str) -> Bool {
  if word.is_empty() { not @is_long } else { @name.contains(word) }
}

fn at_650(trial: Trial) -> Trial {
  Trial { ..trial, name: "650, {trial.name}", required_margin: 650, is_long: true }
}

// A speck can make a 0 look like a 1, and a low serial begins with a row of 0s.
fn with_low_serials(trial: Trial) -> Trial {
  Trial { ..trial, name: "{trial.name}, low", serials_below: 1_000_000 }
}

const one_speck = Trial { name: "1 moving speck", speck_count: 1, least_read_percent: 99 }

// Two specks can still spell another valid number, in a scan that's read alone, or on two digits
// that no scan shows clean.
const three_specks = Trial {
  name: "3 moving specks",
  speck_count: 3,
  least_read_percent: 94,
  most_misread_in_10_000: 5,
}

fn turned(size: Size, beyond: Beyond, least_read_percent: Int) -> Trial {
  Trial {
    name: "turned, {size}, {beyond.name}",
    stretch: Stretch { size, beyond },
    joins_pieces: true,
    least_read_percent,
    is_long: size != 115,
  }
}

// Blur shouldn't make one label's pieces pass for two labels'.
fn blurred_pieces(beyond: Beyond) -> Trial {
  Trial {
    ..turned(115, beyond, 90),
    name: "blurred pieces, {beyond.name}",
    scene: Scene { ..wrapped, blur: 0.9 },
    most_mixed_in_10_000: 20,
  }
}

fn swapped(second_label: SecondLabel, beyond: Beyond, most_misread_in_10_000: Int) -> Trial {
  Trial {
    ..turned(115, beyond, 0),
    name: "swapped, {second_label.name}, {beyond.name}",
    second_label,
    most_misread_in_10_000,
    is_long: true,
  }
}

const trials: List<Trial> = [
  Trial { name: "clean", scene: Scene {}, least_read_percent: 100 },
  Trial { name: "wrapped", least_read_percent: 100 },
  Trial {
    name: "8,192 samples",
    scene: Scene { ..wrapped, before: 5000, after: 3000 },
    least_read_percent: 99,
  },
  Trial { name: "blur of 1 module", scene: Scene { ..wrapped, blur: 1.0 }, least_read_percent: 95 },
  Trial { name: "noise of 15%", scene: Scene { ..wrapped, noise: 0.15 }, least_read_percent: 99 },
  Trial { name: "noise of 25%", scene: Scene { ..wrapped, noise: 0.25 }, least_read_percent: 85 },
  Trial {
    name: "width drifts by 20%",
    scene: Scene { ..wrapped, slant: 0.1, wrinkle: 0.1 },
    least_read_percent: 99,
  },
  Trial { name: "1 moving glare", glare_count: 1, least_read_percent: 99 },
  // In each of these, the same two digits are glared in every scan.
  Trial {
    name: "3 moving glares",
    glare_count: 3,
    least_read_percent: 95,
    known_misreads: ["166171348859", "252164110682"],
  },
  Trial {
    name: "3 glares anywhere",
    glare_count: 3,
    glares_reach_ends: true,
    least_read_percent: 65,
    most_misread_in_10_000: 1,
  },
  one_speck,
  with_low_serials(one_speck),
  three_specks,
  Trial { ..with_low_serials(three_specks), least_read_percent: 84, most_misread_in_10_000: 20 },
  Trial { name: "1 glare, stray sweeps", glare_count: 1, stray_sweeps: 3, least_read_percent: 99 },
  Trial { name: "lettered, clean", scene: Scene {}, lettering_size: 400, least_read_percent: 100 },
  Trial { name: "lettered, wrapped", lettering_size: 400, least_read_percent: 99 },
  Trial {
    name: "lettered, blur of 1",
    scene: Scene { ..wrapped, blur: 1.0 },
    lettering_size: 400,
    least_read_percent: 95,
  },
  Trial {
    name: "lettered, noise of 25%",
    scene: Scene { ..wrapped, noise: 0.25 },
    lettering_size: 400,
    least_read_percent: 85,
  },
  Trial { name: "lettered, 3 glares", glare_count: 3, lettering_size: 400, least_read_percent: 90 },
  Trial {
    name: "end under a glare",
    end_fault: :glare,
    least_read_percent: 80,
    most_misread_in_10_000: 1,
  },
  Trial {
    name: "end missed, paper",
    end_fault: :leaves_for_paper,
    least_read_percent: 50,
    most_misread_in_10_000: 1,
  },
  Trial {
    name: "end missed, cardboard",
    end_fault: :leaves_for_cardboard,
    least_read_percent: 60,
    most_misread_in_10_000: 1,
  },
  Trial { name: "two labels, 3 glares", glare_count: 3, has_neighbor: true, is_long: true },
  Trial { name: "1 fixed glare", glare_count: 1, glares_move: false },
  Trial { name: "a misprinted digit", print: :one_wrong_digit },
  // One check digit can't both restore a hidden digit and catch a wrong one.
  Trial {
    name: "a misprint and a glare",
    print: :one_wrong_digit,
    glare_count: 1,
    most_misread_in_10_000: 200,
  },
  Trial { name: "random bars", print: :random_bars },
  Trial { name: "a strip of dashes", print: :strip },
  Trial { name: "digits without guards", print: :bare_digits },
  // What's left of two digits can look like a misprint and a glare.
  Trial {
    name: "wrinkle hides a part",
    print: :part_lost,
    most_misread_in_10_000: 6,
    is_long: true,
  },
  Trial {
    name: "wrinkle doubles a part",
    print: :part_doubled,
    most_misread_in_10_000: 4,
    is_long: true,
  },
  Trial {
    name: "sharp wrinkle, doubled",
    scene: Scene {},
    print: :part_doubled,
    known_misreads: ["651409342902"],
    is_long: true,
  },
  Trial { name: "two scratches", print: :scratched, most_misread_in_10_000: 15, is_long: true },
  turned(115, :cardboard, 90),
  turned(115, :paper, 90),
  // Lettering can pass for the last digits and the far guard. The one known slide is of
  // 336502373813. Whether a run meets it depends on how many scans the cartons before it take.
  Trial { ..turned(115, :lettering, 80), known_misreads: ["336502373662"] },
  turned(100, :cardboard, 98),
  turned(100, :paper, 98),
  turned(100, :lettering, 90),
  turned(96, :cardboard, 96),
  turned(92, :cardboard, 50),
  turned(88, :cardboard, 0),
  blurred_pieces(:cardboard),
  blurred_pieces(:paper),
  swapped(:unrelated, :cardboard, 1),
  swapped(:alike, :cardboard, 900),
  swapped(:nearly_alike, :cardboard, 3),
  swapped(:nearly_alike, :lettering, 25),
  // What a higher margin does for two flaws at once, and what it costs the other cartons.
  at_650(Trial {
    name: "misprint, glare",
    print: :one_wrong_digit,
    glare_count: 1,
    most_misread_in_10_000: 2,
  }),
  at_650(Trial { name: "two scratches", print: :scratched, most_misread_in_10_000: 4 }),
  at_650(Trial { name: "clean", scene: Scene {}, least_read_percent: 99 }),
  at_650(Trial { name: "wrapped", least_read_percent: 99 }),
  at_650(Trial {
    name: "blur of 1",
    scene: Scene { ..wrapped, blur: 1.0 },
    least_read_percent: 95,
  }),
  at_650(Trial {
    name: "noise of 25%",
    scene: Scene { ..wrapped, noise: 0.25 },
    least_read_percent: 78,
  }),
  at_650(Trial { name: "1 moving glare", glare_count: 1, least_read_percent: 99 }),
  at_650(Trial { name: "3 moving glares", glare_count: 3, least_read_percent: 80 }),
]

// The digits begin after the quiet zone and the start guard.
const first_digit_module = 23

fn printed(number: Number, print: Print, edit rng: Rng) -> List<Bool> {
  var modules = carton.modules_of(number)
  match print {
    :good => {}
    :one_wrong_digit => {
      at = rng.below(11)
      digit = (Int(number.digits[at]) + rng.between(1, 9)) % 10
      donor = carton.modules_of(Number.from_serial(digit * 11_111_111_111))
      start = first_digit_module + 10 * at
      modules[start..start + 10].copy_from(donor[start..start + 10])
    }
    :random_bars => {
      for edit is_dark in modules[first_digit_module..][..120] { is_dark = rng.chance(0.5) }
    }
    :part_lost => {
      start = first_digit_module + rng.below(110)
      modules.remove_range(start, start + rng.between(1, 14))
    }
    :part_doubled => {
      start = first_digit_module + rng.below(110)
      modules = copy modules[..start + rng.between(1, 14)] + copy modules[start..]
    }
    :scratched => {
      for _ in 0..2 {
        modules[first_digit_module + rng.below(119)..][..2].fill(false)
      }
    }
    :strip => {
      dash = copy modules[first_digit_module..][..10]
      phase = rng.below(10)
      bars = List.filled_by(rng.between(125, 175), at => dash[(phase + at) % 10])
      modules = List.filled(12, false) + bars + List.filled(12, false)
    }
    :bare_digits => {
      other = carton.modules_of(Number.from_serial(rng.below(100_000_000_000)))
      ends = modules[first_digit_module..][..20]
      bars = copy ends[..10] + copy other[first_digit_module..][..120] + copy ends[10..]
      modules = List.filled(12, false) + bars + List.filled(12, false)
    }
  }

  modules
}

fn any_glare(can_reach_ends: Bool, edit rng: Rng) -> Glare {
  (first, range) = if can_reach_ends { (0.0, 156.0) } else { (F64(first_digit_module), 110.0) }
  Glare { start: first + range * rng.float(), width: 5.0 + 10.0 * rng.float() }
}

fn with_specks(label: [Bool], count: Size, edit rng: Rng) -> List<Bool> {
  var modules = copy label
  for _ in 0..count {
    width = rng.between(1, 4)
    modules[first_digit_module + rng.between(0, 120 - width)..][..width].fill(true)
  }

  modules
}

// A glare covers some or all of a guard, and may reach two digits. A sweep that leaves the label
// early misses its quiet zone, and up to 40 modules more.
fn scan_hiding_an_end(label: [Bool], fault: EndFault, scene: Scene, edit rng: Rng) -> List<u8> {
  var modules = copy label, glares = copy scene.glares
  if rng.chance(0.5) { modules.reverse() }
  match fault {
    :glare =>
      glares.push(Glare { start: 5.0 + 15.0 * rng.float(), width: 5.0 + 20.0 * rng.float() })
    :leaves_for_paper => modules[..rng.between(10, 50)].fill(false)
    :leaves_for_cardboard => modules.remove_range(0, rng.between(10, 50))
  }

  simulation.scan(modules, Scene { ..scene, glares }, edit rng)
}

// The stretch begins at module `first`, which may be before the label.
fn scan_stretch(
  label: [Bool],
  stretch: Stretch,
  first: Int,
  scene: Scene,
  edit rng: Rng,
) -> List<u8> {
  (start, end) = (first.clamp(0, label.size), (first + stretch.size).clamp(0, label.size))
  var modules = match stretch.beyond {
    :cardboard => return simulation.scan(label[start..end], scene, edit rng)
    :paper => List.filled(label.size, false)
    :lettering => simulation.letter(label.size, Lettering {}, edit rng)
  }

  modules[start..end].copy_from(label[start..end])
  simulation.scan(modules, scene, edit rng)
}

// Each part is scanned by itself, so that the label has the same slant, shadow and glares as it
// would on plain paper.
fn scan_lettered(
  before: [Bool],
  label: [Bool],
  after: [Bool],
  scene: Scene,
  edit rng: Rng,
) -> List<u8> {
  bare = Scene { ..scene, before: 0, after: 0 }
  beside = Scene { ..bare, glares: [] }
  var samples = simulation.scan(before, beside, edit rng)
  samples.append(simulation.scan(label, bare, edit rng))
  samples.append(simulation.scan(after, beside, edit rng))
  samples
}

fn any_print(lettering: Lettering, scene: Scene, edit rng: Rng) -> (List<Bool>, Scene) {
  modules = simulation.letter(600, lettering, edit rng)
  (modules, Scene { ..scene, samples_per_module: 2.0 + 4.0 * rng.float() })
}

fn sweep_over(lettering: Lettering, scene: Scene, edit rng: Rng) -> List<u8> {
  (modules, sized) = any_print(lettering, scene, edit rng)
  simulation.scan(modules, sized, edit rng)
}

// Returns a number that has the same digits, up to the last three of its serial.
fn close_to(number: Number, edit rng: Rng) -> Number {
  Number.from_serial(number.serial() / 1000 * 1000 + rng.below(1000))
}

fn second_number(number: Number, kind: SecondLabel, edit rng: Rng) -> Number {
  var digits = Number.from_serial(rng.below(100_000_000_000)).digits
  if kind is not :unrelated { digits[3..9].copy_from(number.digits[3..9]) }
  if kind is :nearly_alike {
    at = rng.between(4, 7)
    digits[at] = u8((digits[at] + rng.between(1, 9)) % 10)
  }

  var serial = 0
  for digit in digits[..11] { serial = 10 * serial + digit }
  Number.from_serial(serial)
}

type Outcome = read(Int) | unread | mixed | misread(Number)

fn pass_carton(trial: Trial, edit rng: Rng) -> Outcome {
  number = Number.from_serial(rng.below(trial.serials_below))
  modules = printed(number, trial.print, edit rng)
  var scene = Scene { ..trial.scene, samples_per_module: 2.0 + 4.0 * rng.float() }
  before = simulation.letter(trial.lettering_size, Lettering {}, edit rng)
  after = simulation.letter(trial.lettering_size, Lettering {}, edit rng)
  var neighbor = if trial.has_neighbor { close_to(number, edit rng) } else { number }
  if trial.second_label is some(kind) { neighbor = second_number(number, kind, edit rng) }
  slides_backward = trial.stretch is not none and rng.chance(0.5)
  slide_start = if trial.stretch is none { 0 } else { -rng.below(slide_per_sweep) }
  var reader = Reader.new(trial.required_margin, trial.joins_pieces)
  var was_mixed = false
  for scan_count in 1..=scans_per_carton {
    if scan_count == 1 or trial.glares_move {
      scene.glares =
        List.filled_by(trial.glare_count, _ => any_glare(trial.glares_reach_ends, edit rng))
    }

    for _ in 0..trial.stray_sweeps {
      sweep = sweep_over(Lettering {}, trial.scene, edit rng)
      if reader.add_scan(sweep) is :read(reading) {
        // A sweep that passes for a label can tip the real scans before it over the margin.
        return if reading.number == number {
          :read(scan_count - 1)
        } else {
          :misread(reading.number)
        }
      }
    }

    var samples = if trial.end_fault is some(fault) {
      scan_hiding_an_end(modules, fault, scene, edit rng)
    } else if trial.stretch is some(stretch) {
      var label =
        carton.modules_of(if 2 * scan_count > scans_per_carton { neighbor } else { number })
      if slides_backward { label.reverse() }
      first = slide_start + slide_per_sweep * (scan_count - 1)
      scan_stretch(label, stretch, first, scene, edit rng)
    } else if trial.lettering_size == 0 {
      specked = with_specks(modules, trial.speck_count, edit rng)
      simulation.scan(specked, scene, edit rng)
    } else {
      scan_lettered(before, modules, after, scene, edit rng)
    }

    if trial.has_neighbor {
      glares = List.filled_by(trial.glare_count, _ => any_glare(trial.glares_reach_ends, edit rng))
      samples.append(
        simulation.scan(carton.modules_of(neighbor), Scene { ..scene, glares }, edit rng)
      )
    }

    samples.truncate(carton.max_samples)
    if rng.chance(0.5) { samples.reverse() }
    verdict = reader.add_scan(samples)
    if verdict is :unread(:mixed_labels) { was_mixed = true }
    if verdict is :read(reading) {
      return if [number, neighbor].has(reading.number) {
        :read(scan_count)
      } else {
        :misread(reading.number)
      }
    }
  }

  if was_mixed { :mixed } else { :unread }
}

// Prints the trial's row, and returns whether it was good enough.
fn run_trial(trial: Trial, carton_count: Int) -> Bool {
  var rng = random.new(1)
  var read = 0, misread = 0, known = 0, mixed = 0, scans = 0
  for _ in 0..carton_count {
    match pass_carton(trial, edit rng) {
      :read(scan_count) => (read, scans) = (read + 1, scans + scan_count)
      :misread(number) => {
        misread += 1
        if trial.known_misreads.has("{number}") { known += 1 }
      }
      :mixed => mixed += 1
      :unread => {}
    }
  }

  percent = (100.0 * F64(read) / F64(carton_count)).to_fixed(2)
  effort = if read == 0 { "" } else { ", in {(F64(scans) / F64(read)).to_fixed(1)} scans each" }
  mixups = if mixed == 0 { "" } else { ", {mixed} mixed" }
  Console.print("{trial.name.pad_end(22)} {misread} misread, {percent}% read{effort}{mixups}")
  10_000 * (misread - known) <= trial.most_misread_in_10_000 * carton_count
    and 10_000 * mixed <= trial.most_mixed_in_10_000 * carton_count
    and 100 * read >= trial.least_read_percent * carton_count
}

// Sweeps that show no label at all.
data PrintTrial {
  name: Text,
  lettering: Lettering = Lettering {},
  scene: Scene = wrapped,
  most_mistaken_percent: Int = 1,
}

const fine = Lettering { strokes: (1, 3), gaps: (1, 4) }

const print_trials: List<PrintTrial> = [
  PrintTrial { name: "sharp lettering", scene: Scene {} },
  PrintTrial { name: "wrapped lettering" },
  PrintTrial { name: "bold lettering", lettering: Lettering { strokes: (6, 20), gaps: (6, 20) } },
  PrintTrial { name: "fine lettering", lettering: fine },
  PrintTrial {
    name: "fine, noise of 15%",
    lettering: fine,
    scene: Scene { ..wrapped, noise: 0.15 },
    most_mistaken_percent: 8,
  },
]

// Print that passed for a label once may well do so again, and its sweeps are then combined.
fn is_read_later(modules: [Bool], scene: Scene, seed: Int, edit reader: Reader) -> Bool {
  var rng = random.new(seed)
  for _ in 1..scans_per_carton {
    if reader.add_scan(simulation.scan(modules, scene, edit rng)) is :read(_) { return true }
  }

  false
}

// Prints the trial's row, and returns whether it was good enough.
fn run_print_trial(trial: PrintTrial, sweep_count: Int, joins_pieces: Bool) -> Bool {
  var rng = random.new(1)
  var mistaken = 0, misread = 0
  for _ in 0..sweep_count {
    (modules, scene) = any_print(trial.lettering, trial.scene, edit rng)
    var reader = Reader.new(joins_pieces: joins_pieces)
    verdict = reader.add_scan(simulation.scan(modules, scene, edit rng))
    if verdict is :unread(:no_label) { continue }
    mistaken += 1
    if verdict is :read(_) or is_read_later(modules, scene, mistaken, edit reader) { misread += 1 }
  }

  percent = (100.0 * F64(mistaken) / F64(sweep_count)).to_fixed(2)
  Console.print("{trial.name.pad_end(22)} {misread} misread, {percent}% taken for a label")
  misread == 0 and 100 * mistaken <= trial.most_mistaken_percent * sweep_count
}

fn main() -> u8 {
  args = Env.args()
  all_join = args.first() is some(first) and first == "--join"
  (carton_count, word) = match args[if all_join { 1 } else { 0 }..] {
    [] => (500, "")
    [arg] if arg.to_int() is some(count) and count > 0 => (count, "")
    [arg, name] if arg.to_int() is some(count) and count > 0 => (count, name.utf8_lossy())
    else => {
      Log.line("usage: survey [--join] [CARTONS [WORD]]")
      return 2
    }
  }

  failures = trials.count(
    trial => trial.is_chosen_by(word)
      and not run_trial(
        Trial { ..trial, joins_pieces: trial.joins_pieces or all_join },
        carton_count,
      )
  )
    + print_trials.count(
      trial => trial.name.contains(word) and not run_print_trial(trial, carton_count, all_join)
    )
  if failures == 0 { 0 } else { 1 }
}
