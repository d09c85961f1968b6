// Runs simulated cartons past the built reader, and counts how many are read, unread and misread.
// It also counts the sweeps over other print that are taken for a label.
// It fails if too many are misread or mixed, or too few are read. One argument sets the cartons in
// each row, and a second keeps only the rows that have it in their names. A few rows only run if it
// names them. With --join before those, the readers of all rows join pieces.

import random { Rng }

import carton { Number, Reader }
import carton/simulation { Lettering, Scene }
import ./drawing {
  any_glare, any_print, close_to, printed, scan_hiding_an_end, scan_lettered, scan_stretch,
  second_number, sweep_over, with_specks,
}
import ./rows { PrintTrial, Trial, print_trials, scans_per_carton, slide_per_sweep, trials }

type Outcome = read(Int) | unread | mixed | misread(Number)

fn pass_carton(trial: Trial, edit rng: Rng) -> Outcome {
  number = Number.from_serial(rng.below(trial.serials_below))
  modules = printed(number, trial.print, edit rng)
  var scene = Scene { ..trial.scene, samples_per_module: 2.0 + 4.0 * rng.float() }
  before = simulation.letter(trial.lettering_size, Lettering {}, edit rng)
  after = simulation.letter(trial.lettering_size, Lettering {}, edit rng)
  var neighbor = if trial.has_neighbor { close_to(number, edit rng) } else { number }
  if trial.second_label is some(kind) { neighbor = second_number(number, kind, edit rng) }
  slides_backward = trial.stretch is not none and rng.chance(0.5)
  slide_start = if trial.stretch is none { 0 } else { -rng.below(slide_per_sweep) }
  var reader = Reader.new(trial.required_margin, trial.joins_pieces)
  var was_mixed = false
  for scan_count in 1..=scans_per_carton {
    if scan_count == 1 or trial.glares_move {
      scene.glares =
        List.filled_by(trial.glare_count, _ => any_glare(trial.glares_reach_ends, edit rng))
    }

    for _ in 0..trial.stray_sweeps {
      sweep = sweep_over(Lettering {}, trial.scene, edit rng)
      if reader.add_scan(sweep) is :read(reading) {
        // A sweep that passes for a label can tip the real scans before it over the margin.
        return if reading.number == number {
          :read(scan_count - 1)
        } else {
          :misread(reading.number)
        }
      }
    }

    var samples = if trial.end_fault is some(fault) {
      scan_hiding_an_end(modules, fault, scene, edit rng)
    } else if trial.stretch is some(stretch) {
      var label =
        carton.modules_of(if 2 * scan_count > scans_per_carton { neighbor } else { number })
      if slides_backward { label.reverse() }
      first = slide_start + slide_per_sweep * (scan_count - 1)
      scan_stretch(label, stretch, first, scene, edit rng)
    } else if trial.lettering_size == 0 {
      specked = with_specks(modules, trial.speck_count, edit rng)
      simulation.scan(specked, scene, edit rng)
    } else {
      scan_lettered(before, modules, after, scene, edit rng)
    }

    if trial.has_neighbor {
      glares = List.filled_by(trial.glare_count, _ => any_glare(trial.glares_reach_ends, edit rng))
      samples.append(
        simulation.scan(carton.modules_of(neighbor), Scene { ..scene, glares }, edit rng)
      )
    }

    samples.truncate(carton.max_samples)
    if rng.chance(0.5) { samples.reverse() }
    verdict = reader.add_scan(samples)
    if verdict is :unread(:mixed_labels) { was_mixed = true }
    if verdict is :read(reading) {
      return if [number, neighbor].has(reading.number) {
        :read(scan_count)
      } else {
        :misread(reading.number)
      }
    }
  }

  if was_mixed { :mixed } else { :unread }
}

// Prints the trial's row, and returns whether it was good enough.
fn run_trial(trial: Trial, carton_count: Int) -> Bool {
  var rng = random.new(1)
  var read = 0, misread = 0, known = 0, mixed = 0, scans = 0
  for _ in 0..carton_count {
    match pass_carton(trial, edit rng) {
      :read(scan_count) => (read, scans) = (read + 1, scans + scan_count)
      :misread(number) => {
        misread += 1
        if trial.known_misreads.has("{number}") { known += 1 }
      }
      :mixed => mixed += 1
      :unread => {}
    }
  }

  percent = (100.0 * F64(read) / F64(carton_count)).to_fixed(2)
  effort = if read == 0 { "" } else { ", in {(F64(scans) / F64(read)).to_fixed(1)} scans each" }
  mixups = if mixed == 0 { "" } else { ", {mixed} mixed" }
  Console.print("{trial.name.pad_end(22)} {misread} misread, {percent}% read{effort}{mixups}")
  10_000 * (misread - known) <= trial.most_misread_in_10_000 * carton_count
    and 10_000 * mixed <= trial.most_mixed_in_10_000 * carton_count
    and 100 * read >= trial.least_read_percent * carton_count
}

// Print that passed for a label once may well do so again, and its sweeps are then combined.
fn is_read_later(modules: [Bool], scene: Scene, seed: Int, edit reader: Reader) -> Bool {
  var rng = random.new(seed)
  for _ in 1..scans_per_carton {
    if reader.add_scan(simulation.scan(modules, scene, edit rng)) is :read(_) { return true }
  }

  false
}

// Prints the trial's row, and returns whether it was good enough.
fn run_print_trial(trial: PrintTrial, sweep_count: Int, joins_pieces: Bool) -> Bool {
  var rng = random.new(1)
  var mistaken = 0, misread = 0
  for _ in 0..sweep_count {
    (modules, scene) = any_print(trial.lettering, trial.scene, edit rng)
    var reader = Reader.new(joins_pieces: joins_pieces)
    verdict = reader.add_scan(simulation.scan(modules, scene, edit rng))
    if verdict is :unread(:no_label) { continue }
    mistaken += 1
    if verdict is :read(_) or is_read_later(modules, scene, mistaken, edit reader) { misread += 1 }
  }

  percent = (100.0 * F64(mistaken) / F64(sweep_count)).to_fixed(2)
  Console.print("{trial.name.pad_end(22)} {misread} misread, {percent}% taken for a label")
  misread == 0 and 100 * mistaken <= trial.most_mistaken_percent * sweep_count
}

fn main() -> u8 {
  args = Env.args()
  all_join = args.first() is some(first) and first == "--join"
  (carton_count, word) = match args[if all_join { 1 } else { 0 }..] {
    [] => (500, "")
    [arg] if arg.to_int() is some(count) and count > 0 => (count, "")
    [arg, name] if arg.to_int() is some(count) and count > 0 => (count, name.utf8_lossy())
    else => {
      Log.line("usage: survey [--join] [CARTONS [WORD]]")
      return 2
    }
  }

  failures = trials.count(
    trial => trial.is_chosen_by(word)
      and not run_trial(
        Trial { ..trial, joins_pieces: trial.joins_pieces or all_join },
        carton_count,
      )
  )
    + print_trials.count(
      trial => trial.name.contains(word) and not run_print_trial(trial, carton_count, all_join)
    )
  if failures == 0 { 0 } else { 1 }
}
