// Runs simulated cartons past the built reader, and counts how many are read, unread and misread.
// It also counts the sweeps over other print that are taken for a label.
// It fails if too many are misread or mixed, or too few are read. One argument sets the cartons in
// each row, and a second keeps only the rows that have it in their names. A few rows only run if it
// names them. With --join before those, the readers of all rows join pieces.

import random { Rng }

import carton { Number, Reader }
import carton/simulation { Lettering, Scene }
import ./drawing { Carton, any_print, sweep_over }
import ./rows { PrintTrial, Trial, print_trials, scans_per_carton, trials }

type Outcome = read(Int) | unread | mixed | misread(Number)

fn outcome_of(passing: Carton, given: Number, scan_count: Int) -> Outcome {
  if passing.bears(given) { :read(scan_count) } else { :misread(given) }
}

fn pass_carton(trial: Trial, edit rng: Rng) -> Outcome {
  var passing = Carton.new(trial, edit rng)
  var reader = Reader.new(trial.required_margin, trial.joins_pieces)
  var was_mixed = false
  for scan_count in 1..=scans_per_carton {
    if scan_count == 1 or trial.glares_move { passing.place_glares(trial, edit rng) }
    for _ in 0..trial.stray_sweeps {
      // A sweep that passes for a label can tip the real scans before it over the margin.
      if reader.add_scan(sweep_over(Lettering {}, trial.scene, edit rng)) is :read(reading) {
        return outcome_of(passing, reading.number, scan_count - 1)
      }
    }

    verdict = reader.add_scan(passing.scan(trial, scan_count, edit rng))
    if verdict is :read(reading) { return outcome_of(passing, reading.number, scan_count) }
    if verdict is :unread(:mixed_labels) { was_mixed = true }
  }

  if was_mixed { :mixed } else { :unread }
}

// Prints the trial's row, and returns whether it was good enough.
fn run_trial(trial: Trial, carton_count: Int) -> Bool {
  var rng = random.new(1)
  var read = 0, misread = 0, known = 0, mixed = 0, scans = 0
  for _ in 0..carton_count {
    match pass_carton(trial, edit rng) {
      :read(scan_count) => (read, scans) = (read + 1, scans + scan_count)
      :misread(number) => {
        misread += 1
        if trial.known_misreads.has("{number}") { known += 1 }
      }
      :mixed => mixed += 1
      :unread => {}
    }
  }

  percent = (100.0 * F64(read) / F64(carton_count)).to_fixed(2)
  effort = if read == 0 { "" } else { ", in {(F64(scans) / F64(read)).to_fixed(1)} scans each" }
  mixups = if mixed == 0 { "" } else { ", {mixed} mixed" }
  Console.print("{trial.name.pad_end(22)} {misread} misread, {percent}% read{effort}{mixups}")
  10_000 * (misread - known) <= trial.most_misread_in_10_000 * carton_count
    and 10_000 * mixed <= trial.most_mixed_in_10_000 * carton_count
    and 100 * read >= trial.least_read_percent * carton_count
}

// Print that passed for a label once may well do so again, and its sweeps are then combined.
fn is_read_later(modules: [Bool], scene: Scene, seed: Int, edit reader: Reader) -> Bool {
  var rng = random.new(seed)
  for _ in 1..scans_per_carton {
    if reader.add_scan(simulation.scan(modules, scene, edit rng)) is :read(_) { return true }
  }

  false
}

// Prints the trial's row, and returns whether it was good enough.
fn run_print_trial(trial: PrintTrial, sweep_count: Int, joins_pieces: Bool) -> Bool {
  var rng = random.new(1)
  var mistaken = 0, misread = 0
  for _ in 0..sweep_count {
    (modules, scene) = any_print(trial.lettering, trial.scene, edit rng)
    var reader = Reader.new(joins_pieces: joins_pieces)
    verdict = reader.add_scan(simulation.scan(modules, scene, edit rng))
    if verdict is :unread(:no_label) { continue }
    mistaken += 1
    if verdict is :read(_) or is_read_later(modules, scene, mistaken, edit reader) { misread += 1 }
  }

  percent = (100.0 * F64(mistaken) / F64(sweep_count)).to_fixed(2)
  Console.print("{trial.name.pad_end(22)} {misread} misread, {percent}% taken for a label")
  misread == 0 and 100 * mistaken <= trial.most_mistaken_percent * sweep_count
}

fn main() -> u8 {
  args = Env.args()
  all_join = args.first() is some(first) and first == "--join"
  (carton_count, word) = match args[if all_join { 1 } else { 0 }..] {
    [] => (500, "")
    [arg] if arg.to_int() is some(count) and count > 0 => (count, "")
    [arg, name] if arg.to_int() is some(count) and count > 0 => (count, name.utf8_lossy())
    else => {
      Log.line("usage: survey [--join] [CARTONS [WORD]]")
      return 2
    }
  }

  failures = trials.count(
    trial => trial.is_chosen_by(word)
      and not run_trial(
        Trial { ..trial, joins_pieces: trial.joins_pieces or all_join },
        carton_count,
      )
  )
    + print_trials.count(
      trial => trial.name.contains(word) and not run_print_trial(trial, carton_count, all_join)
    )
  if failures == 0 { 0 } else { 1 }
}
