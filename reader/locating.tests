import random

import ../label
import ../number { Number, Serial }
import ../simulation { Glare, Lettering, Scene }
import ./labels { modules_from }

fn scan_of(serial: Serial, scene: Scene) -> List<u8> {
  var rng = random.new(serial)
  simulation.scan(label.modules_of(Number.from_serial(serial)), scene, edit rng)
}

// Whether the candidate's ends are within a module and a half of the label's.
fn is_label(candidate: Candidate?, scene: Scene) -> Bool {
  found = candidate?.span else return false
  start = F64(found.start - scene.before) / scene.samples_per_module
  end = F64(found.end - scene.before) / scene.samples_per_module
  start.is_near(10.0, 1.5) and end.is_near(156.0, 1.5)
}

// The longest trace has room for 49.3 samples in each module.
type Tenths = Int where 20 <= it <= 493

test "a clean label is the first choice, at any size" (serial: Serial, tenths: Tenths) {
  scene = Scene { samples_per_module: F64(tenths) / 10.0 }
  expect is_label(strongest_candidates(scan_of(serial, scene))[0], scene)
}

test "a blurred label is found among other print, with a glare across it" {
  for serial in 0..10 {
    glares = [Glare { start: 25.0 + 10.0 * F64(serial), width: 15.0 }]
    scene = Scene {
      blur: 0.8,
      noise: 0.05,
      glares,
      before: 300 * serial,
      after: 4000 - 400 * serial,
    }

    candidates = strongest_candidates(scan_of(serial * 7_654_321_987, scene))
    expect is_label(candidates[0], scene)
    expect not is_label(candidates[1], scene)
  }
}

test "a flat or short trace has no spans" {
  samples = List.filled(each(0, 1, 100, 246, 247, 1000, max_samples), each(u8(0), 255))
  expect strongest_candidates(samples).all(candidate => candidate is none)
  expect guarded_candidates(samples).is_empty()
}

test "every span leaves room for its line" (seed: u32, size: u16, run: u8) {
  var rng = random.new(seed)
  levels = rng.bytes(max_samples)
  samples = List.filled_by(size % (max_samples + 1), at => levels[at / (Int(run) + 1)])
  for candidate in strongest_candidates(samples) {
    if candidate is some(found) { expect has_room(found.span, samples.size) }
  }

  expect guarded_candidates(samples).all(found => has_room(found.span, samples.size))
}

fn guarded_candidates(samples: [u8]) -> List<Candidate> {
  var candidates = List<Candidate>()
  each_guarded_candidate(samples, candidate => candidates.push(candidate))
  candidates
}

test "a clean label is found by its guards, at any size" (serial: Serial, tenths: Tenths) {
  scene = Scene { samples_per_module: F64(tenths) / 10.0 }
  var samples = scan_of(serial, scene)
  if each(false, true) { samples.reverse() }
  expect guarded_candidates(samples).any(candidate => is_label(candidate, scene))
}

test "a blurred label is found by its guards, beside print with stronger marks" {
  var rng = random.new(each(0..10))
  bold = simulation.letter(500, Lettering { strokes: (5, 12), gaps: (5, 15) }, edit rng)
  print = simulation.scan(bold, Scene {}, edit rng)
  label = scan_of(rng.below(100_000_000_000), Scene { blur: 0.9, noise: 0.05, wrinkle: 0.05 })
  samples = print + label.map(sample => 100 + sample / 3)
  scene = Scene { before: print.size }
  expect not strongest_candidates(samples).any(candidate => is_label(candidate, scene))
  expect guarded_candidates(samples).any(candidate => is_label(candidate, scene))
}

test "marks without the rest of a guard aren't candidates" {
  samples = "..........#####".repeat(30).bytes
    .flat_map(module => List.filled(4, if module == '#' { u8(30) } else { 210 }))
  expect strongest_candidates(samples)[0] is not none
  expect guarded_candidates(samples).is_empty()
}

// The longest trace has room for 130 samples in each module of a guard and four digits.
type PieceTenths = Int where 20 <= it <= 1290

test "a guard is found without the other, at any size" (
  serial: Serial,
  tenths: PieceTenths,
  end: End,
  is_reversed: Bool,
) {
  var rng = random.new(serial)
  modules = modules_from(end, Number.from_serial(serial))
  size = F64(tenths) / 10.0
  var samples = simulation.scan(modules[..63], Scene { samples_per_module: size }, edit rng)
  if is_reversed { samples.reverse() }
  (middle, module) = if is_reversed { (50.5, -1.0) } else { (12.5, 1.0) }

  var is_found = false
  each_lone_guard(samples, guard => {
    if guard.end == end
        and (F64(guard.middle) / size).is_near(middle, 1.0)
        and (F64(guard.module) / size).is_near(module, 0.15) {
      is_found = true
    }
  })

  expect is_found
}
