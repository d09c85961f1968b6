import random

import ../label
import ../number { Number, Serial }
import ../simulation { Glare, Scene }

fn scan_of(serial: Serial, scene: Scene) -> List<u8> {
  var rng = random.new(serial)
  simulation.scan(label.modules_of(Number.from_serial(serial)), scene, edit rng)
}

// Whether the candidate's ends are within a module and a half of the label's.
fn is_label(candidate: Candidate?, scene: Scene) -> Bool {
  found = candidate?.span else return false
  start = F64(found.start - scene.before) / scene.samples_per_module
  end = F64(found.end - scene.before) / scene.samples_per_module
  start.is_near(10.0, 1.5) and end.is_near(156.0, 1.5)
}

// The longest trace has room for 49.3 samples in each module.
type Tenths = Int where 20 <= it <= 493

test "a clean label is the first choice, at any size" (serial: Serial, tenths: Tenths) {
  scene = Scene { samples_per_module: F64(tenths) / 10.0 }
  expect is_label(strongest_candidates(scan_of(serial, scene))[0], scene)
}

test "a blurred label is found among other print, with a glare across it" {
  for serial in 0..10 {
    glares = [Glare { start: 25.0 + 10.0 * F64(serial), width: 15.0 }]
    scene = Scene {
      blur: 0.8,
      noise: 0.05,
      glares,
      before: 300 * serial,
      after: 4000 - 400 * serial,
    }

    candidates = strongest_candidates(scan_of(serial * 7_654_321_987, scene))
    expect is_label(candidates[0], scene)
    expect not is_label(candidates[1], scene)
  }
}

test "a flat or short trace has no spans" {
  samples = List.filled(each(0, 1, 100, 246, 247, 1000, max_samples), each(u8(0), 255))
  expect strongest_candidates(samples).all(candidate => candidate is none)
}

test "every span leaves room for its line" (seed: u32, size: u16, run: u8) {
  var rng = random.new(seed)
  levels = rng.bytes(max_samples)
  samples = List.filled_by(size % (max_samples + 1), at => levels[at / (Int(run) + 1)])
  for candidate in strongest_candidates(samples) {
    if candidate is some(found) { expect has_room(found.span, samples.size) }
  }
}
