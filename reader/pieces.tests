import random

import ../label { End }
import ../number { Number, Serial }
import ../simulation { Glare, Scene }
import ./decoding { decode_trace }
import ./upright { upright }

fn modules_from(end: End, serial: Serial) -> List<Bool> {
  modules = label.modules_of(Number.from_serial(serial))
  if end is :start { modules } else { modules.reversed() }
}

fn scan_of(modules: [Bool], scene: Scene = Scene {}) -> List<u8> {
  var rng = random.new(1)
  simulation.scan(modules, scene, edit rng)
}

fn run_in(samples: [u8]) -> Run? {
  trace = upright(samples)
  piece_run(trace, decode_trace(trace))
}

const pi_serial = 31_415_926_535

type Count = Int where 4 <= it <= 12

test "a clean guard with four or more digits is a piece, whatever its size" (
  serial: Serial,
  end: End,
  count: Count,
  share: u8,
) {
  modules = modules_from(end, serial)[..23 + 10 * count]
  largest = F64(max_samples - 1) / F64(modules.size)
  scene = Scene { samples_per_module: 2.0 * (largest / 2.0).pow(F64(share) / 255.0) }
  expect run_in(scan_of(modules, scene)) is some(run) and run.end == end and run.count == count
}

test "a scan that shows both guards isn't a piece, however few digits the far one has" {
  var modules = modules_from(each(End.all), pi_serial)
  hidden_end = each(83, 113, 133, 143)
  modules[73..hidden_end].fill(false)
  expect run_in(scan_of(modules, Scene { blur: each(0.1, 0.6) })) is none
}

test "nor is one in which a crease or a wrinkle has moved the far guard" {
  modules = modules_from(each(End.all), pi_serial)
  (before, after) = each((73, 133), (93, 103), (133, 143), (140, 128), (103, 90))
  expect run_in(scan_of(copy modules[..before] + copy modules[after..])) is none
}

test "a scan that shows two labels isn't a piece" {
  piece = scan_of(modules_from(each(End.all), pi_serial)[..110])
  other = modules_from(each(End.all), 27_182_818_284)

  // The last of these has no run of its own, from either end.
  glares = [Glare { start: 34.0, width: 8.0 }, Glare { start: 124.0, width: 8.0 }]
  beside = each(scan_of(other[..80]), scan_of(other), scan_of(other, Scene { glares }))
  expect run_in(piece) is not none
  expect run_in(concat([piece, List.filled(200, u8(120)), beside])) is none
}
