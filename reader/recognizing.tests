import random

import ../number { Serial }
import ../simulation { Glare, Scene }
import ./decoding { decode_line }
import ./line { resample }
import ./locating { strongest_candidates }
import ./trellis { Cost }

fn stray_ink_of(modules: [Bool], scene: Scene, is_reversed: Bool = false) -> F32 {
  var rng = random.new(1)
  var samples = simulation.scan(modules, scene, edit rng)
  if is_reversed { samples.reverse() }
  span = strongest_candidates(samples)[0]?.span else panic("it has a label's marks")
  decoded = decode_line(resample(samples, span))
  stray_ink(samples, span, decoded.ranking, decoded.is_reversed)
}

fn some_label() -> List<Bool> { label.modules_of(Number.from_serial(31_415_926_535)) }

test "a clean label has next to no stray ink" (serial: Serial, is_reversed: Bool) {
  modules = label.modules_of(Number.from_serial(serial))
  expect stray_ink_of(modules, Scene {}, is_reversed).abs() < 0.05
}

test "blur, noise, drift, shadow and glare aren't stray ink" {
  scene = each(
    Scene { blur: 1.1 },
    Scene { blur: 0.6, noise: 0.25 },
    Scene { blur: 0.6, slant: 0.1, wrinkle: 0.05 },
    Scene { blur: 0.6, shadow: 0.4 },
    Scene { blur: 0.6, glares: [Glare { start: 40.0, width: 60.0 }] },
    Scene {
      blur: 0.6,
      glares: List.filled_by(4, at => Glare { start: F64(35 + 27 * at), width: 6.0 }),
    },
  )

  expect stray_ink_of(some_label(), scene, each(false, true)) < 0.08
}

test "a wide glare on white paper isn't stray ink" {
  var modules = some_label()
  modules[43..93].fill(false)
  expect stray_ink_of(modules, Scene {}) < 0.05
}

test "lettering between a label's guards is stray ink" {
  var rng = random.new(each(0..5))
  var modules = some_label()
  modules[23..143].copy_from(simulation.letter(120, simulation.Lettering {}, edit rng))
  expect stray_ink_of(modules, Scene { blur: 0.6 }) > 0.12
}

test "print in a quiet zone is stray ink" {
  var modules = some_label()
  modules[2..4].fill(true)
  modules[162..164].fill(true)
  expect stray_ink_of(modules, Scene {}) > stray_ink_of(some_label(), Scene {}) + 0.05
}

test "a flat span is nothing like a label" {
  samples = List.filled(664, each(u8(0), 210, 255))
  span = Span { start: 40, end: 624 }
  expect stray_ink(samples, span, decode_line(resample(samples, span)).ranking, false) == 1.0
}

test "a guard is in view unless it's hidden" {
  var rng = random.new(1)
  (hides_start, hides_stop) = (each(false, true), each(false, true))
  var modules = some_label()
  if hides_start { modules[10..23].fill(false) }
  if hides_stop { modules[143..156].fill(false) }
  samples = simulation.scan(modules, Scene { blur: 0.6, noise: each(0.0, 0.1) }, edit rng)
  ranking = decode_line(resample(samples, Span { start: 40, end: 624 })).ranking
  expect guards_in_view(ranking) == [hides_start, hides_stop].count(is_hidden => not is_hidden)
}

// A cost rises by 128 each time that what's unexplained doubles.
test "a guard is in view only if it leaves less than twice as much unexplained as the digits do" {
  digit_cost = each(u16(0), 170, 500)
  (start_excess, stop_excess) = (each(u16(0), 127, 128), each(u16(0), 127, 128))
  var step_costs: [Cost; 14] = [digit_cost; 14]
  (step_costs[0], step_costs[13]) = (digit_cost + start_excess, digit_cost + stop_excess)
  best = Number.from_serial(0)
  ranking = Ranking { best, offsets: [0; 13], step_costs, cost: 0, runner_up_cost: 0 }
  expect guards_in_view(ranking) == [start_excess, stop_excess].count(excess => excess < 128)
}
