import random

import ../number { Digit, Number, Serial }
import ../simulation { Glare, Lettering, Scene }
import ../tests/scans { pi_number }
import ./labels { digits_from, modules_from }
import ./locating { each_lone_guard }

// The digits of each run in the trace. One guard is usually found at several sizes.
fn runs_in(samples: [u8]) -> List<(End, List<Digit>)> {
  var runs = List<(End, List<Digit>)>()
  each_lone_guard(samples, guard => {
    run = run_from(samples, guard) else return
    runs.push_unique((run.end, run.digits[..run.count].map(digit => cheapest_digit(digit.costs))))
  })

  runs
}

type Tenths = Int where 20 <= it <= 100

test "a clean run has just its whole digits, if there are four or more" (
  serial: Serial,
  end: End,
  count: Boundary,
  tenths: Tenths,
  is_reversed: Bool,
) {
  var rng = random.new(serial)
  number = Number.from_serial(serial)
  scene = Scene { samples_per_module: F64(tenths) / 10.0 }
  modules = modules_from(end, number)[..23 + 10 * count + rng.below(5)]
  var samples = simulation.scan(modules, scene, edit rng)
  samples.grow_by(rng.below(200), 120)
  if is_reversed { samples.reverse() }
  expect runs_in(samples) == if count < 4 { [] } else { [(end, digits_from(end, number, count))] }
}

test "a run is followed through blur, noise, drift and shadow" {
  var rng = random.new(each(0..5))
  end = each(End.all)
  scene = Scene { blur: 0.6, noise: 0.05, slant: 0.05, wrinkle: 0.05, shadow: 0.3, after: 150 }
  samples = simulation.scan(modules_from(end, pi_number)[..115], scene, edit rng)
  expect runs_in(samples) == [(end, digits_from(end, pi_number, 9))]
}

test "a glare ends a run, although clear digits follow it" {
  var rng = random.new(1)
  end = each(End.all)
  scene = Scene { glares: [Glare { start: 74.0, width: 8.0 }] }
  samples = simulation.scan(modules_from(end, pi_number)[..143], scene, edit rng)
  expect runs_in(samples) == [(end, digits_from(end, pi_number, 5))]
}

test "a guard has no run without its quiet zone, or its inner bar" {
  var rng = random.new(1)
  end = each(End.all)
  var samples = simulation.scan(modules_from(end, pi_number)[..110], Scene {}, edit rng)
  (start, stop, level) = each((0, 10, u8(120)), (0, 10, 30), (0, 7, 30), (18, 20, 210))
  samples[4 * start..=4 * stop].fill(level)
  expect runs_in(samples).is_empty()
}

test "lettering has no run" {
  var rng = random.new(each(0..5))
  lettering = each(Lettering {}, Lettering { strokes: (1, 3), gaps: (1, 4) })
  modules = simulation.letter(600, lettering, edit rng)
  expect runs_in(simulation.scan(modules, Scene { blur: 0.6, noise: 0.05 }, edit rng)).is_empty()
}
