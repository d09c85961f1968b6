// Finds the piece of a label that a trace shows, if it shows just one.

import ../label { End, digit_modules, guard_modules }
import ../number { digit_count }
import ./decoding { has_label_beside }
import ./fits { net_lead_of }
import ./line { max_samples }
import ./locating { each_lone_guard }
import ./recognizing { hidden_guard_excess }
import ./repeats { Fingerprint }
import ./runs { Run, RunDigit, least_digits, rough_run_from, run_from }
import ./upright { Upright }
import ./views { View, has_print_beyond, view_of }

// What a scan shows in each place of a label, counted from the start guard.
pub type Views = [View?; digit_count]

// `end` is that of its guard. The fingerprint tells an exact repeat.
pub data Piece {
  end: End,
  // Its guard can't be the other one with a glare on it.
  is_end_certain: Bool = false,
  views: Views,
  runs_into_print: Bool,
  fingerprint: Fingerprint,
}

// Returns none unless the trace has one guard with four or more digits, and neither that guard's
// partner nor another label. There's no need to look for one unless `shows_label`, which says that
// the search for whole labels found something in the trace.
pub fn find_piece(trace: Upright, shows_label: Bool) -> Piece? {
  samples = trace.samples[..trace.size]
  run = try lone_run(samples)
  if shows_label and is_beside_a_label(run, trace) { return none }

  var views: Views = [none; digit_count]
  for at in 0..run.count {
    place = if run.end is :start { at } else { digit_count - 1 - at }
    views[place] = view_of(samples, run, at)
  }

  runs_into_print = has_print_beyond(samples, run, run.digits[run.count - 1])
  is_end_certain = run.is_end_certain(samples)
  Piece { end: run.end, is_end_certain, views, runs_into_print, fingerprint: trace.fingerprint() }
}

// What was found may be the run's own label, or even a few of its digits taken for a smaller one.
fn is_beside_a_label(run: Run, trace: Upright) -> Bool {
  a = run.ruler.sample_at(-F32(guard_modules)).to_int_clamped(0, trace.size)
  b = run.ruler.sample_at(F32(run.count * digit_modules)).to_int_clamped(0, trace.size)
  has_label_beside(trace, min(a, b), max(a, b))
}

fn lone_run(samples: [u8]) -> Run? {
  require samples.size <= max_samples

  claim if result is some(run) { run.count >= least_digits }

  var best: Run? = none, has_rival = false
  each_lone_guard(samples, guard => {
    invariant if best is some(run) { run.count >= least_digits }

    if has_rival { return }
    run = run_from(samples, guard) else return
    if best is some(other) {
      has_rival = not have_same_guard(run, other)
      if misfit(other) <= misfit(run) { return }
    }

    best = run
  })

  run = try best
  if has_rival or shows_far_guard(samples, run) { none } else { run }
}

// A guard is usually found at several sizes.
fn have_same_guard(a: Run, b: Run) -> Bool {
  a.ruler.module * b.ruler.module > 0.0 and a.ruler.modules_to(b.ruler.origin).abs() < 5.0
}

fn misfit(run: Run) -> Int { run.guard_cost + 4 * run.usual_cost() }

// Whether the label's other guard is there, with too few whole digits for a run of its own.
fn shows_far_guard(samples: [u8], run: Run) -> Bool {
  require samples.size <= max_samples, run.count > 0

  var is_shown = false
  each_lone_guard(samples, guard => {
    if guard.end == run.end or not (0.75 < -guard.module / run.ruler.module < 1.33) { return }
    far = rough_run_from(samples, guard, run.blur) else return
    if is_far_guard_of(far, run) { is_shown = true }
  })

  is_shown
}

// How far the far guard may be from its place, in modules. A crease or a wrinkle moves it further
// than drift does.
const drift_slack: F32 = 6.0
const crease_slack: F32 = 25.0

// A guard's size is only roughly known, so it may seem to begin this far inside the last digit.
const overlap_slack: F32 = 3.0

// A shadow can leave the far guard with as little as this share of the near one's contrast.
const least_far_contrast: F32 = 0.55

// A run of this many digits goes so nearly all the way that a guard is to be expected after it.
const nearly_all_digits = digit_count - 2

// A guard fits very well if it costs less than this above the run's digits.
const very_good_guard_excess = 32

// Some digit fits almost any bars, but only a real one leads by more than it costs.
fn is_real(digit: RunDigit) -> Bool { net_lead_of(digit.costs) > 0 }

fn is_far_guard_of(far: Run, run: Run) -> Bool {
  require run.count > 0

  place = run.ruler.modules_to(far.ruler.origin)
  error = place - F32(digit_count * digit_modules)
  excess = far.guard_cost - run.usual_cost()
  looks_like_a_guard = excess < hidden_guard_excess
    and far.guard_shades.contrast() > least_far_contrast * run.guard_shades.contrast()

  // A real digit's bars aren't a guard's too, though an 8 and one more bar have a guard's shape.
  last = run.digits[run.count - 1]
  earliest_place = if is_real(last) { last.to - overlap_slack } else { last.from }
  is_within_reach = earliest_place < place and error < crease_slack

  // Lettering often has the shape of a guard. So it also takes a real digit beside that, or a run
  // that goes nearly all the way, or a very good fit in just the right place.
  is_confirmed = (far.count > 0 and is_real(far.digits[0]))
    or run.count >= nearly_all_digits
    or (error.abs() < drift_slack and excess < very_good_guard_excess)
  looks_like_a_guard and is_within_reach and is_confirmed
}
