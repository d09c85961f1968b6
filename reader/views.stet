// Judges what a piece can vouch for in each of its digits.
//
// A glare, or the end of a sweep, can leave one digit looking just like another. A good fit says
// nothing about that, so this looks at the light in and beyond the digit.

import ../label { may_be_a_glared_one }
import ./following { DigitCosts, cheapest_digit, clear_lead, lead_of, least_cost }
import ./runs { Run, RunDigit }

// What one piece shows in one place.
pub data View {
  costs: DigitCosts,
  // It's neither glared nor perhaps cut short, so its costs can be relied on.
  is_intact: Bool,
  // It looks far more like one whole digit than any other, though a flaw may be the cause.
  is_clear: Bool = false,
  // Which digits could be printed there. That's all ten, unless it's sure.
  may_be: [Bool; 10] = [true; 10],
}

// Clear views that differ keep pieces from being joined, but it takes sure ones to call them mixed.
pub fn View.is_sure(self) -> Bool { @may_be.has(false) }

// A part of one digit may be fairly like another, so the worse a run's last digit fits, the more it
// has to lead by.
fn is_clear(digit: RunDigit, is_last: Bool) -> Bool {
  lead = lead_of(digit.costs)
  digit.fits_well and lead >= clear_lead and (not is_last or lead >= least_cost(digit.costs))
}

const sure_slack = 80

// Blur can give a wrong digit a clear lead, but it then fits badly. Heavy blur can also finish a
// last digit with the cardboard beyond it.
fn is_sure(run: Run, digit: RunDigit, is_last: Bool) -> Bool {
  needed = if is_last and run.blur > 1 { sure_slack } else { -sure_slack }
  run.is_guard_sure and lead_of(digit.costs) - least_cost(digit.costs) >= needed
}

// The view of the digit that's this many from the guard.
pub fn view_of(samples: [u8], run: Run, at: Size) -> View {
  require at < run.count

  digit = run.digits[at]
  is_last = at == run.count - 1
  is_glared = is_glared_at(samples, run, at)
  var view = View { costs: digit.costs, is_intact: not (is_last or is_glared) }
  if is_glared or not is_clear(digit, is_last) { return view }

  // Print can finish a digit that was cut short, and make it any other.
  if is_last and has_print_beyond(samples, run, digit) { return view }

  // Paper can only finish a 1, and make it a 0.
  seen = cheapest_digit(digit.costs)
  may_be_cut = is_last and run.end is :start and seen == 0 and has_paper_beyond(samples, run, digit)
  view.is_clear = not may_be_cut
  if not is_sure(run, digit, is_last) { return view }

  view.may_be = [false; 10]
  view.may_be[seen] = true
  may_be_glared = may_be_a_glared_one(seen) and could_hide_a_glare(samples, run, digit)
  if may_be_cut or may_be_glared { view.may_be[1] = true }
  view
}

// A glare can't be brighter than white, which stands out only from paper that's darker than this.
const white: F32 = 254.0
const brightest_paper: F32 = 245.0

// For a 0 or a 2. A small glare needn't stand out if blur mixes it with the ink beside it, or the
// paper is nearly white, or its edges are soft. Those edges fade the digit's last bar.
fn could_hide_a_glare(samples: [u8], run: Run, digit: RunDigit) -> Bool {
  (_, brightest) = extremes(samples, run, digit.from, digit.to)
  fading =
    darkest_between(samples, run, digit, 5.0, 9.5) - darkest_between(samples, run, digit, -0.5, 1.5)
  run.blur > 0 or brightest >= brightest_paper or fading >= 0.07 * digit.shades.contrast()
}

// These places are in modules from the digit's first bar, whichever way the run goes.
fn darkest_between(samples: [u8], run: Run, digit: RunDigit, from: F32, to: F32) -> F32 {
  start = if run.end is :start { digit.from + from } else { digit.to - to }
  extremes(samples, run, start, start + to - from).0
}

// A glare is brighter than the paper on either side of it.
fn is_glared_at(samples: [u8], run: Run, at: Size) -> Bool {
  require at < run.count

  digit = run.digits[at]
  var paper = if at == 0 {
    run.guard_shades.paper
  } else {
    paper_in(samples, run, run.digits[at - 1])
  }

  if at + 1 < run.count {
    paper = max(paper, paper_in(samples, run, run.digits[at + 1]))
  }

  (_, brightest) = extremes(samples, run, digit.from, digit.to)
  excess: F32 = if brightest > white and paper < brightest_paper { 0.07 } else { 0.13 }
  brightest > paper + excess * digit.shades.contrast()
}

// Blur keeps a digit's spaces from reaching the paper's level, so the fit has to give it. A sharp
// digit shows it, and may be sharper than any template.
fn paper_in(samples: [u8], run: Run, digit: RunDigit) -> F32 {
  if run.blur == 0 { extremes(samples, run, digit.from, digit.to).1 } else { digit.shades.paper }
}

// Whether there's ink on paper, after the room that a part of the next digit may take. Cardboard is
// too dark to pass for a digit's spaces.
pub fn has_print_beyond(samples: [u8], run: Run, digit: RunDigit) -> Bool {
  (darkest, brightest) = extremes(samples, run, digit.to + 11.0, digit.to + 31.0)
  digit.shades.lightness(darkest) < 0.5 and digit.shades.lightness(brightest) > 0.8
}

// Whether the bar that would begin the next digit is missing.
fn has_paper_beyond(samples: [u8], run: Run, digit: RunDigit) -> Bool {
  (darkest, _) = extremes(samples, run, digit.to - 0.5, digit.to + 1.5)
  digit.shades.lightness(darkest) > 0.7
}

// The levels of the darkest and the brightest module between two places. If that's all beyond the
// trace, nothing is dark and nothing is bright.
fn extremes(samples: [u8], run: Run, from: F32, to: F32) -> (F32, F32) {
  var darkest: F32 = 255.0, brightest: F32 = 0.0
  for step in 0..=steps_per_look {
    start = from + (to - from - 1.0) * F32(step) / F32(steps_per_look)
    level = run.ruler.mean(samples, start, start + 1.0) else continue
    (darkest, brightest) = (min(darkest, level), max(brightest, level))
  }

  (darkest, brightest)
}

const steps_per_look = 20
