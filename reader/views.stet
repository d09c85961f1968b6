// Judges what a piece can vouch for in each of its digits.
//
// A glare, or the end of a sweep, can leave one digit looking just like another. A good fit says
// nothing about that, so this looks at the light in and beyond the digit.

import ../label { may_be_a_glared_one }
import ./following { DigitCosts, cheapest_digit, clear_lead, lead_of, least_cost }
import ./glare { glare_in_piece }
import ./runs { Run, RunDigit }

// What one piece shows in one place.
pub data View {
  costs: DigitCosts,
  // It's neither glared nor perhaps cut short, so its costs can be relied on.
  is_intact: Bool,
  // It looks far more like one whole digit than any other, though a flaw may be the cause.
  is_clear: Bool = false,
  // Which digits could be printed there. That's all ten, unless it's sure.
  may_be: [Bool; 10] = [true; 10],
}

// Clear views that differ keep pieces from being joined, but it takes sure ones to call them mixed.
pub fn View.is_sure(self) -> Bool { @may_be.has(false) }

// A part of one digit may be fairly like another, so the worse a run's last digit fits, the more it
// has to lead by.
fn is_clear(digit: RunDigit, is_last: Bool) -> Bool {
  lead = lead_of(digit.costs)
  digit.fits_well and lead >= clear_lead and (not is_last or lead >= least_cost(digit.costs))
}

const sure_slack = 80

// Blur can give a wrong digit a clear lead, but it then fits badly. Heavy blur can also finish a
// last digit with the cardboard beyond it.
fn is_sure(run: Run, digit: RunDigit, is_last: Bool) -> Bool {
  needed = if is_last and run.blur > 1 { sure_slack } else { -sure_slack }
  run.is_guard_sure and lead_of(digit.costs) - least_cost(digit.costs) >= needed
}

// The view of the digit that's this many from the guard.
pub fn view_of(samples: [u8], run: Run, at: Size) -> View {
  require at < run.count

  digit = run.digits[at]
  is_last = at == run.count - 1
  glare = glare_in_piece(samples, run, at)
  is_glared = glare is :obvious
  var view = View { costs: digit.costs, is_intact: not (is_last or is_glared) }
  if is_glared or not is_clear(digit, is_last) { return view }

  // Print can finish a digit that was cut short, and make it any other.
  if is_last and has_print_beyond(samples, run, digit) { return view }

  // Paper can only finish a 1, and make it a 0.
  seen = cheapest_digit(digit.costs)
  may_be_cut = is_last and run.end is :start and seen == 0 and has_paper_beyond(samples, run, digit)
  view.is_clear = not may_be_cut
  if not is_sure(run, digit, is_last) { return view }

  view.may_be = [false; 10]
  view.may_be[seen] = true
  may_be_glared = may_be_a_glared_one(seen) and glare is :possible
  if may_be_cut or may_be_glared { view.may_be[1] = true }
  view
}

// Whether there's ink on paper, after the room that a part of the next digit may take. Cardboard is
// too dark to pass for a digit's spaces.
pub fn has_print_beyond(samples: [u8], run: Run, digit: RunDigit) -> Bool {
  (darkest, brightest) = run.ruler.extremes(samples, digit.to + 11.0, digit.to + 31.0)
  digit.shades.lightness(darkest) < 0.5 and digit.shades.lightness(brightest) > 0.8
}

// Whether the bar that would begin the next digit is missing.
fn has_paper_beyond(samples: [u8], run: Run, digit: RunDigit) -> Bool {
  (darkest, _) = run.ruler.extremes(samples, digit.to - 0.5, digit.to + 1.5)
  digit.shades.lightness(darkest) > 0.7
}
