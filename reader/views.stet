// Judges what a piece can vouch for in each of its digits. fits.stet says how the words relate.
//
// A glare, or the end of a sweep, can leave one digit looking just like another. A good fit says
// nothing about that, so this looks at the light in and beyond the digit.

import ../label { may_be_a_glared_one }
import ./fits { DigitCosts, cheapest_digit, clear_lead, lead_of, net_lead_of }
import ./glare { glare_in_piece }
import ./runs { Run, RunDigit }

// What one piece shows in one place.
pub data View {
  costs: DigitCosts,
  // It's neither glared nor perhaps cut short, so its costs can be relied on.
  is_intact: Bool,
  // It looks far more like one whole digit than any other, though a flaw may be the cause.
  is_clear: Bool = false,
  // No digit is printed there but the one that's seen, or else a 1 if `may_be_a_one`.
  is_sure: Bool = false,
  // It's a 0 or a 2 that a glare, or the end of the sweep, may have made from a 1.
  may_be_a_one: Bool = false,
}

// Whether this digit could be printed there.
pub fn View.allows(self, digit: Int) -> Bool {
  not @is_sure or digit == cheapest_digit(@costs) or (digit == 1 and @may_be_a_one)
}

// The view of the digit that's this many from the guard.
pub fn view_of(samples: [u8], run: Run, at: Size) -> View {
  require at < run.count

  digit = run.digits[at]
  is_last = at == run.count - 1
  glare = glare_in_piece(samples, run, at)
  unclear = View { costs: digit.costs, is_intact: not is_last and glare is not :obvious }
  if glare is :obvious or not has_clear_fit(digit, is_last) { return unclear }

  // Print can finish a digit that was cut short, and make it any other.
  if is_last and has_print_beyond(samples, run, digit) { return unclear }

  // Paper can only finish a 1, and make it a 0. That 0 isn't clear, since a whole 1 from the other
  // end is no reason to wait, but it can still be sure that no third digit is there.
  seen = cheapest_digit(digit.costs)
  may_be_cut = is_last and run.end is :start and seen == 0 and has_paper_beyond(samples, run, digit)
  View {
    ..unclear,
    is_clear: not may_be_cut,
    is_sure: run.is_guard_convincing and has_sure_fit(run, digit, is_last),
    may_be_a_one: may_be_cut or (may_be_a_glared_one(seen) and glare is :possible),
  }
}

// A part of one digit may be fairly like another, so the worse a run's last digit fits, the more it
// has to lead by.
fn has_clear_fit(digit: RunDigit, is_last: Bool) -> Bool {
  digit.fits_well
    and lead_of(digit.costs) >= clear_lead
    and (not is_last or net_lead_of(digit.costs) >= 0)
}

// The net lead that a sure digit needs. Heavy blur can finish a last digit with the cardboard
// beyond it, so that one needs more.
const sure_net_lead = -80
const sure_net_lead_of_blurred_last = 80

fn has_sure_fit(run: Run, digit: RunDigit, is_last: Bool) -> Bool {
  needed = if is_last and run.blur > 1 { sure_net_lead_of_blurred_last } else { sure_net_lead }
  net_lead_of(digit.costs) >= needed
}

// Whether there's ink on paper, after the room that a part of the next digit may take. Cardboard is
// too dark to pass for a digit's spaces.
pub fn has_print_beyond(samples: [u8], run: Run, digit: RunDigit) -> Bool {
  (darkest, brightest) = run.ruler.extremes(samples, digit.to + 11.0, digit.to + 31.0)
  digit.shades.lightness(darkest) < 0.5 and digit.shades.lightness(brightest) > 0.8
}

// Whether the bar that would begin the next digit is missing.
fn has_paper_beyond(samples: [u8], run: Run, digit: RunDigit) -> Bool {
  (darkest, _) = run.ruler.extremes(samples, digit.to - 0.5, digit.to + 1.5)
  digit.shades.lightness(darkest) > 0.7
}
