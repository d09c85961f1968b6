// Tells from the light on a digit whether it has a glare.
//
// A good fit says nothing about that, since a glare can turn a 1 into a perfect 0 or 2. Whole scans
// and pieces ask the same two questions: is a module much brighter than the paper, and if not,
// could a glare be hiding? They have their own limits, because they know different things.
//
// - A whole scan has one level for each module, and no measure of its blur. Its paper is worked out
//   from the digits beside this one. So it has to allow for a glare that's been blurred to less
//   than white.
// - A piece is measured at every half module or so, and knows its blur. It only clears a digit
//   that's sharp, where a glare would be fully white, so it can do that on brighter paper.

import ../label { may_be_a_glared_one }
import ../number { Digit }
import ./fits { cheapest_digit }
import ./recognizing { DigitLevels, Shades }
import ./runs { Run, RunDigit }

// Only a 0 or a 2 is ever cleared as `impossible`, since no other digit can be a glare's work.
pub type Glare = obvious | possible | impossible

// A glare can't be brighter than this, so the brighter the paper is, the less one stands out.
const white: F32 = 255.0

// No digit is cleared on paper that's brighter than these.
const whole_scan_paper_limit: F32 = 238.0
const piece_paper_limit: F32 = 245.0

// A glare with soft edges needn't be bright, but it fades the digit's last bar, which it has cut
// short. That bar is faded if it's this much paler than the first, as a share of the contrast.
const fading_limit: F32 = 0.07

// These are lightnesses, with 0 for ink and 1 for paper. A module above the first is a glare, and
// one above the second may be. A bar above the third is blurred, which would hide any fading.
const glared_lightness: F32 = 1.125
const suspect_lightness: F32 = 1.03
const blurred_bar_lightness: F32 = 0.2

// `seen` is the digit that fits these levels best.
pub fn glare_in_whole_scan(levels: DigitLevels, seen: Digit, shades: Shades) -> Glare {
  brightest = brightest_in(levels)
  lightness = shades.lightness(brightest)
  if lightness > glared_lightness and brightest > (shades.paper + white) / 2.0 { return :obvious }
  if not may_be_a_glared_one(seen) { return :possible }
  if lightness > suspect_lightness or shades.paper > whole_scan_paper_limit { return :possible }

  first_bar = shades.lightness(levels[0])
  last_bar = shades.lightness(levels[if seen == 0 { 6 } else { 8 }])
  is_unfaded = last_bar < min(blurred_bar_lightness, first_bar + fading_limit)
  if is_unfaded { :impossible } else { :possible }
}

fn brightest_in(levels: DigitLevels) -> F32 {
  var brightest: F32 = 0.0
  for level in levels { brightest = max(brightest, level) }
  brightest
}

// A module of a piece is a glare if it's above the paper by the first of these shares of the
// contrast. One that's within a level of white couldn't be any brighter, so it only needs the
// second, unless the paper is nearly white too.
const glared_excess: F32 = 0.13
const white_glared_excess: F32 = 0.07

// For the digit that's this many from the run's guard.
pub fn glare_in_piece(samples: [u8], run: Run, at: Size) -> Glare {
  require at < run.count

  digit = run.digits[at]
  paper = paper_beside(samples, run, at)
  (_, brightest) = run.ruler.extremes(samples, digit.from, digit.to)
  is_white = brightest > white - 1.0 and paper < piece_paper_limit
  excess = if is_white { white_glared_excess } else { glared_excess }
  if brightest > paper + excess * digit.shades.contrast() { return :obvious }
  if not may_be_a_glared_one(cheapest_digit(digit.costs)) { return :possible }
  if run.blur > 0 or brightest >= piece_paper_limit { return :possible }

  first_bar = darkest_between(samples, run, digit, -0.5, 1.5)
  last_bar = darkest_between(samples, run, digit, 5.0, 9.5)
  is_faded = last_bar - first_bar >= fading_limit * digit.shades.contrast()
  if is_faded { :possible } else { :impossible }
}

// The brighter of the papers on the digit's two sides.
fn paper_beside(samples: [u8], run: Run, at: Size) -> F32 {
  require at < run.count

  before = if at == 0 { run.guard_shades.paper } else { paper_in(samples, run, run.digits[at - 1]) }
  if at + 1 < run.count { max(before, paper_in(samples, run, run.digits[at + 1])) } else { before }
}

// Blur keeps a digit's spaces from reaching the paper's level, so the fit has to give it. A sharp
// digit shows it, and may be sharper than any template.
fn paper_in(samples: [u8], run: Run, digit: RunDigit) -> F32 {
  if run.blur == 0 {
    run.ruler.extremes(samples, digit.from, digit.to).1
  } else {
    digit.shades.paper
  }
}

// These places are in modules from the digit's first bar, whichever way the run goes.
fn darkest_between(samples: [u8], run: Run, digit: RunDigit, from: F32, to: F32) -> F32 {
  start = if run.end is :start { digit.from + from } else { digit.to - to }
  run.ruler.extremes(samples, start, start + to - from).0
}
