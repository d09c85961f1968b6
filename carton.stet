// Reads a carton's barcode from a blurry line of brightness samples.

pub module

import ./label
import ./number { checksum_of }
import ./reader/decoding { decode_trace }
import ./reader/locating
import ./reader/trellis { Ranking }

pub type Digit = number.Digit
pub type Number = number.Number
pub type Serial = number.Serial

// Returns a number's label as 166 equally wide modules, quiet zones included. A dark one is true.
pub fn modules_of(number: Number) -> List<Bool> { label.modules_of(number) }

// The longest trace that fits the workspace.
pub const max_samples = locating.max_samples

pub data TraceTooLong { size: Size }

TraceTooLong is Shown {
  fn text(self) -> Text {
    "a trace can have {max_samples} samples, but this one has {@size}"
  }
}

// One digit that's plainly not the runner-up's is worth about 400, and any two valid numbers differ
// in at least two. A requirement can't be 0, since that would accept either side of a tie.
pub type Margin = Int where it >= 1

pub const default_margin: Margin = 400

pub data Reading { number: Number, margin: Margin }

// `too_close` has the margin that fell short. The number is left out, so that nobody acts on it.
pub type Reason = no_label | too_close(Int)

pub type Verdict = read(Reading) | unread(Reason)

// Reads one scan, in either direction. A sample is 0 for black, and 255 for white.
pub fn read_scan(samples: [u8], required_margin: Margin = default_margin) -> Verdict
    fails TraceTooLong {
  claim fails == (samples.size > max_samples)
  claim if succeeds { is_trustworthy(result, required_margin) }
  claim never allocates
  claim terminates

  if samples.size > max_samples { fail TraceTooLong { size: samples.size } }
  decoded = decode_trace(samples) else return :unread(:no_label)
  judge(decoded.ranking, required_margin)
}

spec fn is_trustworthy(verdict: Verdict, required_margin: Margin) -> Bool {
  :read(reading) = verdict else return true
  checksum_of(reading.number.digits) == 0 and reading.margin >= required_margin
}

fn judge(ranking: Ranking, required_margin: Margin) -> Verdict {
  claim match result {
    :read(reading) =>
      reading.number == ranking.best and ranking.cost + reading.margin == ranking.runner_up_cost
    :unread(_) => ranking.cost + required_margin > ranking.runner_up_cost
  }

  margin = ranking.runner_up_cost - ranking.cost
  if margin < required_margin { return :unread(:too_close(margin)) }
  :read(Reading { number: ranking.best, margin })
}
