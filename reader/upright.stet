// Turns a trace so that it's the same whichever way the scanner swept.
//
// The search tries both directions anyway, but its rounding and its ties depend on which comes
// first. Starting from one fixed order makes the two sweeps' results equal, and not just close.

import ./line { max_samples }
import ./repeats { Fingerprint, fingerprint_of }

// The samples after `size` are 0.
pub data Upright { samples: [u8; max_samples], size: Size } where size <= max_samples

// Returns whichever of the trace and its reverse would be sorted first.
pub fn upright(samples: [u8]) -> Upright {
  require samples.size <= max_samples

  claim result.size == samples.size
  claim every at in 0..max_samples {
    result.samples[at]
      == if at >= samples.size {
        0
      } else if sorts_last(samples) {
        samples[samples.size - 1 - at]
      } else {
        samples[at]
      }
  }

  var turned = [u8(0); max_samples]
  turned[..samples.size].copy_from(samples)
  if sorts_last(samples) { turned[..samples.size].reverse() }
  Upright { samples: turned, size: samples.size }
}

pub fn Upright.fingerprint(self) -> Fingerprint {
  fingerprint_of(@samples[..@size], sample => u64(sample))
}

fn sorts_last(samples: [u8]) -> Bool {
  at = mirrored_count(samples)
  at < samples.size and samples[at] > samples[samples.size - 1 - at]
}

// How many of the first samples equal their counterparts at the other end.
fn mirrored_count(samples: [u8]) -> Size {
  claim result <= samples.size
  claim every at in 0..result { samples[at] == samples[samples.size - 1 - at] }
  claim result == samples.size or samples[result] != samples[samples.size - 1 - result]

  var count: Size = 0
  while count < samples.size and samples[count] == samples[samples.size - 1 - count] { count += 1 }
  count
}

pub spec fn is_reverse(a: [u8], b: [u8]) -> Bool {
  a.size == b.size and every at in 0..a.size { a[at] == b[a.size - 1 - at] }
}

pub proof fn both_sweeps_turn_alike(a: [u8], b: [u8]) {
  require a.size <= max_samples, is_reverse(a, b)

  claim upright(a) == upright(b)
}
