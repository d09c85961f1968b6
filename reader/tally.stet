// Counts a carton's scans toward a reader's limit.
//
// The blend and the pieces only know the repeats of what they keep. A scan that can't be combined
// counts too, so this has a memory of its own.

import ./blending { remembered_count }
import ./upright { Upright }

pub type Tally {
  // A new one takes the place of the oldest.
  fingerprints: [u64; remembered_count] = [0; remembered_count],
  pub readonly count: Int where it >= 0 = 0,
}

pub fn Tally.new() -> Tally {
  claim result.count == 0

  Tally {}
}

pub fn Tally.remembers(self, trace: Upright) -> Bool { @has(trace.fingerprint()) }

fn Tally.has(self, fingerprint: u64) -> Bool {
  @fingerprints[..min(@count, remembered_count)].has(fingerprint)
}

pub fn Tally.add(edit self, trace: Upright) {
  require @count < Int.max_value()

  claim @count == old @count + 1 and @remembers(trace)
  claim if old @count < remembered_count {
    every fingerprint: u64 {
      if (old self).has(fingerprint) { @has(fingerprint) }
    }
  }

  @fingerprints[@count % remembered_count] = trace.fingerprint()
  @count += 1
}
