// Tells an exact repeat of a scan by its fingerprint.
//
// The blend, the pieces and the count toward a limit each have their own history, since each takes
// scans that the others leave out.

// A repeat is known if it's of one of this many latest scans.
pub const remembered_count = 32

// A sum of F32 weights stops growing about here, so no more scans than this are kept.
pub const max_kept_count = 1 << 24

pub type Fingerprint = u64

// How many scans there have been, and which were the latest.
pub type History {
  // A new one takes the place of the oldest.
  fingerprints: [Fingerprint; remembered_count] = [0; remembered_count],
  pub readonly count: Int where it >= 0 = 0,
}

pub fn History.new() -> History {
  claim result.count == 0

  History {}
}

pub fn History.has(self, fingerprint: Fingerprint) -> Bool {
  @fingerprints[..min(@count, remembered_count)].has(fingerprint)
}

// Whether a scan is to be kept, which takes both that it's new and that there's room for it.
pub fn History.admits(self, fingerprint: Fingerprint) -> Bool {
  not @has(fingerprint) and @count < max_kept_count
}

pub fn History.add(edit self, fingerprint: Fingerprint) {
  require @count < Int.max_value()

  claim @has_added(fingerprint, old self)

  @fingerprints[@count % remembered_count] = fingerprint
  @count += 1
}

// Whether it has counted this scan and remembers it, and has forgotten none of the first 32.
pub spec fn History.has_added(self, fingerprint: Fingerprint, before: History) -> Bool {
  @count == before.count + 1
    and @has(fingerprint)
    and if before.count < remembered_count {
      every earlier: Fingerprint {
        if before.has(earlier) { @has(earlier) }
      }
    }
}

// This is the FNV-1a hash, taken an item at a time.
pub inline fn fingerprint_of<T>(items: [T], bits_of: pure fn(T) -> u64) -> Fingerprint {
  var hash: u64 = 0xcbf2_9ce4_8422_2325
  for item in items { hash = (hash ^ bits_of(item)) *% 0x100_0000_01b3 }
  hash
}
