// Rules that compare calls, or are about particular ones.

import ./carton { Margin, Number, Reader, max_samples, modules_of, read_scan }
import ./reader/upright { both_sweeps_turn_alike, is_reverse }

// Any scan, clean or not, gets the same verdict and margin in either direction.
pub fn direction_makes_no_difference(scan: [u8], reversed: [u8], required_margin: Margin) -> Bool {
  proved require scan.size <= max_samples and is_reverse(scan, reversed)

  claim succeeds and result

  proof both_sweeps_turn_alike(scan, reversed)
  read_scan(scan, required_margin) == read_scan(reversed, required_margin)
}

// The same goes for a scan that's combined with others, and for what the reader keeps of it.
pub fn direction_makes_no_difference_to_a_reader(
  reader: Reader,
  scan: [u8],
  reversed: [u8],
) -> ProofOnly<Bool> {
  proved require scan.size <= max_samples and is_reverse(scan, reversed)

  claim succeeds and result

  proof both_sweeps_turn_alike(scan, reversed)
  var one = reader, other = reader
  is_same_verdict = one.add_scan(scan) == other.add_scan(reversed)
  proof_only(is_same_verdict and identical(one, other))
}

// The other claims would allow a reader that never finds a label's marks, so the build reads one.
pub proof fn a_clean_label_is_read() { claim is_sample_read }

const is_sample_read = is_read(Number.from_serial(12_345_678_900))

fn is_read(number: Number) -> Bool {
  samples =
    modules_of(number).flat_map(is_dark => List.filled(2, if is_dark { u8(0) } else { 255 }))
  verdict = read_scan(samples) catch _ { return false }
  verdict is :read(reading) and reading.number == number
}
