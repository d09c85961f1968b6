// Rules that compare calls, or are about particular ones.

must not panic

import ./carton { Margin, Number, Reader, ScanLimit, max_samples, modules_of, read_scan }
import ./reader/pieces { find_piece }
import ./reader/repeats { remembered_count }
import ./reader/upright { both_sweeps_turn_alike, is_reverse, upright }

// Any scan, clean or not, gets the same verdict and margin in either direction.
pub fn direction_makes_no_difference(scan: [u8], reversed: [u8], required_margin: Margin) -> Bool {
  proved require scan.size <= max_samples and is_reverse(scan, reversed)

  claim succeeds and result

  proof both_sweeps_turn_alike(scan, reversed)
  read_scan(scan, required_margin) == read_scan(reversed, required_margin)
}

// The same goes for a scan that's combined with others, and for what the reader keeps of it.
pub fn direction_makes_no_difference_to_a_reader(
  reader: Reader,
  scan: [u8],
  reversed: [u8],
) -> ProofOnly<Bool> {
  proved require scan.size <= max_samples and is_reverse(scan, reversed)

  claim succeeds and result

  proof both_sweeps_turn_alike(scan, reversed)
  var one = reader, other = reader
  is_same_verdict = one.add_scan(scan) == other.add_scan(reversed)
  proof_only(is_same_verdict and identical(one, other))
}

// Whatever a reader has seen, a scan that's read alone or has no label gets the same answer from
// it. Only a piece has no label alone, and something else from a reader that joins pieces.
pub fn a_reader_only_differs_on_doubtful_scans(reader: Reader, scan: [u8]) -> Bool {
  proved require scan.size <= max_samples

  claim succeeds and result

  alone = read_scan(scan, reader.required_margin)
  var used = reader
  verdict = used.add_scan(scan)
  is_piece = reader.joins_pieces and find_piece(upright(scan), shows_label: false) is not none
  if alone is :unread(:too_close(_) | :end_missing) or (alone is :unread(:no_label) and is_piece) {
    verdict is not :unread(:no_label)
  } else {
    verdict == alone
  }
}

// A limit changes nothing until the reader gives up, and that only takes the place of an unread
// answer. It's never given for a scan with no label, or without a limit.
pub fn a_limit_only_replaces_a_reason(
  limited: Reader,
  unlimited: Reader,
  scan: [u8],
) -> ProofOnly<Bool> {
  proved require scan.size <= max_samples
  proved require unlimited.scan_limit is none and limited.keeps_the_same_as(unlimited)

  claim succeeds and result

  var one = limited, other = unlimited
  verdict = one.add_scan(scan)
  own = other.add_scan(scan)
  proof_only(
    if verdict is :unread(:gave_up) {
      own is :unread(:too_close(_) | :end_missing | :partial | :mixed_labels)
    } else {
      verdict == own and one.keeps_the_same_as(other)
    }
  )
}

// Any number of copies of one scan get just the verdict and margin that it has alone, unless the
// first is all that the limit allows.
pub fn copies_of_a_scan_add_nothing(
  scan: [u8],
  count: Size,
  required_margin: Margin,
  scan_limit: ScanLimit?,
) -> Bool {
  proved require scan.size <= max_samples and scan_limit != 1

  claim succeeds and result

  alone = read_scan(scan, required_margin)
  var reader = Reader.new(required_margin, false, scan_limit)
  for _ in 0..count {
    invariant identical(reader, Reader.new(required_margin, false, scan_limit))
      or (reader.scan_count() <= 1 and reader.has_nothing_to_learn_from(scan))

    if reader.add_scan(scan) != alone { return false }
  }

  true
}

// If up to 32 scans have left a carton unread, and the reader hasn't given up, repeating one of
// them leaves it unread, and changes nothing in the reader. So it isn't counted toward a limit.
pub fn a_repeat_changes_nothing(
  scans: [List<u8>],
  repeated: Size,
  required_margin: Margin,
  joins_pieces: Bool,
  scan_limit: ScanLimit?,
) -> ProofOnly<Bool> {
  proved require repeated < scans.size <= remembered_count
  proved require every scan in scans { scan.size <= max_samples }

  claim succeeds and result

  var reader = Reader.new(required_margin, joins_pieces, scan_limit)
  for at, scan in scans {
    invariant reader.scan_count() <= at
    invariant at <= repeated or reader.has_nothing_to_learn_from(scans[repeated])

    if reader.add_scan(scan) is :read(_) | :unread(:gave_up) { return proof_only(true) }
  }

  var again = copy reader
  verdict = again.add_scan(scans[repeated])
  proof_only(verdict is :unread(_) and identical(again, reader))
}

// The other claims would allow a reader that never finds a label's marks, so the build reads one.
pub proof fn a_clean_label_is_read() { claim is_sample_read }

const is_sample_read = is_read(Number.from_serial(12_345_678_900))

fn is_read(number: Number) -> Bool {
  samples =
    modules_of(number).flat_map(is_dark => List.filled(2, if is_dark { u8(0) } else { 255 }))
  verdict = read_scan(samples) catch _ { return false }
  verdict is :read(reading) and reading.number == number
}
