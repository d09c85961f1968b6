// A reader with a scan limit gives up on a carton that's still unread, and starts over.

import carton { Reader, Reading, TraceTooLong, Verdict, modules_of }
import ./scans {
  drawn, drawn_whole, glared_start, glared_stop, is_read_as, number_of, pi_number, scan, with_digit,
  with_glare,
}

// It spells 374159265352, which isn't valid.
fn misprinted() -> List<u8> { drawn_whole(with_digit(1, 7)) }

fn misprinted_scans() -> List<List<u8>> {
  [misprinted(), with_glare(53, 57, misprinted()), with_glare(93, 97, misprinted())]
}

fn beside_another_label(first_glared: Int, last_glared: Int) -> List<u8> {
  other = drawn_whole(modules_of(number_of("271828181846")))
  with_glare(first_glared, last_glared) + with_glare(first_glared, last_glared, other)
}

fn other_labels_piece() -> List<u8> { drawn(56, 165, modules_of(number_of("272050261742"))) }

fn read_from(scan_count: Int) -> Verdict {
  :read(Reading { number: pi_number, margin: 761, scan_count })
}

fn expect_read_from_both_ends(edit reader: Reader) {
  expect scan(edit reader, glared_start()) == :unread(:end_missing)
  expect scan(edit reader, glared_stop()) == read_from(2)
}

test "once the reader gives up on a misprinted label, the next carton is read" {
  var reader = Reader.new(scan_limit: 3)
  scans = misprinted_scans()
  for samples in scans[..2] { expect scan(edit reader, samples) is :unread(:too_close(_)) }
  expect scan(edit reader, scans[2]) == :unread(:gave_up)
  expect_read_from_both_ends(edit reader)
}

test "with no limit, a misprinted label's scans swamp the next carton's" {
  var reader = Reader.new()
  for samples in misprinted_scans() + [glared_start(), glared_stop()] {
    expect scan(edit reader, samples) is :unread(:too_close(_))
  }
}

test "the scan that reaches the limit can still give a read" {
  var reader = Reader.new(scan_limit: 2)
  expect_read_from_both_ends(edit reader)
}

test "with a limit of 1, a scan is only read alone" {
  var reader = Reader.new(scan_limit: 1)
  for samples in [glared_start(), glared_stop()] {
    expect scan(edit reader, samples) == :unread(:gave_up)
  }

  expect scan(edit reader, drawn_whole()) == read_from(1)
}

test "a change of carton starts the count again, and so does a read" {
  var reader = Reader.new(scan_limit: 2)
  expect scan(edit reader, glared_start()) == :unread(:end_missing)
  reader.next_carton()
  expect scan(edit reader, misprinted()) is :unread(:too_close(_))
  expect scan(edit reader, drawn_whole()) == read_from(1)
  expect_read_from_both_ends(edit reader)
}

test "a trace that's too long isn't counted" {
  var reader = Reader.new(scan_limit: 2)
  expect scan(edit reader, glared_start()) == :unread(:end_missing)
  expect reader.add_scan(List.filled(8193, u8(0))) fails TraceTooLong { size: 8193 }
  expect scan(edit reader, glared_stop()) == read_from(2)
}

test "scans that can't be combined are counted" {
  var reader = Reader.new(scan_limit: 2), unlimited = Reader.new()
  (first, second) = (beside_another_label(18, 19), beside_another_label(143, 147))
  expect scan(edit reader, first) == :unread(:end_missing)
  expect scan(edit reader, second) == :unread(:gave_up)
  for samples in [first, second] {
    expect scan(edit unlimited, samples) == :unread(:end_missing)
  }
}

test "giving up forgets the pieces and their disagreement" {
  var reader = Reader.new(joins_pieces: true, scan_limit: 3)
  expect scan(edit reader, drawn(0, 109)) == :unread(:partial)
  expect scan(edit reader, other_labels_piece()) == :unread(:mixed_labels)
  expect scan(edit reader, drawn(56, 165)) == :unread(:gave_up)
  expect scan(edit reader, drawn(0, 115)) == :unread(:partial)
  expect is_read_as(scan(edit reader, drawn(50, 165)), pi_number, 2)
}

test "with no limit, pieces stay mixed" {
  var reader = Reader.new(joins_pieces: true)
  expect scan(edit reader, drawn(0, 109)) == :unread(:partial)
  for samples in [other_labels_piece(), drawn(56, 165), drawn(0, 115), drawn(50, 165)] {
    expect scan(edit reader, samples) == :unread(:mixed_labels)
  }
}

test "whole scans and pieces share one count, and giving up keeps the settings" {
  var reader = Reader.new(600, joins_pieces: true, scan_limit: 3)
  expect scan(edit reader, drawn(0, 109)) == :unread(:partial)

  // This one is combined and is a piece too, but it counts once.
  expect scan(edit reader, with_glare(143, 147, with_glare(53, 72))) is :unread(:too_close(_))
  expect scan(edit reader, misprinted()) == :unread(:gave_up)
  expect reader == Reader.new(600, joins_pieces: true, scan_limit: 3)
}

test "a scan with no label isn't counted" {
  var reader = Reader.new(joins_pieces: each(false, true), scan_limit: each(1, 2))
  for level in [u8(120), 121, 122] {
    expect scan(edit reader, drawn(30, 135, beyond: level)) == :unread(:no_label)
  }

  expect reader == Reader.new(500, reader.joins_pieces, reader.scan_limit)
}

test "an exact repeat isn't counted, whether or not it can be combined" {
  (first, reason) = each(
    (glared_start(), carton.Reason.end_missing),
    (beside_another_label(18, 19), carton.Reason.end_missing),
    (drawn(0, 109), carton.Reason.partial),
  )

  var reader = Reader.new(joins_pieces: true, scan_limit: 2)
  for _ in 0..3 { expect scan(edit reader, first) == :unread(reason) }
  expect scan(edit reader, misprinted()) == :unread(:gave_up)

  // After that, it's the next carton's first scan.
  expect scan(edit reader, first) == :unread(reason)
  expect scan(edit reader, misprinted()) == :unread(:gave_up)
}

// A scan of the misprinted label that differs from the others in one sample of a bar.
fn flickering(count: Int) -> List<u8> {
  var samples = misprinted()
  samples[50] = u8(31 + count)
  samples
}

test "a repeat is counted once 32 other scans have been" {
  var reader = Reader.new(scan_limit: 34)
  for count in 0..33 {
    expect reader.add_scan(flickering(count)) is :unread(:too_close(_))
  }

  expect reader.add_scan(flickering(1)) is :unread(:too_close(_))
  expect reader.add_scan(flickering(0)) == :unread(:gave_up)
}

test "a repeat that's combined is counted, however recent it is" {
  var reader = Reader.new(scan_limit: 35)
  for count in 0..32 {
    expect reader.add_scan(flickering(count)) is :unread(:too_close(_))
  }

  // It has the first scan's label, so it isn't combined until that one is forgotten.
  twin = flickering(0) + [u8(210)]
  for samples in [twin, flickering(32)] {
    expect reader.add_scan(samples) is :unread(:too_close(_))
  }

  expect reader.add_scan(twin) == :unread(:gave_up)
}

type Step =
  | clean
  | glared_start
  | glared_stop
  | misprinted
  | two_labels
  | start_piece
  | stop_piece
  | other_labels_piece
  | no_label
  | too_long
  | next_carton

// Returns none if the step isn't a scan. A flicker changes one sample, so that the scan is no exact
// repeat of the one without it.
fn trace_of(step: Step, flickers: Bool) -> List<u8>? {
  var samples = match step {
    :clean => drawn_whole()
    :glared_start => glared_start()
    :glared_stop => glared_stop()
    :misprinted => misprinted()
    :two_labels => beside_another_label(18, 19)
    :start_piece => drawn(0, 109)
    :stop_piece => drawn(56, 165)
    :other_labels_piece => other_labels_piece()
    :no_label => drawn(30, 135)
    :too_long => List.filled(8193, u8(0))
    :next_carton => return none
  }

  if flickers { samples[300] += 1 }
  samples
}

type SmallLimit = Int where 1 <= it <= 4

// The model is a reader with no limit, whose caller counts the scans and changes the carton.
test "a limit does what a caller would who counted the scans" (
  steps: [(Step, Bool); 8],
  limit: SmallLimit,
  joins_pieces: Bool,
) {
  var reader = Reader.new(500, joins_pieces, limit), model = Reader.new(500, joins_pieces)
  var counted = Set<List<u8>>()
  for (step, flickers) in steps {
    if trace_of(step, flickers) is some(samples) {
      var expected = model.add_scan(samples) catch _ {
        expect reader.add_scan(samples) fails TraceTooLong { .. }
        continue
      }

      if expected is not :unread(:no_label) { counted.add(samples) }
      if expected is :unread(_) and counted.size == limit { expected = :unread(:gave_up) }
      expect reader.add_scan(samples) == expected
      if expected is :read(reading) { expect reading.scan_count <= limit }
      if expected is not :read(_) | :unread(:gave_up) { continue }
    } else {
      reader.next_carton()
    }

    model.next_carton()
    counted.clear()
  }
}
