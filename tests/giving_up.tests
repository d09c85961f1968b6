// Tests of a reader with a scan limit, beginning with the cases of the ticket that asked for it.

import carton { Number, Reader, Reading, TraceTooLong, Verdict, modules_of }
import ./scans { drawn, is_read_as, number_of, pi_label, pi_number, scan, with_glare }

fn glared_start() -> List<u8> { with_glare(18, 19) }

fn glared_stop() -> List<u8> { with_glare(143, 147) }

// It spells 374159265352, which isn't valid.
fn misprinted() -> List<u8> {
  var label = copy pi_label
  label[33..43].copy_from(modules_of(Number.from_serial(77_777_777_777))[33..43])
  drawn(0, 165, label)
}

fn misprinted_scans() -> List<List<u8>> {
  [misprinted(), with_glare(53, 57, misprinted()), with_glare(93, 97, misprinted())]
}

fn beside_another_label(first_glared: Int, last_glared: Int) -> List<u8> {
  other = drawn(0, 165, modules_of(number_of("271828181846")))
  with_glare(first_glared, last_glared) + with_glare(first_glared, last_glared, other)
}

fn other_labels_piece() -> List<u8> { drawn(56, 165, modules_of(number_of("272050261742"))) }

fn read_from(scan_count: Int) -> Verdict {
  :read(Reading { number: pi_number, margin: 761, scan_count })
}

fn expect_read_from_both_ends(edit reader: Reader) {
  expect scan(edit reader, glared_start()) == :unread(:end_missing)
  expect scan(edit reader, glared_stop()) == read_from(2)
}

test "once the reader gives up on a misprinted label, the next carton is read" {
  var reader = Reader.new(scan_limit: 3)
  scans = misprinted_scans()
  for samples in scans[..2] { expect scan(edit reader, samples) is :unread(:too_close(_)) }
  expect scan(edit reader, scans[2]) == :unread(:gave_up)
  expect_read_from_both_ends(edit reader)
}

test "with no limit, a misprinted label's scans swamp the next carton's" {
  var reader = Reader.new()
  for samples in misprinted_scans() + [glared_start(), glared_stop()] {
    expect scan(edit reader, samples) is :unread(:too_close(_))
  }
}

test "the scan that reaches the limit can still give a read" {
  var reader = Reader.new(scan_limit: 2)
  expect_read_from_both_ends(edit reader)
}

test "with a limit of 1, a scan is only read alone" {
  var reader = Reader.new(scan_limit: 1)
  for samples in [glared_start(), glared_stop()] {
    expect scan(edit reader, samples) == :unread(:gave_up)
  }

  expect scan(edit reader, drawn(0, 165)) == read_from(1)
}

test "a change of carton starts the count again, and so does a read" {
  var reader = Reader.new(scan_limit: 2)
  expect scan(edit reader, glared_start()) == :unread(:end_missing)
  reader.next_carton()
  expect scan(edit reader, misprinted()) is :unread(:too_close(_))
  expect scan(edit reader, drawn(0, 165)) == read_from(1)
  expect_read_from_both_ends(edit reader)
}

test "a trace that's too long isn't counted" {
  var reader = Reader.new(scan_limit: 2)
  expect scan(edit reader, glared_start()) == :unread(:end_missing)
  expect reader.add_scan(List.filled(8193, u8(0))) fails TraceTooLong { size: 8193 }
  expect scan(edit reader, glared_stop()) == read_from(2)
}

test "scans that can't be combined are counted" {
  var reader = Reader.new(scan_limit: 2), unlimited = Reader.new()
  (first, second) = (beside_another_label(18, 19), beside_another_label(143, 147))
  expect scan(edit reader, first) == :unread(:end_missing)
  expect scan(edit reader, second) == :unread(:gave_up)
  for samples in [first, second] {
    expect scan(edit unlimited, samples) == :unread(:end_missing)
  }
}

test "giving up forgets the pieces and their disagreement" {
  var reader = Reader.new(joins_pieces: true, scan_limit: 3)
  expect scan(edit reader, drawn(0, 109)) == :unread(:partial)
  expect scan(edit reader, other_labels_piece()) == :unread(:mixed_labels)
  expect scan(edit reader, drawn(56, 165)) == :unread(:gave_up)
  expect scan(edit reader, drawn(0, 115)) == :unread(:partial)
  expect is_read_as(scan(edit reader, drawn(50, 165)), pi_number, 2)
}

test "with no limit, pieces stay mixed" {
  var reader = Reader.new(joins_pieces: true)
  expect scan(edit reader, drawn(0, 109)) == :unread(:partial)
  for samples in [other_labels_piece(), drawn(56, 165), drawn(0, 115), drawn(50, 165)] {
    expect scan(edit reader, samples) == :unread(:mixed_labels)
  }
}

test "whole scans and pieces share one count, and giving up keeps the settings" {
  var reader = Reader.new(600, joins_pieces: true, scan_limit: 3)
  expect scan(edit reader, drawn(0, 109)) == :unread(:partial)

  // This one is combined and is a piece too, but it counts once.
  expect scan(edit reader, with_glare(143, 147, with_glare(53, 72))) is :unread(:too_close(_))
  expect scan(edit reader, misprinted()) == :unread(:gave_up)
  expect reader == Reader.new(600, joins_pieces: true, scan_limit: 3)
}

test "a scan with no label isn't counted" {
  var reader = Reader.new(joins_pieces: each(false, true), scan_limit: each(1, 2))
  for level in [u8(120), 121, 122] {
    expect scan(edit reader, drawn(30, 135, beyond: level)) == :unread(:no_label)
  }

  expect reader == Reader.new(500, reader.joins_pieces, reader.scan_limit)
}

test "an exact repeat isn't counted, whether or not it can be combined" {
  (first, reason) = each(
    (glared_start(), carton.Reason.end_missing),
    (beside_another_label(18, 19), carton.Reason.end_missing),
    (drawn(0, 109), carton.Reason.partial),
  )

  var reader = Reader.new(joins_pieces: true, scan_limit: 2)
  for _ in 0..3 { expect scan(edit reader, first) == :unread(reason) }
  expect scan(edit reader, misprinted()) == :unread(:gave_up)

  // After that, it's the next carton's first scan.
  expect scan(edit reader, first) == :unread(reason)
  expect scan(edit reader, misprinted()) == :unread(:gave_up)
}
