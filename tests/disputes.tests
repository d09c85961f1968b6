// An average gives no number while one of its scans clearly shows another digit in some place.

import carton { Number, Reader, modules_of }
import ./scans {
  blurred, drawn_whole, is_read_as, number_of, on_paper, pi_number, scan, with_digit, with_glare,
  with_speck,
}

const low_number = number_of("000000943122")

fn low_label() -> List<u8> { drawn_whole(modules_of(low_number)) }

// A speck from module 30, 40 and so on up to 80 turns one of the six 0s into a perfect 1.
fn blurred_with_speck(first: Int) -> List<u8> {
  blurred(9, with_speck(first, first + 1, low_label()))
}

// Each of these hides too much to be read alone, and shows what the other hides.
fn glared_pair(samples: [u8], blur: Int) -> List<List<u8>> {
  [85, 105].map(first => blurred(blur, with_glare(first, first + 15, samples)))
}

fn expect_too_close(edit reader: Reader, scans: [List<u8>]) {
  for samples in scans { expect scan(edit reader, samples) is :unread(:too_close(_)) }
}

fn expect_read_by_second(edit reader: Reader, pair: [List<u8>], number: Number) {
  expect_too_close(edit reader, pair[..1])
  expect is_read_as(scan(edit reader, pair[1]), number, 2)
}

test "a majority of blurred scans doesn't settle a dispute, but a scan that's read alone ends it" {
  var reader = Reader.new(joins_pieces: each(false, true))
  expect_too_close(edit reader, [30, 40, 50, 60, 70, 80].map(blurred_with_speck))
  expect is_read_as(scan(edit reader, blurred(9, low_label())), low_number, 1)
}

test "one blurred scan with a speck holds back two glared ones, until the carton changes" {
  pair = glared_pair(low_label(), blur: 9)
  var reader = Reader.new(joins_pieces: each(false, true))
  expect_read_by_second(edit reader, pair, low_number)

  expect_too_close(edit reader, [blurred_with_speck(30)])
  var changed = copy reader
  expect_too_close(edit reader, pair)

  changed.next_carton()
  expect_read_by_second(edit changed, pair, low_number)
}

test "giving up on a carton forgets its disputes" {
  var reader = Reader.new(joins_pieces: each(false, true), scan_limit: 3)
  expect_too_close(edit reader, [30, 40].map(blurred_with_speck))
  expect scan(edit reader, blurred_with_speck(50)) == :unread(:gave_up)
  expect_read_by_second(edit reader, glared_pair(low_label(), blur: 9), low_number)
}

test "a sharp 0 settles a dispute with a 1 on dull paper, and not on bright paper" {
  specked = [30, 80, 129].map(first => with_speck(first, first + 1, low_label()))
  var reader = Reader.new(joins_pieces: each(false, true))
  expect_read_by_second(edit reader, specked.map(samples => on_paper(230, samples)), low_number)
  expect_too_close(edit reader, specked.map(samples => on_paper(250, samples)))
}

// No speck or glare makes an 8 from a 3, so this is the dispute that isn't between lookalikes.
test "a scan that clearly shows an 8 for a 3 holds back two glared ones" {
  pair = glared_pair(drawn_whole(), blur: 1)
  var reader = Reader.new(joins_pieces: each(false, true))
  expect_read_by_second(edit reader, pair, pi_number)
  expect_too_close(edit reader, [drawn_whole(with_digit(0, 8))])
  expect_too_close(edit reader, pair)
}
