// A reader that joins pieces reads a label from scans that each show only one of its ends.

import random { Rng }

import carton { Number, Reader, Reading, Serial, modules_of, read_scan }
import ./scans {
  drawn, drawn_whole, glared_start, glared_stop, is_read_as, joiner, label_of, modules_in,
  number_of, pi_label, pi_number, scan, swept, with_digit, with_glare,
}

// Gives a clean piece from each end to the reader.
fn read_two_pieces(edit reader: Reader) -> Reading {
  expect scan(edit reader, drawn(0, 109)) == :unread(:partial)
  :read(reading) = scan(edit reader, drawn(56, 165)) else panic("they can be joined")
  reading
}

fn first_reading() -> Reading {
  var reader = joiner()
  read_two_pieces(edit reader)
}

test "two pieces are read together, in any order and size, whatever is beyond them" {
  beyond: u8? = each(some(u8(120)), some(u8(210)), none)
  (first, second) = each(((0, 109), (56, 165)), ((56, 165), (0, 109)))
  var reader = joiner()
  expect scan(edit reader, drawn(first.0, first.1, beyond: beyond)) == :unread(:partial)
  verdict = scan(edit reader, drawn(second.0, second.1, beyond: beyond, size: each(4, 6)))
  expect is_read_as(verdict, number_of("314159265352"), 2)
  expect verdict is :read(reading) and 600 <= reading.margin <= 850
}

test "a piece has no label unless the reader joins pieces" {
  var reader = Reader.new()
  expect scan(edit reader, drawn(0, 109)) == :unread(:no_label)
  expect scan(edit reader, drawn(56, 165)) == :unread(:no_label)
}

test "repeats of a piece, and scans that aren't pieces, add nothing" {
  required_margin = each(500, 900)
  var reader = joiner(required_margin)
  for _ in 0..5 { expect scan(edit reader, drawn(0, 109)) == :unread(:partial) }
  expect scan(edit reader, drawn(30, 135)) == :unread(:no_label)
  expect scan(edit reader, drawn(0, 42)) == :unread(:no_label)
  reading = first_reading()
  if required_margin == 500 {
    expect scan(edit reader, drawn(56, 165)) == :read(reading) and reading.scan_count == 2
  } else {
    for _ in 0..3 {
      expect scan(edit reader, drawn(56, 165)) == :unread(:too_close(reading.margin))
    }
  }
}

test "pieces that don't share two digits are partial, at any margin" {
  var reader = joiner(each(1, 500))
  for (first, last) in [(0, 72), (83, 165), (0, 82), (0, 92)] {
    expect scan(edit reader, drawn(first, last)) == :unread(:partial)
  }

  expect is_read_as(scan(edit reader, drawn(53, 165)), pi_number, 5)
}

test "pieces of two labels are mixed, until a scan is read alone" {
  expect Number.parse("314150261742") is not none
  var reader = joiner()
  expect scan(edit reader, drawn(0, 109)) == :unread(:partial)
  other = drawn(56, 165, modules_of(number_of("272050261742")))
  expect scan(edit reader, other) == :unread(:mixed_labels)
  expect scan(edit reader, drawn(56, 165)) == :unread(:mixed_labels)
  expect scan(edit reader, drawn(30, 135)) == :unread(:no_label)
  expect scan(edit reader, drawn_whole())
    == :read(Reading { number: pi_number, margin: 761, scan_count: 1 })
  expect read_two_pieces(edit reader) == first_reading()
}

test "a change of carton forgets the pieces" {
  var reader = joiner()
  expect scan(edit reader, drawn(0, 109)) == :unread(:partial)
  reader.next_carton()
  expect scan(edit reader, drawn(56, 165)) == :unread(:partial)
  expect is_read_as(scan(edit reader, drawn(0, 109)), pi_number, 2)
}

test "a 1 that's cut short and looks like a 0 is no disagreement" {
  number = number_of("271828181846")
  var reader = joiner()
  expect scan(edit reader, drawn(0, 109, modules_of(number), 210)) == :unread(:partial)
  expect is_read_as(scan(edit reader, drawn(56, 165, modules_of(number), 210)), number, 2)
}

test "pieces of a label with a misprinted digit are too close" {
  label = with_digit(1, 7)
  var reader = joiner()
  expect scan(edit reader, drawn(0, 109, label)) == :unread(:partial)
  expect scan(edit reader, drawn(56, 165, label)) is :unread(:too_close(_))
}

test "a whole label with a glare over one guard is a piece" {
  (first, second) = (with_glare(8, 19), with_glare(146, 157))
  expect read_scan(first) == :unread(:no_label) and read_scan(second) == :unread(:no_label)
  var reader = joiner()
  expect scan(edit reader, first) == :unread(:partial)
  expect is_read_as(scan(edit reader, second), pi_number, 2)
}

test "a scan with an end missing keeps that answer, and is a piece too" {
  var reader = joiner()
  expect scan(edit reader, glared_start()) == :unread(:end_missing)
  expect is_read_as(scan(edit reader, drawn(0, 109)), pi_number, 2)
}

// With the print for a guard, the second sweep's digits are a place out, and spell 000000000045.
test "print that passes for a guard doesn't turn a row of 0s into another number" {
  label = modules_of(number_of("000000000450"))
  expect Number.parse("000000000045") is not none
  lettering = modules_in("...####......###....######.....####".repeat(2))
  first = copy label[..103] + copy lettering
  second = copy label[33..133] + copy pi_label[143..] + copy lettering
  var reader = joiner()
  for modules in [first, second] {
    expect scan(edit reader, drawn_whole(modules)) == :unread(:partial)
  }
}

// How many whole digits a piece has. With more, some are read alone or combined as whole scans.
type Count = Int where 4 <= it <= 10
type Beyond = cardboard | paper | glare | nothing

// A piece of that many whole digits, and up to 4 modules of the next.
fn piece_of(
  label: [Bool],
  is_start: Bool,
  count: Count,
  beyond: Beyond,
  edit rng: Rng,
) -> List<u8> {
  size = 23 + 10 * count + rng.below(5)
  (first, last) = if is_start { (0, size - 1) } else { (166 - size, 165) }
  level: u8? = match beyond {
    :cardboard => 120
    :paper => 210
    :glare => 255
    :nothing => none
  }

  swept(drawn(first, last, label, level, rng.between(2, 6)), rng.chance(0.5))
}

test "clean pieces are read exactly when they share two digits, at any margin" (
  serial: Serial,
  counts: (Count, Count),
  beyond: Beyond,
  starts_first: Bool,
) {
  var rng = random.new(serial)
  number = Number.from_serial(serial)
  label = modules_of(number)
  var reader = joiner([1, 500][rng.below(2)])
  expect reader.add_scan(piece_of(label, starts_first, counts.0, beyond, edit rng)) is :unread(_)
  verdict = reader.add_scan(piece_of(label, not starts_first, counts.1, beyond, edit rng))
  if counts.0 + counts.1 < 14 {
    expect verdict is :unread(_)
  } else {
    expect is_read_as(verdict, number, 2) and verdict is :read(reading) and reading.margin >= 600
  }
}

test "any one shared digit that differs is a disagreement, even a piece's last" (
  serial: Serial,
  counts: (Count, Count),
  is_same_end: Bool,
) {
  var rng = random.new(serial)
  number = Number.from_serial(serial)
  (first, last) = if is_same_end {
    (0, min(counts.0, counts.1) - 1)
  } else {
    (12 - counts.1, counts.0 - 1)
  }

  if first > last { return }
  place = rng.between(first, last)
  digit = (number.digits[place] + rng.between(1, 9)) % 10
  other = with_digit(place, digit, modules_of(number))

  var reader = joiner([1, 500][rng.below(2)])
  _ = reader.add_scan(piece_of(modules_of(number), true, counts.0, :cardboard, edit rng))
  expect reader.add_scan(piece_of(other, is_same_end, counts.1, :cardboard, edit rng))
    == :unread(:mixed_labels)
}

test "a shared digit that's glared or blurred is no disagreement" {
  number = number_of("271828181846")
  label = modules_of(number)

  // The 1 in place 6 becomes a 0, or is smeared most of the way to one.
  var first = drawn(0, 109, label)
  first[4 * 90..4 * 92].fill(each(u8(255), 150))
  var reader = joiner()
  expect scan(edit reader, first) == :unread(:partial)
  expect is_read_as(scan(edit reader, drawn(56, 165, label)), number, 2)
}

test "after a disagreement, scans that would be read together are mixed too, until the carton changes" {
  var reader = joiner()
  _ = reader.add_scan(drawn(0, 109))
  expect reader.add_scan(drawn(0, 109, modules_of(number_of("272050261742"))))
    == :unread(:mixed_labels)
  (first, second) = (with_glare(33, 52), with_glare(103, 122))
  for samples in [first, second] { expect scan(edit reader, samples) == :unread(:mixed_labels) }

  reader.next_carton()
  expect scan(edit reader, first) is :unread(:too_close(_))
  expect is_read_as(scan(edit reader, second), pi_number, 2)
}

test "a scan that shows both guards isn't joined to a piece" {
  both = with_glare(113, 132)
  var reader = joiner()
  expect scan(edit reader, both) == read_scan(both) and read_scan(both) is :unread(:too_close(_))
  expect scan(edit reader, drawn(56, 165)) == :unread(:partial)
}

test "a scan with pieces of two labels has no label" {
  var reader = joiner()
  two = drawn(0, 109) + drawn(56, 165, modules_of(number_of("271828181846")))
  expect scan(edit reader, two) == :unread(:no_label)
  expect reader == joiner()
}

test "scans with an end missing are combined just as they are without joining" {
  var reader = joiner(), plain = Reader.new()
  for samples in [glared_start(), glared_stop()] {
    expect scan(edit reader, samples) == plain.add_scan(samples)
  }

  expect reader == joiner()
}

test "pieces that differ only beyond their digits are both counted" {
  var reader = joiner()
  for level in [u8(120), 121] { _ = reader.add_scan(drawn(0, 109, beyond: level)) }
  expect is_read_as(scan(edit reader, drawn(56, 165)), pi_number, 3)
}

test "a clean piece is used although its last bars, with paper beyond, are shaped like a guard" {
  (text, last, first, size) = each(
    ("536393675895", 125, 66, 4),
    ("604000966892", 126, 56, 4),
    ("467915258468", 148, 56, 4),
    ("132311138905", 115, 56, 7),
  )

  var reader = joiner()
  expect scan(edit reader, drawn(0, last, label_of(text), 210, size)) == :unread(:partial)
  verdict = scan(edit reader, drawn(first, 165, label_of(text), 210, size))
  expect is_read_as(verdict, number_of(text), 2)
}

test "a clean piece is used wherever its sweep ends, whatever its last digit" {
  label = modules_of(Number.from_serial(each(0..10) * 11_111_111_111))
  size = each(113..151)
  (first, last) = each((0, size - 1), (166 - size, 165))
  var reader = joiner()
  expect reader.add_scan(drawn(first, last, label, 210)) != :unread(:no_label)
}
