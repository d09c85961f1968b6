// Draws the traces of the tickets' cases, and gives them to a reader.

import carton { Number, Reader, Verdict, modules_of }

pub fn number_of(text: Str) -> Number { Number.parse(text) else panic("it's valid") }

pub fn label_of(text: Str) -> List<Bool> { modules_of(number_of(text)) }

pub const pi_number = Number.from_serial(31_415_926_535)
pub const pi_label = modules_of(pi_number)

// Modules `first` to `last` are drawn exactly. The others are at the level `beyond`, or are left
// out if that's none.
pub fn drawn(
  first: Int,
  last: Int,
  label: [Bool] = pi_label,
  beyond: u8? = 120,
  size: Size = 4,
) -> List<u8> {
  var samples = List<u8>()
  for at, is_dark in label {
    level = if not (first <= at <= last) { beyond } else if is_dark { u8(30) } else { u8(210) }
    if level is some(shown) { samples.grow_by(size, shown) }
  }

  samples
}

pub fn with_glare(first: Int, last: Int, take samples: List<u8> = drawn(0, 165)) -> List<u8> {
  samples[4 * first..4 * (last + 1)].fill(255)
  samples
}

pub fn swept(samples: [u8], is_backward: Bool) -> List<u8> {
  if is_backward { samples.reversed() } else { copy samples }
}

// Also expects the same answer, and the same reader afterward, if the scan had run the other way.
pub fn scan(edit reader: Reader, samples: [u8]) -> Verdict {
  var other = copy reader
  verdict = reader.add_scan(samples)
  expect other.add_scan(samples.reversed()) == verdict and other == reader
  verdict
}

pub fn is_read_as(verdict: Verdict, number: Number, scan_count: Int) -> Bool {
  verdict is :read(reading) and reading.number == number and reading.scan_count == scan_count
}

pub fn is_right_or_unread(verdict: Verdict, number: Number) -> Bool {
  :read(reading) = verdict else return true
  reading.number == number
}
