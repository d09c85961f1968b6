// Draws the traces of the tickets' cases, and gives them to a reader.

import random { Rng }

import carton { Number, Reader, Verdict, modules_of }

pub fn number_of(text: Str) -> Number { Number.parse(text) else panic("it's valid") }

pub fn label_of(text: Str) -> List<Bool> { modules_of(number_of(text)) }

pub const pi_number = Number.from_serial(31_415_926_535)
pub const pi_label = modules_of(pi_number)

// Modules `first` to `last` are drawn exactly. The others are at the level `beyond`, or are left
// out if that's none.
pub fn drawn(
  first: Int,
  last: Int,
  label: [Bool] = pi_label,
  beyond: u8? = 120,
  size: Size = 4,
) -> List<u8> {
  var samples = List<u8>()
  for at, is_dark in label {
    level = if not (first <= at <= last) { beyond } else if is_dark { u8(30) } else { u8(210) }
    if level is some(shown) { samples.grow_by(size, shown) }
  }

  samples
}

pub fn with_glare(first: Int, last: Int, take samples: List<u8> = drawn(0, 165)) -> List<u8> {
  samples[4 * first..4 * (last + 1)].fill(255)
  samples
}

pub fn with_speck(first: Int, last: Int, take samples: List<u8>) -> List<u8> {
  samples[4 * first..4 * (last + 1)].fill(30)
  samples
}

// Redraws a trace's paper at this level.
pub fn on_paper(light: u8, samples: [u8]) -> List<u8> {
  samples.map(sample => if sample == 210 { light } else { sample })
}

// Each sample becomes the rounded mean of the `width` around it, which has to be odd.
pub fn blurred(width: Int, samples: [u8]) -> List<u8> {
  List.filled_by(samples.size, at => {
    var total = 0
    for near in at - width / 2..=at + width / 2 {
      total += samples[near.clamp(0, samples.size - 1)]
    }

    u8((total + width / 2) / width)
  })
}

// A number whose serial is drawn from these digits.
pub fn number_from(digits: Str, edit rng: Rng) -> Number {
  var serial = 0
  for _ in 0..11 {
    serial = 10 * serial + (digits[rng.below(digits.size)] - '0')
  }

  Number.from_serial(serial)
}

pub fn swept(samples: [u8], is_backward: Bool) -> List<u8> {
  if is_backward { samples.reversed() } else { copy samples }
}

// Also expects the same answer, and the same reader afterward, if the scan had run the other way.
pub fn scan(edit reader: Reader, samples: [u8]) -> Verdict {
  var other = copy reader
  verdict = reader.add_scan(samples)
  expect other.add_scan(samples.reversed()) == verdict and other == reader
  verdict
}

pub fn is_read_as(verdict: Verdict, number: Number, scan_count: Int) -> Bool {
  verdict is :read(reading) and reading.number == number and reading.scan_count == scan_count
}

pub fn is_right_or_unread(verdict: Verdict, number: Number) -> Bool {
  :read(reading) = verdict else return true
  reading.number == number
}
