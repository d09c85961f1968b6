// Draws exact traces, gives them to a reader, and checks its answers. Unless a test says otherwise,
// a module is 4 samples, ink is 30, paper is 210 and a glare is 255. Modules are counted from 0,
// and a range of them includes both ends.

import random { Rng }

import carton { Number, Reader, Verdict, modules_of }

pub fn number_of(text: Str) -> Number { Number.parse(text) else panic("it's valid") }

pub fn label_of(text: Str) -> List<Bool> { modules_of(number_of(text)) }

pub const pi_number = Number.from_serial(31_415_926_535)
pub const pi_label = modules_of(pi_number)

// A # is a dark module, and a . is a light one.
pub fn modules_in(pattern: Str) -> List<Bool> { pattern.bytes.map(module => module == '#') }

pub fn pattern_of(digit: Int) -> Text {
  last_of_serial = modules_of(Number.from_serial(digit))[123..133]
  last_of_serial.map(is_dark => if is_dark { "#" } else { "." }).join("")
}

// The label with this digit printed in one of its places.
pub fn with_digit(place: Int, digit: Int, take label: List<Bool> = pi_label) -> List<Bool> {
  label[23 + 10 * place..][..10].copy_from(modules_in(pattern_of(digit)))
  label
}

pub fn drawn_whole(
  modules: [Bool] = pi_label,
  dark: u8 = 30,
  light: u8 = 210,
  size: Size = 4,
) -> List<u8> {
  modules.flat_map(is_dark => List.filled(size, if is_dark { dark } else { light }))
}

// Modules `first` to `last` are drawn exactly. The others are at the level `beyond`, or are left
// out if that's none.
pub fn drawn(
  first: Int,
  last: Int,
  label: [Bool] = pi_label,
  beyond: u8? = 120,
  size: Size = 4,
) -> List<u8> {
  var samples = List<u8>()
  for at, is_dark in label {
    level = if not (first <= at <= last) { beyond } else if is_dark { u8(30) } else { u8(210) }
    if level is some(shown) { samples.grow_by(size, shown) }
  }

  samples
}

pub fn with_glare(first: Int, last: Int, take samples: List<u8> = drawn_whole()) -> List<u8> {
  samples[4 * first..4 * (last + 1)].fill(255)
  samples
}

// Each of these hides the inner bar of one guard, and leaves the digits clear.
pub fn glared_start() -> List<u8> { with_glare(18, 19) }

pub fn glared_stop() -> List<u8> { with_glare(143, 147) }

pub fn with_speck(first: Int, last: Int, take samples: List<u8>) -> List<u8> {
  samples[4 * first..4 * (last + 1)].fill(30)
  samples
}

// Redraws a trace's paper at this level.
pub fn on_paper(light: u8, samples: [u8]) -> List<u8> {
  samples.map(sample => if sample == 210 { light } else { sample })
}

// Each sample becomes the rounded mean of the `width` around it, which has to be odd.
pub fn blurred(width: Int, samples: [u8]) -> List<u8> {
  List.filled_by(samples.size, at => {
    var total = 0
    for near in at - width / 2..=at + width / 2 {
      total += samples[near.clamp(0, samples.size - 1)]
    }

    u8((total + width / 2) / width)
  })
}

// A number whose serial is drawn from these digits.
pub fn number_from(digits: Str, edit rng: Rng) -> Number {
  var serial = 0
  for _ in 0..11 {
    serial = 10 * serial + (digits[rng.below(digits.size)] - '0')
  }

  Number.from_serial(serial)
}

// Two modules from `first` on are turned to this level.
pub data Flaw { first: Int, level: u8 }

pub fn with_flaws(flaws: [Flaw], take samples: List<u8>) -> List<u8> {
  for flaw in flaws { samples[4 * flaw.first..][..8].fill(flaw.level) }
  samples
}

// A number, and a flaw near each of its ends. Together they make another valid number. A flaw is a
// glare on a 1, or unless `only_glares`, a speck on a 0 or a 2.
pub fn fragile_number(only_glares: Bool, edit rng: Rng) -> (Number, Flaw, Flaw) {
  loop {
    number =
      number_from(if only_glares { "111111110123456789" } else { "000000120123456789" }, edit rng)
    var digits = copy number.digits, flaws = List<Flaw>()
    for place in [rng.between(0, 3), rng.between(8, 11)] {
      printed = digits[place]
      if printed > 2 or (only_glares and printed != 1) { continue }
      digits[place] = if printed == 1 { u8(2 * rng.below(2)) } else { 1 }
      first = 10 * place + if printed == 2 or digits[place] == 2 { 29 } else { 30 }
      flaws.push(Flaw { first, level: if printed == 1 { 255 } else { 30 } })
    }

    if flaws is [a, b] and Number.from_digits(digits) is not none { return (number, a, b) }
  }
}

pub fn swept(samples: [u8], is_backward: Bool) -> List<u8> {
  if is_backward { samples.reversed() } else { copy samples }
}

pub fn joiner(required_margin: Int = 500) -> Reader {
  Reader.new(required_margin, joins_pieces: true)
}

// Also expects the same answer, and the same reader afterward, if the scan had run the other way.
pub fn scan(edit reader: Reader, samples: [u8]) -> Verdict {
  var other = copy reader
  verdict = reader.add_scan(samples)
  expect other.add_scan(samples.reversed()) == verdict and other == reader
  verdict
}

pub fn number_in(verdict: Verdict) -> Number? {
  if verdict is :read(reading) { reading.number } else { none }
}

pub fn is_read_as(verdict: Verdict, number: Number, scan_count: Int) -> Bool {
  verdict is :read(reading) and reading.number == number and reading.scan_count == scan_count
}

pub fn is_right_or_unread(verdict: Verdict, number: Number) -> Bool {
  :read(reading) = verdict else return true
  reading.number == number
}
