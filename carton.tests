import random { Rng }

import ./simulation { Glare, Scene }
import ./tests/scans { drawn_whole, glared_start, glared_stop, number_in, swept, with_digit }
import ./tests/scenes { any_number, scan_hiding, scan_of, wrapped }

// The longest trace has room for 49.3 samples in each module.
type Tenths = Int where 20 <= it <= 493

test "a clean carton is read at any size, in either direction" (serial: Serial, tenths: Tenths) {
  var rng = random.new(serial)
  number = Number.from_serial(serial)
  samples = scan_of(number, Scene { samples_per_module: F64(tenths) / 10.0 }, edit rng)
  expect number_in(read_scan(samples)) == number
  expect number_in(read_scan(samples.reversed())) == number
}

// A search for the clean scan with the lowest margin ended at this one. Some sharp labels of only
// 2s, 4s and 6s have lower ones, which README.md gives as a limit.
test "a clean carton with an unusually low margin is read at just over 2 samples to a module" {
  var rng = random.new(562)
  number = Number.from_serial(58_135_115_188)
  expect number_in(read_scan(scan_of(number, Scene { samples_per_module: 2.062 }, edit rng)))
    == number
}

// Some digits look like others backward, so it's a run of those that could fool the direction.
test "a black and white label of one repeated digit is read in either direction" {
  number = Number.from_serial(each(0..10) * 11_111_111_111)
  samples = drawn_whole(modules_of(number), dark: 0, light: 255, size: 2)
  expect number_in(read_scan(samples)) == number
  expect number_in(read_scan(samples.reversed())) == number
}

test "a blurred carton under wrinkled wrap is read" {
  var rng = random.new(each(0..20))
  number = any_number(edit rng)
  expect number_in(read_scan(scan_of(number, wrapped, edit rng))) == number
}

test "a carton is read exactly when its margin is enough" {
  var rng = random.new(1)
  samples = scan_of(any_number(edit rng), wrapped, edit rng)
  :read(reading) = read_scan(samples, 1) else panic("it's readable")
  expect read_scan(samples, reading.margin) == :read(reading)
  expect read_scan(samples, reading.margin + 1) == :unread(:too_close(reading.margin))
}

test "a label that was printed with a wrong digit is unread" {
  var rng = random.new(2)
  number = any_number(edit rng)
  at = each(0..12)
  wrong_digit = (Int(number.digits[at]) + each(1, 4, 7)) % 10
  modules = with_digit(at, wrong_digit, modules_of(number))
  expect read_scan(simulation.scan(modules, Scene {}, edit rng)) is :unread(:too_close(_))
}

test "a label with two digits washed out is unread" {
  var rng = random.new(3)
  glares = [Glare { start: 23.0 + 10.0 * F64(each(0..11)), width: 20.0 }]
  samples = scan_of(any_number(edit rng), Scene { ..wrapped, glares }, edit rng)
  expect read_scan(samples) is :unread(_)
}

test "the checksum restores one digit that's missing, given a lower margin" {
  var rng = random.new(4)
  number = any_number(edit rng)
  var modules = modules_of(number)
  modules[23 + 10 * each(0..12)..][..10].fill(false)
  expect number_in(read_scan(simulation.scan(modules, Scene { blur: 0.5 }, edit rng), 200))
    == number
}

test "noise is unread" (seed: u32, size: u16, run: u8) {
  var rng = random.new(seed)
  levels = rng.bytes(max_samples)
  samples = List.filled_by(size % (max_samples + 1), at => levels[at / (Int(run) + 1)])
  expect read_scan(samples) is :unread(_)
}

test "an empty or flat trace has no label" {
  expect read_scan(List.filled(each(0, 1, 500, max_samples), each(u8(0), 128, 255)))
    == :unread(:no_label)
}

test "a trace that doesn't fit the workspace is refused" {
  expect read_scan(List.filled(8193, u8(0))) fails TraceTooLong { size: 8193 }
}

test "two scans with glares in different places are read together" {
  var rng = random.new(each(0..5))
  number = any_number(edit rng)
  first = scan_hiding(number, 1, edit rng)
  var second = scan_hiding(number, 8, edit rng)
  if each(false, true) { second.reverse() }
  expect read_scan(second) is :unread(_)

  var reader = Reader.new()
  expect reader.add_scan(first) is :unread(:too_close(_))

  // A scan that misses the label doesn't lose the first.
  expect reader.add_scan(List.filled(900, u8(120))) == :unread(:no_label)
  expect reader.add_scan(second) is :read(reading)
    and reading.number == number
    and reading.scan_count == 2
}

test "scans that are too noisy alone are read together" {
  var rng = random.new(each(0..5))
  number = any_number(edit rng)
  var reader = Reader.new()
  for _ in 0..10 {
    samples = scan_of(number, Scene { blur: 0.8, noise: 0.2, wrinkle: 0.05 }, edit rng)
    if reader.add_scan(samples) is :read(reading) {
      expect reading.number == number and reading.scan_count > 1
      return
    }
  }

  panic("ten scans weren't enough")
}

type Doubt = noise | blur | glare | drift

fn doubtful_scan(number: Number, doubt: Doubt, edit rng: Rng) -> List<u8> {
  scene = match doubt {
    :noise => Scene { blur: 0.8, noise: 0.25 }
    :blur => Scene { ..wrapped, blur: 1.0 }
    :glare => Scene {
      ..wrapped,
      glares: [Glare { start: 23.0 + 110.0 * rng.float(), width: 10.0 }],
    }
    :drift => Scene { ..wrapped, noise: 0.15, slant: 0.1, wrinkle: 0.1 }
  }

  scan_of(number, Scene { ..scene, samples_per_module: 2.0 + 4.0 * rng.float() }, edit rng)
}

// For a verdict at a required margin of 10,000. A scan without a label has a margin of 0.
fn margin_in(verdict: Verdict) -> Int {
  match verdict {
    :unread(:too_close(margin)) => margin
    :unread(:no_label) => 0
    :read(_) | :unread(:end_missing) => panic("no lead is that large")
    :unread(:partial | :mixed_labels) => panic("these readers don't join pieces")
    :unread(:gave_up) => panic("these readers have no scan limit")
  }
}

test "repeating a doubtful scan doesn't make it any surer" (seed: u32, doubt: Doubt) {
  var rng = random.new(seed)
  samples = doubtful_scan(any_number(edit rng), doubt, edit rng)
  required_margin = margin_in(read_scan(samples, 10_000)) + 1
  alone = read_scan(samples, required_margin)
  var reader = Reader.new(required_margin)
  for _ in 0..3 {
    expect reader.add_scan(swept(samples, rng.chance(0.5))) == alone
  }
}

test "twenty copies of a noisy scan keep its own margin" {
  var rng = random.new(each(0..3))
  samples = scan_of(any_number(edit rng), Scene { blur: 0.8, noise: 0.25 }, edit rng)
  alone = read_scan(samples)
  expect alone is :unread(:too_close(_))
  var reader = Reader.new()
  for _ in 0..22 { expect reader.add_scan(samples) == alone }
}

test "repeating any of a carton's scans changes no answer" (seed: u32, doubt: Doubt) {
  var rng = random.new(seed)
  number = any_number(edit rng)
  var reader = Reader.new(10_000), undisturbed = Reader.new(10_000)
  var scans = List<List<u8>>()
  for _ in 0..3 {
    scans.push(doubtful_scan(number, doubt, edit rng))
    expect reader.add_scan(scans[scans.size - 1]) == undisturbed.add_scan(scans[scans.size - 1])
    _ = reader.add_scan(swept(scans[rng.below(scans.size)], rng.chance(0.5)))
    expect reader == undisturbed
  }
}

// A scanner that stares at a stopped carton never sends exactly the same trace twice. A flicker can
// tip a tie between two paths, and lining those up moves the margin, so this counts how often.
test "a scan that differs only by a flicker seldom adds anything" {
  var rng = random.new(8)
  var gain_count = 0
  for _ in 0..10 {
    for doubt in Doubt.all {
      first = doubtful_scan(any_number(edit rng), doubt, edit rng)
      second = first.map(sample => u8((Int(sample) + rng.between(-1, 1)).clamp(0, 255)))
      best_alone = max(margin_in(read_scan(first, 10_000)), margin_in(read_scan(second, 10_000)))
      var reader = Reader.new(10_000)
      _ = reader.add_scan(first)
      if margin_in(reader.add_scan(second)) > best_alone + 10 { gain_count += 1 }
    }
  }

  expect gain_count <= 6
}

test "a scan that's clear enough alone isn't mixed with earlier ones" {
  var rng = random.new(5)
  var reader = Reader.new()
  expect reader.add_scan(scan_hiding(any_number(edit rng), 4, edit rng)) is :unread(_)
  samples = scan_of(any_number(edit rng), wrapped, edit rng)
  expect reader.add_scan(samples) == read_scan(samples)
}

test "a carton's scans are forgotten once it's read, or when the next one comes" {
  var rng = random.new(6)
  number = any_number(edit rng)
  var reader = Reader.new()
  expect reader.add_scan(scan_hiding(number, 1, edit rng)) is :unread(_)
  if each(false, true) {
    expect number_in(reader.add_scan(scan_of(number, wrapped, edit rng))) == number
  } else {
    reader.next_carton()
  }

  samples = scan_hiding(number, 8, edit rng)
  expect reader.add_scan(samples) == read_scan(samples)
}

test "a trace that's refused doesn't lose the earlier scans" {
  var rng = random.new(7)
  number = any_number(edit rng)
  var reader = Reader.new()
  expect reader.add_scan(scan_hiding(number, 1, edit rng)) is :unread(_)
  expect reader.add_scan(List.filled(8193, u8(0))) fails TraceTooLong { size: 8193 }
  expect number_in(reader.add_scan(scan_hiding(number, 8, edit rng))) == number
}

test "even a poor scan gets the same margin in either direction" (seed: u32) {
  var rng = random.new(seed)
  samples = scan_of(any_number(edit rng), Scene { ..wrapped, noise: 0.2 }, edit rng)
  expect read_scan(samples) == read_scan(samples.reversed())
}

test "repeating a scan with an end missing adds nothing" {
  is_backward = each(false, true)
  var reader = Reader.new()
  for _ in 0..5 {
    expect reader.add_scan(swept(glared_start(), is_backward)) == :unread(:end_missing)
  }

  expect reader.add_scan(swept(glared_stop(), is_backward)) is :read(reading)
    and reading.scan_count == 2
}
