// Reading one scan of a label. The other subjects each have a file in tests/.

import random

import ./simulation { Glare, Scene }
import ./tests/scans { drawn_whole, number_in, with_digit }
import ./tests/scenes { any_number, scan_of, wrapped }

// The longest trace has room for 49.3 samples in each module.
type Tenths = Int where 20 <= it <= 493

test "a clean carton is read at any size, in either direction" (serial: Serial, tenths: Tenths) {
  var rng = random.new(serial)
  number = Number.from_serial(serial)
  samples = scan_of(number, Scene { samples_per_module: F64(tenths) / 10.0 }, edit rng)
  expect number_in(read_scan(samples)) == number
  expect number_in(read_scan(samples.reversed())) == number
}

// A search for the clean scan with the lowest margin ended at this one. Some sharp labels of only
// 2s, 4s and 6s have lower ones, which DETAILS.md gives as a limit.
test "a clean carton with an unusually low margin is read at just over 2 samples to a module" {
  var rng = random.new(562)
  number = Number.from_serial(58_135_115_188)
  expect number_in(read_scan(scan_of(number, Scene { samples_per_module: 2.062 }, edit rng)))
    == number
}

// Some digits look like others backward, so it's a run of those that could fool the direction.
test "a black and white label of one repeated digit is read in either direction" {
  number = Number.from_serial(each(0..10) * 11_111_111_111)
  samples = drawn_whole(modules_of(number), dark: 0, light: 255, size: 2)
  expect number_in(read_scan(samples)) == number
  expect number_in(read_scan(samples.reversed())) == number
}

test "a blurred carton under wrinkled wrap is read" {
  var rng = random.new(each(0..20))
  number = any_number(edit rng)
  expect number_in(read_scan(scan_of(number, wrapped, edit rng))) == number
}

test "a carton is read exactly when its margin is enough" {
  var rng = random.new(1)
  samples = scan_of(any_number(edit rng), wrapped, edit rng)
  :read(reading) = read_scan(samples, 1) else panic("it's readable")
  expect read_scan(samples, reading.margin) == :read(reading)
  expect read_scan(samples, reading.margin + 1) == :unread(:too_close(reading.margin))
}

test "a label that was printed with a wrong digit is unread" {
  var rng = random.new(2)
  number = any_number(edit rng)
  at = each(0..12)
  wrong_digit = (Int(number.digits[at]) + each(1, 4, 7)) % 10
  modules = with_digit(at, wrong_digit, modules_of(number))
  expect read_scan(simulation.scan(modules, Scene {}, edit rng)) is :unread(:too_close(_))
}

test "a label with two digits washed out is unread" {
  var rng = random.new(3)
  glares = [Glare { start: 23.0 + 10.0 * F64(each(0..11)), width: 20.0 }]
  samples = scan_of(any_number(edit rng), Scene { ..wrapped, glares }, edit rng)
  expect read_scan(samples) is :unread(_)
}

test "the checksum restores one digit that's missing, given a lower margin" {
  var rng = random.new(4)
  number = any_number(edit rng)
  var modules = modules_of(number)
  modules[23 + 10 * each(0..12)..][..10].fill(false)
  expect number_in(read_scan(simulation.scan(modules, Scene { blur: 0.5 }, edit rng), 200))
    == number
}

test "noise is unread" (seed: u32, size: u16, run: u8) {
  var rng = random.new(seed)
  levels = rng.bytes(max_samples)
  samples = List.filled_by(size % (max_samples + 1), at => levels[at / (Int(run) + 1)])
  expect read_scan(samples) is :unread(_)
}

test "an empty or flat trace has no label" {
  expect read_scan(List.filled(each(0, 1, 500, max_samples), each(u8(0), 128, 255)))
    == :unread(:no_label)
}

test "a trace that doesn't fit the workspace is refused" {
  expect read_scan(List.filled(8193, u8(0))) fails TraceTooLong { size: 8193 }
}

test "even a poor scan gets the same margin in either direction" (seed: u32) {
  var rng = random.new(seed)
  samples = scan_of(any_number(edit rng), Scene { ..wrapped, noise: 0.2 }, edit rng)
  expect read_scan(samples) == read_scan(samples.reversed())
}
