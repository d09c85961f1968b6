// Scans that can't be read alone are averaged, until the carton is read or changed.

import random

import carton { Reader, TraceTooLong, read_scan }
import carton/simulation { Scene }
import ./scans { number_in }
import ./scenes { any_number, scan_hiding, scan_of, wrapped }

test "two scans with glares in different places are read together" {
  var rng = random.new(each(0..5))
  number = any_number(edit rng)
  first = scan_hiding(number, 1, edit rng)
  var second = scan_hiding(number, 8, edit rng)
  if each(false, true) { second.reverse() }
  expect read_scan(second) is :unread(_)

  var reader = Reader.new()
  expect reader.add_scan(first) is :unread(:too_close(_))

  // A scan that misses the label doesn't lose the first.
  expect reader.add_scan(List.filled(900, u8(120))) == :unread(:no_label)
  expect reader.add_scan(second) is :read(reading)
    and reading.number == number
    and reading.scan_count == 2
}

test "scans that are too noisy alone are read together" {
  var rng = random.new(each(0..5))
  number = any_number(edit rng)
  var reader = Reader.new()
  for _ in 0..10 {
    samples = scan_of(number, Scene { blur: 0.8, noise: 0.2, wrinkle: 0.05 }, edit rng)
    if reader.add_scan(samples) is :read(reading) {
      expect reading.number == number and reading.scan_count > 1
      return
    }
  }

  panic("ten scans weren't enough")
}

test "a scan that's clear enough alone isn't mixed with earlier ones" {
  var rng = random.new(5)
  var reader = Reader.new()
  expect reader.add_scan(scan_hiding(any_number(edit rng), 4, edit rng)) is :unread(_)
  samples = scan_of(any_number(edit rng), wrapped, edit rng)
  expect reader.add_scan(samples) == read_scan(samples)
}

test "a carton's scans are forgotten once it's read, or when the next one comes" {
  var rng = random.new(6)
  number = any_number(edit rng)
  var reader = Reader.new()
  expect reader.add_scan(scan_hiding(number, 1, edit rng)) is :unread(_)
  if each(false, true) {
    expect number_in(reader.add_scan(scan_of(number, wrapped, edit rng))) == number
  } else {
    reader.next_carton()
  }

  samples = scan_hiding(number, 8, edit rng)
  expect reader.add_scan(samples) == read_scan(samples)
}

test "a trace that's refused doesn't lose the earlier scans" {
  var rng = random.new(7)
  number = any_number(edit rng)
  var reader = Reader.new()
  expect reader.add_scan(scan_hiding(number, 1, edit rng)) is :unread(_)
  expect reader.add_scan(List.filled(8193, u8(0))) fails TraceTooLong { size: 8193 }
  expect number_in(reader.add_scan(scan_hiding(number, 8, edit rng))) == number
}
