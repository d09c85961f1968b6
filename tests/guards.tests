// A number needs both guards in view, and its digits in their places between them.

import random

import carton { Number, Reader, Reading, default_margin, modules_of, read_scan }
import carton/simulation { Glare, Scene }
import ./scans { drawn_whole, glared_start, glared_stop, label_of, pi_number, swept }
import ./scenes { any_number, scan_in_any_ink, scan_of, wrapped }

test "a label with both guards in view is read with its own margin" {
  is_backward = each(false, true)
  var samples = drawn_whole()
  expect read_scan(swept(samples, is_backward))
    == :read(Reading { number: pi_number, margin: 761, scan_count: 1 })

  samples[4 * 63..4 * 73].fill(210)
  expect read_scan(swept(samples, is_backward), 200)
    == :read(Reading { number: pi_number, margin: 366, scan_count: 1 })
}

test "with one guard in view, an end is missing if the lead is enough, and otherwise it's too close" {
  (trace, lead) = each((glared_start(), 761), (glared_stop(), 741))
  samples = swept(trace, each(false, true))
  for required_margin in [1, default_margin, lead] {
    expect read_scan(samples, required_margin) == :unread(:end_missing)
  }

  for required_margin in [lead + 1, 900] {
    expect read_scan(samples, required_margin) == :unread(:too_close(lead))
  }
}

// Each guard keeps its outer mark, so the label is still found, and all of its digits are clear.
fn without_inner_bar(number: Number, of_stop_guard: Bool) -> List<Bool> {
  var modules = modules_of(number)
  (start, end) = if of_stop_guard { (143, 148) } else { (18, 20) }
  modules[start..end].fill(false)
  modules
}

test "scans that all lack the same guard give no number, at any margin" (
  seed: u32,
  of_stop_guard: Bool,
) {
  var rng = random.new(seed)
  modules = without_inner_bar(any_number(edit rng), of_stop_guard)
  var reader = Reader.new([1, 200, 500][rng.below(3)])
  for _ in 0..3 {
    samples = swept(scan_in_any_ink(modules, 2.0 + 4.0 * rng.float(), edit rng), rng.chance(0.5))
    expect read_scan(samples, reader.required_margin) is :unread(_)
    expect reader.add_scan(samples) is :unread(_)
  }
}

test "a scan that shows one guard is read together with one that shows the other" (
  seed: u32,
  of_stop_guard: Bool,
) {
  var rng = random.new(seed)
  number = any_number(edit rng)
  [first, second] = [of_stop_guard, not of_stop_guard].map(which => {
    modules = without_inner_bar(number, which)
    swept(scan_in_any_ink(modules, 2.0 + 4.0 * rng.float(), edit rng), rng.chance(0.5))
  }) else panic("there are two")

  var reader = Reader.new()
  expect reader.add_scan(first) == :unread(:end_missing)
  expect reader.add_scan(second) is :read(reading)
    and reading.number == number
    and reading.scan_count == 2
}

test "scans that lose one end and then the other are read together" {
  var rng = random.new(each(0..3))
  is_glare = each(false, true)
  number = any_number(edit rng)
  var reader = Reader.new()
  for start in [18, 128, 18, 128, 18, 128] {
    var modules = modules_of(number), scene = Scene { blur: 0.6, noise: 0.05 }
    if is_glare {
      scene.glares = [Glare { start: F64(start), width: 20.0 }]
    } else {
      modules[start..][..20].fill(false)
    }

    if reader.add_scan(simulation.scan(modules, scene, edit rng)) is :read(reading) {
      expect reading.number == number and reading.scan_count > 1
      return
    }
  }

  panic("six scans weren't enough")
}

test "one carton's guard doesn't stand in for the next one's" {
  (first, second) =
    (swept(glared_start(), each(false, true)), swept(glared_stop(), each(false, true)))
  var reader = Reader.new()
  expect reader.add_scan(first) == :unread(:end_missing)

  var changed = copy reader
  changed.next_carton()
  expect changed.add_scan(second) == :unread(:end_missing)
  expect reader.add_scan(second) is :read(reading)
    and "{reading.number}" == "314159265352"
    and reading.scan_count == 2
}

test "a sweep that leaves the label two or more digits early is unread" {
  var rng = random.new(9)
  var modules = modules_of(any_number(edit rng))
  if each(false, true) { modules.reverse() }
  end = each(93, 103, 113, 118, 123)
  if each(false, true) { modules.truncate(end) } else { modules[end..].fill(false) }
  expect read_scan(simulation.scan(modules, wrapped, edit rng)) is :unread(_)
}

// A row of 0s is a row of 5s backward, so only the guards tell these two numbers apart.
test "twelve 0s with a glare on a guard aren't read as twelve 5s" {
  var rng = random.new(each(11, 300, 551))
  glares = [Glare { start: 5.0 + 15.0 * rng.float(), width: 5.0 + 20.0 * rng.float() }]
  expect read_scan(scan_of(Number.from_serial(0), Scene { ..wrapped, glares }, edit rng))
    is :unread(_)
}

// Passes a carton with a glare over one guard or the other in each scan, and returns whether it was
// given another carton's number.
fn is_misread_with_glared_ends(seed: Int) -> Bool {
  var rng = random.new(seed)
  number = any_number(edit rng)
  scene = Scene { ..wrapped, samples_per_module: 2.0 + 4.0 * rng.float(), before: 150, after: 150 }
  var reader = Reader.new()
  for _ in 0..10 {
    var modules = modules_of(number)
    if rng.chance(0.5) { modules.reverse() }
    glares = [Glare { start: 5.0 + 15.0 * rng.float(), width: 5.0 + 20.0 * rng.float() }]
    if reader.add_scan(simulation.scan(modules, Scene { ..scene, glares }, edit rng))
        is :read(reading) {
      return reading.number != number
    }
  }

  false
}

// In each of these, one scan takes a digit for its hidden guard, and shows some digits clearly
// but one place along. Another scan has a glare there, and fills in the rest.
test "a scan that slipped by a digit doesn't give a wrong number" {
  expect not is_misread_with_glared_ends(
    each(8103, 11_456, 36_539, 58_053, 91_420, 122_095, 125_745, 150_697)
  )
}

// Eleven digits are left between the guards. One scan counts them from the start guard and another
// from the stop guard, so that between them they show one digit twice.
test "a label that lost a digit's width in a crease isn't given another number" {
  var rng = random.new(each(1227, 2175, 3686, 4071, 6827))
  var modules = modules_of(any_number(edit rng))
  crease = rng.between(23, 133)
  modules.remove_range(crease, crease + 10)
  var reader = Reader.new()
  for _ in 0..4 {
    expect reader.add_scan(simulation.scan(modules, wrapped, edit rng)) is :unread(_)
  }
}

test "a label in which a wrinkle shows one digit twice isn't read one place out" {
  var rng = random.new(1)
  (serial, doubled) = each((314_150, 9), (314_153, 5), (314_155, 0))
  label = modules_of(Number.from_serial(serial))
  modules = copy label[..33 + 10 * doubled] + copy label[23 + 10 * doubled..]
  expect read_scan(simulation.scan(modules, wrapped, edit rng)) is :unread(_)
}

// With the first digit taken for a guard, these spell 759996383650 and 930177677109.
test "a sharp label with a digit's width doubled is unread, however often it's scanned" {
  (text, start) = each(("375996383650", 50), ("393017767109", 103))
  label = drawn_whole(label_of(text))
  samples = swept(concat([label[..4 * (start + 10)], label[4 * start..]]), each(false, true))
  expect samples.size == 704
  expect read_scan(samples) is :unread(_)

  var reader = Reader.new()
  for _ in 0..3 { expect reader.add_scan(samples) is :unread(_) }
}
