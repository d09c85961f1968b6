// Scanning a carton again helps only as far as the new scan shows something new.

import random { Rng }

import carton { Number, Reader, Verdict, read_scan }
import carton/simulation { Glare, Scene }
import ./scans { glared_start, glared_stop, swept }
import ./scenes { any_number, scan_of, wrapped }

type Doubt = noise | blur | glare | drift

fn doubtful_scan(number: Number, doubt: Doubt, edit rng: Rng) -> List<u8> {
  scene = match doubt {
    :noise => Scene { blur: 0.8, noise: 0.25 }
    :blur => Scene { ..wrapped, blur: 1.0 }
    :glare => Scene {
      ..wrapped,
      glares: [Glare { start: 23.0 + 110.0 * rng.float(), width: 10.0 }],
    }
    :drift => Scene { ..wrapped, noise: 0.15, slant: 0.1, wrinkle: 0.1 }
  }

  scan_of(number, Scene { ..scene, samples_per_module: 2.0 + 4.0 * rng.float() }, edit rng)
}

// For a verdict at a required margin of 10,000. A scan without a label has a margin of 0.
fn margin_in(verdict: Verdict) -> Int {
  match verdict {
    :unread(:too_close(margin)) => margin
    :unread(:no_label) => 0
    :read(_) | :unread(:end_missing) => panic("no lead is that large")
    :unread(:partial | :mixed_labels) => panic("these readers don't join pieces")
    :unread(:gave_up) => panic("these readers have no scan limit")
  }
}

test "repeating a doubtful scan doesn't make it any surer" (seed: u32, doubt: Doubt) {
  var rng = random.new(seed)
  samples = doubtful_scan(any_number(edit rng), doubt, edit rng)
  required_margin = margin_in(read_scan(samples, 10_000)) + 1
  alone = read_scan(samples, required_margin)
  var reader = Reader.new(required_margin)
  for _ in 0..3 {
    expect reader.add_scan(swept(samples, rng.chance(0.5))) == alone
  }
}

test "twenty copies of a noisy scan keep its own margin" {
  var rng = random.new(each(0..3))
  samples = scan_of(any_number(edit rng), Scene { blur: 0.8, noise: 0.25 }, edit rng)
  alone = read_scan(samples)
  expect alone is :unread(:too_close(_))
  var reader = Reader.new()
  for _ in 0..22 { expect reader.add_scan(samples) == alone }
}

test "repeating any of a carton's scans changes no answer" (seed: u32, doubt: Doubt) {
  var rng = random.new(seed)
  number = any_number(edit rng)
  var reader = Reader.new(10_000), undisturbed = Reader.new(10_000)
  var scans = List<List<u8>>()
  for _ in 0..3 {
    scans.push(doubtful_scan(number, doubt, edit rng))
    expect reader.add_scan(scans[scans.size - 1]) == undisturbed.add_scan(scans[scans.size - 1])
    _ = reader.add_scan(swept(scans[rng.below(scans.size)], rng.chance(0.5)))
    expect reader == undisturbed
  }
}

test "repeating a scan with an end missing adds nothing" {
  is_backward = each(false, true)
  var reader = Reader.new()
  for _ in 0..5 {
    expect reader.add_scan(swept(glared_start(), is_backward)) == :unread(:end_missing)
  }

  expect reader.add_scan(swept(glared_stop(), is_backward)) is :read(reading)
    and reading.scan_count == 2
}

// A scanner that stares at a stopped carton never sends exactly the same trace twice. A flicker can
// tip a tie between two paths, and lining those up moves the margin, so this counts how often.
test "a scan that differs only by a flicker seldom adds anything" {
  var rng = random.new(8)
  var gain_count = 0
  for _ in 0..10 {
    for doubt in Doubt.all {
      first = doubtful_scan(any_number(edit rng), doubt, edit rng)
      second = first.map(sample => u8((Int(sample) + rng.between(-1, 1)).clamp(0, 255)))
      best_alone = max(margin_in(read_scan(first, 10_000)), margin_in(read_scan(second, 10_000)))
      var reader = Reader.new(10_000)
      _ = reader.add_scan(first)
      if margin_in(reader.add_scan(second)) > best_alone + 10 { gain_count += 1 }
    }
  }

  expect gain_count <= 6
}
