// Print that isn't a label gives no number, and doesn't disturb a carton's scans.

import random { Rng }

import carton { Reader, modules_of, read_scan }
import carton/simulation { Lettering, Scene }
import ./scans { drawn_whole, modules_in, number_in, pattern_of, swept, with_glare }
import ./scenes { any_number, case_code, scan_hiding, scan_in_any_ink, wrapped }

fn drawn_rules() -> List<u8> {
  drawn_whole(modules_in("..........#####".repeat(30) + ".........."))
}

test "a row of rules has no label" {
  expect drawn_rules().size == 1840
  expect read_scan(swept(drawn_rules(), each(false, true))) == :unread(:no_label)
}

test "a sweep over rules between two glared scans changes nothing" {
  is_backward = each(false, true)
  first = swept(with_glare(33, 52), is_backward)
  last = swept(with_glare(103, 122), is_backward)
  var reader = Reader.new()
  expect reader.add_scan(first) is :unread(:too_close(_))

  var undisturbed = copy reader
  expect reader.add_scan(swept(drawn_rules(), is_backward)) == :unread(:no_label)
  verdict = reader.add_scan(last)
  expect verdict is :read(reading)
    and "{reading.number}" == "314159265352"
    and reading.scan_count == 2
  expect verdict == undisturbed.add_scan(last)
}

const letterings = [
  Lettering {},
  Lettering { strokes: (6, 20), gaps: (6, 20) },
  Lettering { strokes: (1, 3), gaps: (1, 4) },
  Lettering { strokes: (1, 6), gaps: (1, 10) },
]

type Print = lettering | case_code | cardboard

// A sweep of any size over ordinary print, either sharp or blurred.
fn sweep_over(print: Print, edit rng: Rng) -> List<u8> {
  var scene = if rng.chance(0.5) { Scene {} } else { Scene { blur: 0.6, noise: 0.05 } }
  scene.samples_per_module = 2.0 + 4.0 * rng.float()
  modules = match print {
    :lettering => simulation.letter(600, letterings[rng.below(letterings.size)], edit rng)
    :case_code => case_code(edit rng)
    :cardboard => {
      scene.after = 2400
      List.filled(1, false)
    }
  }

  simulation.scan(modules, scene, edit rng)
}

// The seeds are fixed, because a few sweeps in a thousand do pass for a label. The survey counts
// them.
test "sweeps over ordinary print have no label, and don't disturb a carton's scans" {
  var rng = random.new(each(0..4))
  print = each(Print.all)
  number = any_number(edit rng)
  var reader = Reader.new(), undisturbed = Reader.new()
  for first_hidden in [1, 8] {
    for _ in 0..3 {
      expect reader.add_scan(sweep_over(print, edit rng)) == :unread(:no_label)
    }

    samples = scan_hiding(number, first_hidden, edit rng)
    verdict = reader.add_scan(samples)
    expect verdict == undisturbed.add_scan(samples)
    expect number_in(verdict) == if first_hidden == 8 { number } else { none }
  }
}

test "other print never gives a number, however often it's swept" (seed: u32, print: Print) {
  var rng = random.new(seed)
  var reader = Reader.new()
  samples = sweep_over(print, edit rng)
  for _ in 0..2 {
    expect reader.add_scan(samples) is :unread(_)
    expect reader.add_scan(sweep_over(print, edit rng)) is :unread(_)
  }
}

// A strip of one repeated pattern, with blank paper at each end.
fn strip_of(pattern: Str, count: Size) -> List<Bool> {
  modules_in(".".repeat(12) + pattern.repeat(count) + ".".repeat(12))
}

test "a dashed border gives no number" {
  expect read_scan(drawn_whole(strip_of("###..#.##.", 18))) == :unread(:no_label)

  (pattern, seed) = each(("###.#..", 11), ("#..####.", 72), ("####..#.....", 62))
  var rng = random.new(seed)
  modules = strip_of(pattern, 20)
  expect read_scan(simulation.scan(modules, wrapped, edit rng)) == :unread(:no_label)
}

// The twelve in the middle satisfy the checksum, so all depends on refusing the other two as
// guards.
test "a row of fourteen digits without guards has no label" {
  bars = "06963936904904".bytes.map(digit => pattern_of(digit - '0')).join("")
  samples = drawn_whole(strip_of(bars, 1))
  expect samples.size == 656
  expect read_scan(swept(samples, each(false, true))) == :unread(:no_label)
}

// Two of these sweeps pass for a noisy label, and their average is twelve clear 5s.
test "sweeps over a dashed border don't add up to a number" {
  var rng = random.new(each(215, 343, 531))
  modules = strip_of(".#..##.#..", 15)
  var reader = Reader.new()
  for _ in 0..5 {
    expect reader.add_scan(simulation.scan(modules, wrapped, edit rng)) is :unread(_)
  }
}

// What a strip is made of. A label's digits are the likeliest print to pass for one.
type Strip = dashes | one_digit | any_digits

fn strip_modules(strip: Strip, edit rng: Rng) -> List<Bool> {
  var unit = ""
  match strip {
    :dashes => {
      for _ in 0..rng.between(1, 4) {
        unit.add("#".repeat(rng.between(1, 5)) + ".".repeat(rng.between(1, 5)))
      }
    }
    :one_digit => unit.add(pattern_of(rng.below(10)))
    :any_digits => {
      for _ in 0..rng.between(13, 18) { unit.add(pattern_of(rng.below(10))) }
    }
  }

  strip_of(unit, max(1, rng.between(130, 200) / unit.size))
}

test "a strip without guards gives no number, and doesn't hide a label" (seed: u32) {
  var rng = random.new(seed)
  for strip in Strip.all {
    samples = scan_in_any_ink(strip_modules(strip, edit rng), 2.0 + 4.0 * rng.float(), edit rng)
    expect read_scan(samples) is :unread(_)

    number = any_number(edit rng)
    label = scan_in_any_ink(modules_of(number), 2.0 + 4.0 * rng.float(), edit rng)
    expect number_in(read_scan(samples + label)) == number
  }
}
