// A label is found whatever is printed beside it, even if that's a second label.

import random { Rng }

import carton { Number, Reader, max_samples, modules_of, read_scan }
import carton/simulation { Glare, Lettering, Scene }
import ./scans {
  drawn_whole, glared_start, glared_stop, modules_in, number_in, pi_number, swept, with_glare,
}
import ./scenes { any_number, case_code, scan_in_any_ink, scan_of, wrapped }

fn between_rules(label: [u8]) -> List<u8> {
  concat([
    drawn_whole(modules_in("..........#####".repeat(10))),
    label,
    drawn_whole(modules_in("#####..........".repeat(10))),
  ])
}

test "a clean label is read between rules" {
  samples = between_rules(drawn_whole())
  expect samples.size == 1864
  expect number_in(read_scan(swept(samples, each(false, true)))) == pi_number
}

test "a clean label is read beside bold print on one side" {
  samples = drawn_whole() + drawn_whole(modules_in("#####........###....".repeat(10)))
  expect samples.size == 1464
  expect number_in(read_scan(swept(samples, each(false, true)))) == pi_number
}

test "a pale label is read between dark rules" {
  samples = between_rules(drawn_whole(dark: 70, light: 180))
  expect number_in(read_scan(swept(samples, each(false, true)))) == pi_number
}

fn among_lettering(number: Number, edit rng: Rng) -> List<Bool> {
  before = simulation.letter(400, Lettering {}, edit rng)
  before + modules_of(number) + simulation.letter(400, Lettering {}, edit rng)
}

test "any clean label is read among lettering" (seed: u32, is_backward: Bool) {
  var rng = random.new(seed)
  number = any_number(edit rng)
  samples = simulation.scan(among_lettering(number, edit rng), Scene {}, edit rng)
  expect number_in(read_scan(swept(samples, is_backward))) == number
}

test "a blurred label among lettering is read within eight scans" {
  var rng = random.new(each(0..10))
  is_backward = each(false, true)
  number = any_number(edit rng)
  modules = among_lettering(number, edit rng)
  var reader = Reader.new()
  for _ in 0..8 {
    samples = simulation.scan(modules, Scene { blur: 0.6, noise: 0.05 }, edit rng)
    if reader.add_scan(swept(samples, is_backward)) is :read(reading) {
      expect reading.number == number
      return
    }
  }

  panic("eight scans weren't enough")
}

// Some of these are chosen to look as much like a label's ends as they can.
type Neighbor = lettering | case_codes | marks | guards | guards_around_other_bars

fn modules_beside(neighbor: Neighbor, edit rng: Rng) -> List<Bool> {
  var modules = modules_of(any_number(edit rng))
  match neighbor {
    :lettering => {
      (stroke, gap) = (rng.between(1, 8), rng.between(1, 10))
      lettering = Lettering {
        strokes: (stroke, stroke + rng.below(14)),
        gaps: (gap, gap + rng.below(14)),
      }

      modules = simulation.letter(400, lettering, edit rng)
    }
    :case_codes => modules = case_code(edit rng)
    :marks => modules.truncate(18)
    :guards => modules.remove_range(23, 143)
    :guards_around_other_bars => {
      for edit is_dark in modules[23..143] { is_dark = rng.chance(0.5) }
    }
  }

  modules
}

// The print may be from a third of the label's size to three times it.
fn print_beside(neighbor: Neighbor, size: Size, label_size: F64, edit rng: Rng) -> List<u8> {
  scale = if rng.chance(0.5) { 1.0 } else { 3.0.pow(2.0 * rng.float() - 1.0) }
  var modules = List<Bool>()
  while F64(modules.size) * label_size * scale <= F64(size) {
    modules.append(modules_beside(neighbor, edit rng))
  }

  var samples = scan_in_any_ink(modules, label_size * scale, edit rng)
  samples.truncate(size)
  swept(samples, rng.chance(0.5))
}

test "a clean label is read whatever is printed beside it" (
  seed: u32,
  left: Neighbor,
  right: Neighbor,
) {
  var rng = random.new(seed)
  number = any_number(edit rng)
  label_size = 2.0 * 24.6.pow(rng.float())
  label = scan_in_any_ink(modules_of(number), label_size, edit rng)

  // Each side has up to 400 modules of print, as far as the longest trace has room for it.
  most = min(label.size * 400 / 166, max_samples - label.size)
  before = print_beside(left, rng.between(0, most), label_size, edit rng)
  after_size = min(rng.between(0, most), max_samples - label.size - before.size)
  samples = concat([before, label, print_beside(right, after_size, label_size, edit rng)])
  expect number_in(read_scan(swept(samples, rng.chance(0.5)))) == number
}

// This is the benchmark's slowest trace, in which well over a thousand spans have both guards.
test "the longest trace, packed with guards, gives no number and doesn't hide a label" {
  set_time_limit(120s)
  runs: [(Size, u8); 7] = [(15, 203), (5, 139), (2, 123), (9, 52), (1, 180), (7, 181), (9, 129)]
  period = runs.flat_map(((count, level)) => List.filled(count, level))
  var samples = List.filled_by(max_samples, at => period[at % period.size])
  expect read_scan(samples) == :unread(:no_label)

  samples[7000..][..664].copy_from(drawn_whole(dark: 170, light: 200))
  expect number_in(read_scan(samples)) == pi_number
}

test "of two labels, only the one with the stronger marks is read, even if it has a glare" {
  paler = drawn_whole(modules_of(Number.from_serial(27_182_818_284)), dark: 100, size: each(3, 4))
  is_backward = each(false, true)
  expect number_in(read_scan(swept(drawn_whole() + paler, is_backward))) == pi_number
  expect read_scan(swept(with_glare(33, 52) + paler, is_backward)) is :unread(:too_close(_))
}

// The first scan shows how one number begins, and the second how the other ends. Together they
// spell 000003141277, which is a third carton's.
test "two labels in one trace aren't combined into a third number" {
  var rng = random.new(each(0..3))
  (one, other) = (Number.from_serial(314_159), Number.from_serial(315_027))
  var reader = Reader.new()
  for (bold, pale, glare) in [
    (one, other, Glare { start: 113.0, width: 30.0 }),
    (other, one, Glare { start: 93.0, width: 20.0 }),
  ] {
    scene = Scene { ..wrapped, glares: [glare] }
    samples =
      scan_of(bold, scene, edit rng) + scan_of(pale, scene, edit rng).map(sample => 70 + sample / 2)
    expect reader.add_scan(samples) is :unread(:too_close(_))
  }
}

test "a scan with an end missing isn't combined if it shows two labels" {
  paler = drawn_whole(modules_of(Number.from_serial(27_182_818_284)), dark: 100)
  var reader = Reader.new()
  expect reader.add_scan(glared_start() + paler) == :unread(:end_missing)
  expect reader.add_scan(glared_stop()) == :unread(:end_missing)
}
