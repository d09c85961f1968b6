import random

import ../number { Number, Serial }
import ../simulation { Glare, Scene }
import ../tests/scans { pi_number }
import ./decoding { decode_trace }
import ./fits { cheapest_digit }
import ./labels { modules_from }
import ./upright { upright }

fn scan_of(modules: [Bool], scene: Scene = Scene {}) -> List<u8> {
  var rng = random.new(1)
  simulation.scan(modules, scene, edit rng)
}

fn piece_in(samples: [u8]) -> Piece? {
  trace = upright(samples)
  find_piece(trace, decode_trace(trace) is not none)
}

type Count = Int where 4 <= it <= 12

test "a clean guard with four or more digits is a piece, whatever its size" (
  serial: Serial,
  end: End,
  count: Count,
  share: u8,
) {
  modules = modules_from(end, Number.from_serial(serial))[..23 + 10 * count]
  largest = F64(max_samples - 1) / F64(modules.size)
  scene = Scene { samples_per_module: 2.0 * (largest / 2.0).pow(F64(share) / 255.0) }
  piece = piece_in(scan_of(modules, scene)) else panic("it's a piece")
  expect piece.end == end
  for place, digit in Number.from_serial(serial).digits {
    is_shown = if end is :start { place < count } else { place >= 12 - count }
    expect piece.views[place].map(view => cheapest_digit(view.costs))
      == if is_shown { digit } else { none }
  }
}

test "a piece is kept although some of its digits pass for a smaller label" {
  modules = modules_from(:stop, Number.from_serial(3))[..143]
  largest = F64(max_samples - 1) / F64(modules.size)
  samples = scan_of(modules, Scene { samples_per_module: 2.0 * (largest / 2.0).pow(217.0 / 255.0) })
  expect decode_trace(upright(samples)) is not none
  expect piece_in(samples) is not none
}

test "a scan that shows both guards isn't a piece, however few digits the far one has" {
  var modules = modules_from(each(End.all), pi_number)
  hidden_end = each(83, 113, 133, 143)
  modules[73..hidden_end].fill(false)
  expect piece_in(scan_of(modules, Scene { blur: each(0.1, 0.6) })) is none
}

test "a scan whose far guard has been moved by a crease or a wrinkle isn't a piece" {
  modules = modules_from(each(End.all), pi_number)
  (before, after) = each((73, 133), (93, 103), (133, 143), (140, 128), (103, 90))
  expect piece_in(scan_of(copy modules[..before] + copy modules[after..])) is none
}

test "a scan that shows two labels isn't a piece" {
  piece = scan_of(modules_from(each(End.all), pi_number)[..110])
  other = modules_from(each(End.all), Number.from_serial(27_182_818_284))

  // The last of these has no run of its own, from either end.
  glares = [Glare { start: 34.0, width: 8.0 }, Glare { start: 124.0, width: 8.0 }]
  beside = each(scan_of(other[..80]), scan_of(other), scan_of(other, Scene { glares }))
  expect piece_in(piece) is not none
  expect piece_in(concat([piece, List.filled(200, u8(120)), beside])) is none
}

// Draws the start of a label exactly, with 4 samples to a module. After the digits, # is ink, . is
// paper, c is cardboard and G is a glare.
fn drawn_start(digits: Str, rest: Str) -> List<u8> {
  bars = digits.bytes.map(digit => label.digit_patterns[digit - '0']).join("")
  "..........{label.start_guard}{bars}{rest}".bytes.flat_map(module => List.filled(4, match module {
    '#' => u8(30)
    '.' => 210
    'c' => 120
    else => 255
  }))
}

// The digits that may be in a place, and whether its view is intact.
fn judged(samples: [u8], place: Size) -> (List<Int>, Bool) {
  view = piece_in(samples)?.views[place] else panic("it's shown")
  (List.filled_by(10, digit => digit).filter(digit => view.allows(digit)), view.is_intact)
}

const any_digit: List<Int> = [0, 1, 2, 3, 4, 5, 6, 7, 8, 9]

test "a clear digit can be only itself, but the last one's costs aren't relied on" {
  samples = drawn_start("31415", each("", "c".repeat(40), ".".repeat(40), "#.##" + "c".repeat(40)))
  expect judged(samples, 3) == ([1], true)
  expect judged(samples, 4) == ([5], false)
}

test "a last 0 may be a 1 that was cut short, but only if paper follows it" {
  expect judged(drawn_start("31410", each("", ".".repeat(40))), 4) == ([0, 1], false)
  expect judged(drawn_start("31410", each("c".repeat(40), "#" + ".".repeat(40))), 4) == ([0], false)
}

test "paper can turn a digit that was cut short into another only if it makes a 1 a 0" {
  for whole, pattern in label.digit_patterns {
    for size in 0..10 {
      rest = ".".repeat(10 - size)
      for seen, other in label.digit_patterns {
        if seen == whole { continue }
        expect ("{pattern[..size]}{rest}" == other) == (whole == 1 and seen == 0 and size == 7)
        expect "{rest}{pattern[10 - size..]}" != other
      }
    }
  }
}

test "a last digit may be any other if print follows it" {
  expect judged(drawn_start("31417", "####......".repeat(5)), 4) == (any_digit, false)
}

test "a 1 that a glare has turned into a 0 or a 2 may be any digit" {
  rest = each("#.##..#GG.", "#.##..GG#.") + label.digit_patterns[7]
  expect judged(drawn_start("3141", rest), 4) == (any_digit, false)
}
