// A glare on a digit that another scan shows clean never gives a wrong number.

import random

import carton { Reader, modules_of }
import carton/simulation { Glare, Scene }
import ./scans {
  blurred, drawn_whole, fragile_number, is_read_as, is_right_or_unread, label_of, number_of,
  on_paper, pi_number, scan, with_glare,
}

test "two scans that each have a 1 glared give the right number or none" {
  (text, one, other) =
    each(("116616611160", (30, 31), (99, 100)), ("930081322817", (130, 131), (80, 86)))
  var reader = Reader.new(joins_pieces: each(false, true))
  for (first, last) in each([one, other], [other, one]) {
    verdict = scan(edit reader, with_glare(first, last, drawn_whole(label_of(text))))
    expect is_right_or_unread(verdict, number_of(text))
  }
}

test "two scans that each have a small glare are read together" {
  var reader = Reader.new()
  expect scan(edit reader, with_glare(30, 31)) is :unread(:too_close(_))
  expect is_read_as(scan(edit reader, with_glare(99, 100)), pi_number, 2)
}

test "a glare on a digit that another scan shows clean never gives a wrong number" (seed: u32) {
  var rng = random.new(seed)
  (number, a, b) = fragile_number(only_glares: true, edit rng)
  one = (a.first, a.first + 1)
  other = (b.first, b.first + 1)

  // In the second of these, the clean view is outnumbered. Wide glares stop any read from one scan.
  var scans: List<List<(Int, Int)>> = if rng.chance(0.5) {
    [[one], [other]]
  } else {
    [[(85, 100)], [one, other, (64, 80)], [one, other, (65, 80)], [one, other, (66, 80)]]
  }

  rng.shuffle(edit scans)
  (light, blur) = (u8(rng.between(150, 255)), 1 + 2 * rng.below(5))
  var reader = Reader.new()
  for glares in scans {
    var samples = on_paper(light, drawn_whole(modules_of(number)))
    for (first, last) in glares { samples = with_glare(first, last, samples) }
    expect is_right_or_unread(reader.add_scan(blurred(blur, samples)), number)
  }
}

test "two glared 1s are restored if the glares stand out from the paper" {
  number = number_of("116616611160")
  clean = on_paper(each(u8(150), 210), drawn_whole(modules_of(number)))
  var reader = Reader.new(joins_pieces: each(false, true))
  expect scan(edit reader, with_glare(30, 31, clean)) is :unread(:too_close(_))
  expect is_read_as(scan(edit reader, with_glare(99, 100, clean)), number, 2)
}

// Under blur, these can look just like clean 0s and 2s, which a speck has made 1s in one scan.
test "two glares with soft edges give no wrong number, although most of the scans have them" (
  seed: u32,
) {
  var rng = random.new(seed)
  (number, a, b) = fragile_number(only_glares: true, edit rng)
  soft =
    [a.first, b.first].map(first => Glare { start: F64(first) - 0.5 * F64(first % 2), width: 2.5 })
  var scans = List.filled(3, soft + [Glare { start: 66.0, width: 16.0 }])
  scans.insert(rng.below(2), [Glare { start: 85.0, width: 14.0 }])
  scene = Scene { blur: 0.1 + 0.6 * rng.float(), noise: 0.03 }
  var reader = Reader.new()
  for glares in scans {
    samples = simulation.scan(modules_of(number), Scene { ..scene, glares }, edit rng)
    expect is_right_or_unread(reader.add_scan(samples), number)
  }
}

test "on white paper, two glared 1s give the right number or none" {
  number = number_of("116616611160")
  clean = on_paper(255, drawn_whole(modules_of(number)))
  var reader = Reader.new(joins_pieces: each(false, true))
  for first in [30, 99] {
    expect is_right_or_unread(scan(edit reader, with_glare(first, first + 1, clean)), number)
  }
}
