// Pieces of one label are never "mixed labels" or a wrong number, whatever blur or glare they have.

import random { Rng }

import carton { Digit, Number, Reason, Verdict, modules_of }
import carton/simulation { Glare, Scene }
import ./scans {
  blurred, drawn, is_read_as, is_right_or_unread, joiner, label_of, number_from, number_of,
  on_paper, scan, with_glare,
}

fn asks_for_more(verdict: Verdict) -> Bool { verdict is :unread(:partial | :too_close(_)) }

test "a blurred sweep with no guard isn't a piece" {
  label = label_of("451843178020")
  var reader = joiner()
  expect scan(edit reader, blurred(9, drawn(47, 115, label))) == :unread(:no_label)
  expect scan(edit reader, blurred(9, drawn(0, 109, label))) == :unread(:partial)
  verdict = scan(edit reader, blurred(9, drawn(56, 165, label)))
  expect is_read_as(verdict, number_of("451843178020"), 2)
}

test "two very blurred pieces aren't mixed" {
  label = label_of("899233283374")
  var reader = joiner()
  expect scan(edit reader, blurred(11, drawn(0, 109, label))) == :unread(:partial)
  verdict = scan(edit reader, blurred(11, drawn(56, 165, label)))
  expect asks_for_more(verdict) or is_read_as(verdict, number_of("899233283374"), 2)
}

test "pieces of two labels are still mixed, on bright paper or blurred" {
  (light, blur) = (each(u8(210), 235, 255), each(1, 9))
  var reader = joiner()
  expect scan(edit reader, blurred(blur, on_paper(light, drawn(0, 109)))) == :unread(:partial)
  other = drawn(56, 165, label_of("272050261742"))
  expect scan(edit reader, blurred(blur, on_paper(light, other))) == :unread(:mixed_labels)
}

fn stop_piece_with_glared_guard() -> List<u8> {
  with_glare(143, 144, drawn(68, 165, label_of("141762642262")))
}

test "two sweeps of the stop end aren't joined, although a glare makes one look like a start" {
  label = label_of("141762642262")
  var reader = joiner()
  for is_glared in each([true, false], [false, true]) {
    verdict = scan(
      edit reader,
      if is_glared { stop_piece_with_glared_guard() } else { drawn(68, 165, label) },
    )
    expect verdict == :unread(:partial) or (is_glared and verdict == :unread(:no_label))
  }

  expect scan(edit reader, drawn(0, 109, label)) is :read(reading)
    and reading.number == number_of("141762642262")
}

test "a glare on the stop guard doesn't make later pieces mixed" {
  label = label_of("141762642262")
  var reader = joiner()
  expect scan(edit reader, stop_piece_with_glared_guard()) is :unread(:partial | :no_label)
  expect scan(edit reader, drawn(0, 109, label)) == :unread(:partial)
  expect scan(edit reader, drawn(56, 165, label)) is :read(reading)
    and reading.number == number_of("141762642262")
}

test "clean pieces of a number that looks the same from both ends are read" {
  label = label_of("626642642262")
  var reader = joiner()
  expect scan(edit reader, drawn(0, 109, label)) == :unread(:partial)
  expect is_read_as(scan(edit reader, drawn(68, 165, label)), number_of("626642642262"), 2)
}

test "blurred pieces that mirror each other only in part are read" {
  number = Number.from_serial(12_431_111_346)
  var reader = joiner()
  expect scan(edit reader, blurred(9, drawn(0, 109, modules_of(number)))) == :unread(:partial)
  expect is_read_as(scan(edit reader, blurred(9, drawn(56, 165, modules_of(number)))), number, 2)
}

// A number whose last six digits, read backward and then forward, spell another valid number. The
// two differ only in their first two digits.
fn nearly_mirrored_number(edit rng: Rng) -> Number {
  twins: [(Digit, Digit); 6] = [(2, 6), (6, 2), (4, 4), (0, 5), (5, 0), (3, 3)]
  first_twin = 3 * rng.below(2)
  var digits: [Digit; 12] = [0; 12]
  loop {
    for at in 0..6 {
      (digits[at], digits[11 - at]) = twins[first_twin + rng.below(3)]
    }

    if Number.from_digits(digits) is none { continue }
    (digits[0], digits[1]) = (1, u8(rng.below(10)))
    if Number.from_digits(digits) is some(number) { return number }
  }
}

test "sweeps of just one end give no number, whatever glare is on its guard" (seed: u32) {
  var rng = random.new(seed)
  label = modules_of(nearly_mirrored_number(edit rng))
  (light, blur) = (u8(rng.between(180, 255)), 1 + 2 * rng.below(5))
  var sweeps = List.filled_by(2, _ => on_paper(light, drawn(rng.between(45, 73), 165, label)))
  sweeps[0] = with_glare(rng.between(142, 143), rng.between(144, 146), sweeps[0])
  rng.shuffle(edit sweeps)
  var reader = joiner()
  for samples in sweeps {
    verdict = reader.add_scan(blurred(blur, samples))
    expect asks_for_more(verdict) or verdict == :unread(:no_label)
  }
}

test "a glare on bright paper is no disagreement" {
  number = number_of("286418558205")
  light = each(u8(225), 235, 255)
  start = on_paper(light, drawn(0, 109, modules_of(number)))
  var reader = joiner()
  expect scan(edit reader, with_glare(69, 70, start)) == :unread(:partial)
  var verdict = scan(edit reader, on_paper(light, drawn(56, 165, modules_of(number))))
  if verdict == :unread(:partial) { verdict = scan(edit reader, start) }
  expect verdict is :read(reading) and reading.number == number
}

// A glare of any width on the digits that 0-109 and 56-165 share. Half are aimed at a 1's last bar.
fn glare_on_shared_digit(edit rng: Rng) -> (Int, Int) {
  start = 23 + 10 * rng.between(4, 7)
  is_aimed = rng.chance(0.5)
  first = start + if is_aimed { rng.between(6, 7) } else { rng.below(10) }
  (first, first + if is_aimed { 1 } else { rng.below(14) })
}

test "a glare on one piece is no disagreement, on any paper, with or without blur" (seed: u32) {
  var rng = random.new(seed)
  number = number_from("111111110123456789", edit rng)
  (light, blur) = (u8(rng.between(180, 255)), 1 + 2 * rng.below(5))
  var sweeps =
    [(0, 109), (56, 165)].map(((a, b)) => on_paper(light, drawn(a, b, modules_of(number))))
  (first, last) = glare_on_shared_digit(edit rng)
  sweeps.push(with_glare(first, last, sweeps[rng.below(2)]))
  rng.shuffle(edit sweeps)
  var reader = joiner(), is_read = false
  for samples in sweeps {
    verdict = reader.add_scan(blurred(blur, samples))
    expect verdict != :unread(:mixed_labels) and is_right_or_unread(verdict, number)
    if verdict is :read(_) { is_read = true }
  }

  // The digits beyond a glare count as print, beside which a repeating number isn't joined.
  digits = number.digits
  expect is_read or [1, 2, 3, 4].any(shift => digits[4 - shift..8] == digits[4..8 + shift])
}

test "a glare with soft edges is no disagreement, although it's no brighter than the paper" {
  var rng = random.new(1)
  label = label_of("286418558205")
  scene = Scene { blur: each(0.1, 0.3, 0.5), noise: 0.03 }
  glares = [each(Glare { start: 68.0, width: 3.0 }, Glare { start: 70.0, width: 3.0 })]
  var reader = joiner()
  _ = reader.add_scan(simulation.scan(label[..110], Scene { ..scene, glares }, edit rng))
  var verdict = reader.add_scan(simulation.scan(label[56..], scene, edit rng))
  if verdict == :unread(:partial) {
    verdict = reader.add_scan(simulation.scan(label[..110], scene, edit rng))
  }

  expect verdict is :read(reading) and reading.number == number_of("286418558205")
}

test "pieces that differ only as a glare could make them aren't joined" {
  (light, blur, reason) = each(
    (u8(210), 1, Reason.mixed_labels),
    (u8(235), 1, Reason.mixed_labels),
    (u8(255), 1, Reason.partial),
    (u8(210), 9, Reason.partial),
  )

  first = drawn(0, 109, modules_of(Number.from_serial(each(28_640_855_820, 28_642_855_820))))
  second = drawn(56, 165, label_of("286418558205"))
  var reader = joiner()
  expect scan(edit reader, blurred(blur, on_paper(light, first))) == :unread(:partial)
  expect scan(edit reader, blurred(blur, on_paper(light, second))) == :unread(reason)
}
