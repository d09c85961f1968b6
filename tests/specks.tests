// Dark specks that move never give a wrong number, if another scan shows their digits clean.
// Where the scans can settle what's printed, the carton is read.

import random

import carton { Number, Reader, Verdict, modules_of }
import ./scans {
  Flaw, blurred, drawn, drawn_whole, fragile_number, is_read_as, is_right_or_unread, label_of,
  number_of, on_paper, scan, with_flaws, with_glare, with_speck,
}

fn specked(text: Str, specks: [(Int, Int)]) -> List<u8> {
  var samples = drawn_whole(label_of(text))
  for (first, last) in specks { samples = with_speck(first, last, samples) }
  samples
}

fn expect_no_misread(text: Str, scans: [List<u8>]) {
  for joins_pieces in [false, true] {
    var reader = Reader.new(joins_pieces: joins_pieces)
    for samples in scans {
      expect is_right_or_unread(scan(edit reader, samples), number_of(text))
    }
  }
}

test "three scans that each have a speck give the right number or none" {
  (text, specks) = each(("000000943122", [30, 80, 129]), ("000009732640", [70, 140, 109]))
  expect_no_misread(text, specks.map(at => blurred(5, specked(text, [(at, at + 1)]))))
}

test "two scans that each have a speck give the right number or none, in either order" {
  (text, a, b) = each(("000004270783", 89, 110), ("000008067016", 120, 90))
  specks = each([a, b], [b, a])
  expect_no_misread(text, specks.map(at => blurred(9, specked(text, [(at, at + 1)]))))
}

test "four scans that each have two specks give the right number or none" {
  text = "000009029127"
  scans = [[(78, 81), (89, 91)], [(38, 40), (94, 96)], [(53, 54), (76, 79)], [(32, 33), (99, 100)]]
  expect_no_misread(text, scans.map(specks => blurred(9, specked(text, specks))))
}

test "two scans that each have a speck and a glare give the right number or none" {
  text = "000003296673"
  first = with_glare(54, 67, specked(text, [(40, 41)]))
  expect_no_misread(text, [first, with_glare(33, 42, specked(text, [(89, 90)]))])
}

test "a dark speck that moves doesn't turn a 0 and a 2 into 1s" {
  text = "016616621160"
  blur = each(1, 5, 9)
  expect_no_misread(text, [30, 99].map(at => blurred(blur, specked(text, [(at, at + 1)]))))
}

test "three sharp scans that each have a speck are read by the third" {
  text = "000000943122"
  var reader = Reader.new(joins_pieces: each(false, true))
  var verdicts = List<Verdict>()
  for at in [30, 80, 129] {
    verdicts.push(scan(edit reader, specked(text, [(at, at + 1)])))
  }

  expect verdicts[0] is :unread(:too_close(_))
  expect verdicts.any(verdict => verdict is :read(_))
  expect verdicts.all(verdict => is_right_or_unread(verdict, number_of(text)))
}

// Which scans have the two flaws. With `never_clean`, only one of the digits is ever shown clean.
type Pattern = one_in_each | outnumbered | never_clean

test "a speck or a glare on a digit that another scan shows clean never gives a wrong number" (
  seed: u32,
  pattern: Pattern,
) {
  var rng = random.new(seed)
  (number, a, b) = fragile_number(only_glares: false, edit rng)

  // Each scan has its flaws, and perhaps a wide glare, which keeps it from being read alone.
  var scans: List<(List<Flaw>, (Int, Int)?)> = match pattern {
    :one_in_each => [([a], none), ([b], none)]
    :outnumbered => [([], (85, 100))]
    :never_clean => [([b], (85, 100))]
  }

  if pattern is not :one_in_each {
    for first in 64..=rng.between(64, 66) { scans.push(([a, b], (first, 80))) }
  }

  rng.shuffle(edit scans)
  (light, blur) = (u8(rng.between(150, 255)), 1 + 2 * rng.below(5))
  var reader = Reader.new()
  for (flaws, wide_glare) in scans {
    var samples = with_flaws(flaws, on_paper(light, drawn_whole(modules_of(number))))
    if wide_glare is some((first, last)) { samples = with_glare(first, last, samples) }
    expect is_right_or_unread(reader.add_scan(blurred(blur, samples)), number)
  }
}

test "on dull paper, two sharp scans are read although each has a speck that makes a 1" (
  seed: u32,
) {
  var rng = random.new(seed)
  number = Number.from_serial(rng.below(1_000_000))
  var specks = List<Int>()
  for place, digit in number.digits {
    if digit is 0 | 2 { specks.push(30 + 10 * place - digit / 2) }
  }

  rng.shuffle(edit specks)
  clean = on_paper(u8(rng.between(150, 235)), drawn_whole(modules_of(number)))
  var reader = Reader.new()
  expect reader.add_scan(with_speck(specks[0], specks[0] + 1, clean)) is :unread(:too_close(_))
  expect is_read_as(reader.add_scan(with_speck(specks[1], specks[1] + 1, clean)), number, 2)
}

test "pieces that each have a speck give the right number or none" {
  number = number_of("000485936274")
  (start, stop) = (drawn(0, 109, modules_of(number)), drawn(56, 165, modules_of(number)))
  var reader = Reader.new(joins_pieces: true)
  for samples in [with_speck(30, 31, start), with_speck(50, 51, start), stop] {
    expect is_right_or_unread(scan(edit reader, blurred(9, samples)), number)
  }
}

test "pieces with specks in two places stay partial, but the whole label is still read" {
  number = number_of("000485936274")
  (start, stop) = (drawn(0, 109, modules_of(number)), drawn(56, 165, modules_of(number)))
  var reader = Reader.new(joins_pieces: true)
  expect scan(edit reader, blurred(9, start)) == :unread(:partial)
  expect is_read_as(scan(edit reader, blurred(9, stop)), number, 2)

  for samples in [with_speck(30, 31, start), with_speck(50, 51, start), start, stop] {
    expect scan(edit reader, blurred(9, samples)) == :unread(:partial)
  }

  expect is_read_as(scan(edit reader, blurred(9, drawn_whole(modules_of(number)))), number, 1)
}

test "two flaws on pieces never give a wrong number, if other pieces show both digits clean" (
  seed: u32,
) {
  var rng = random.new(seed)
  (number, a, b) = fragile_number(only_glares: false, edit rng)
  (light, blur) = (u8(rng.between(180, 255)), 1 + 2 * rng.below(5))
  start = on_paper(light, drawn(0, 109, modules_of(number)))
  stop = on_paper(light, drawn(56, 165, modules_of(number)))

  // This seldom overlaps the start by enough for a read.
  short_stop = on_paper(light, drawn(92, 165, modules_of(number)))
  var sweeps: List<List<u8>> = [start, with_flaws([a], start), short_stop]
  rng.shuffle(edit sweeps)
  sweeps.push(with_flaws([b], stop))
  var reader = Reader.new(joins_pieces: true)
  for samples in sweeps {
    verdict = reader.add_scan(blurred(blur, samples))
    expect is_right_or_unread(verdict, number)

    // A read forgets the clean pieces.
    if verdict is :read(_) { break }
  }
}
