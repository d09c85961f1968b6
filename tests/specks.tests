// Dark specks that move never give a wrong number, if another scan shows their digits clean.

import carton { Reader }
import ./scans {
  blurred, drawn, is_right_or_unread, label_of, number_of, scan, with_glare, with_speck,
}

fn specked(text: Str, specks: [(Int, Int)]) -> List<u8> {
  var samples = drawn(0, 165, label_of(text))
  for (first, last) in specks { samples = with_speck(first, last, samples) }
  samples
}

fn expect_no_misread(text: Str, scans: [List<u8>]) {
  for joins_pieces in [false, true] {
    var reader = Reader.new(joins_pieces: joins_pieces)
    for samples in scans {
      expect is_right_or_unread(scan(edit reader, samples), number_of(text))
    }
  }
}

test "three scans that each have a speck give the right number or none" {
  (text, specks) = each(("000000943122", [30, 80, 129]), ("000009732640", [70, 140, 109]))
  expect_no_misread(text, specks.map(at => blurred(5, specked(text, [(at, at + 1)]))))
}

test "so do two, in either order" {
  (text, a, b) = each(("000004270783", 89, 110), ("000008067016", 120, 90))
  specks = each([a, b], [b, a])
  expect_no_misread(text, specks.map(at => blurred(9, specked(text, [(at, at + 1)]))))
}

test "so do four that each have two specks" {
  text = "000009029127"
  scans = [[(78, 81), (89, 91)], [(38, 40), (94, 96)], [(53, 54), (76, 79)], [(32, 33), (99, 100)]]
  expect_no_misread(text, scans.map(specks => blurred(9, specked(text, specks))))
}

test "so do two that each have a speck and a glare" {
  text = "000003296673"
  first = with_glare(54, 67, specked(text, [(40, 41)]))
  expect_no_misread(text, [first, with_glare(33, 42, specked(text, [(89, 90)]))])
}
