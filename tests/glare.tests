// A glare on a digit that another scan shows clean never gives a wrong number.

import carton { Reader }
import ./scans {
  drawn, is_read_as, is_right_or_unread, label_of, number_of, pi_number, scan, with_glare,
}

test "two scans that each have a 1 glared give the right number or none" {
  (text, one, other) =
    each(("116616611160", (30, 31), (99, 100)), ("930081322817", (130, 131), (80, 86)))
  var reader = Reader.new(joins_pieces: each(false, true))
  for (first, last) in each([one, other], [other, one]) {
    verdict = scan(edit reader, with_glare(first, last, drawn(0, 165, label_of(text))))
    expect is_right_or_unread(verdict, number_of(text))
  }
}

test "two scans that each have a small glare are read together" {
  var reader = Reader.new()
  expect scan(edit reader, with_glare(30, 31)) is :unread(:too_close(_))
  expect is_read_as(scan(edit reader, with_glare(99, 100)), pi_number, 2)
}
