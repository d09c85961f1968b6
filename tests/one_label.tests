// Pieces of one label are never "mixed labels" or a wrong number, whatever blur or glare they have.

import carton { Reader, Verdict }
import ./scans { blurred, drawn, is_read_as, label_of, number_of, on_paper, scan }

fn joiner() -> Reader { Reader.new(joins_pieces: true) }

fn asks_for_more(verdict: Verdict) -> Bool { verdict is :unread(:partial | :too_close(_)) }

test "a blurred sweep with no guard isn't a piece" {
  label = label_of("451843178020")
  var reader = joiner()
  expect scan(edit reader, blurred(9, drawn(47, 115, label))) == :unread(:no_label)
  expect scan(edit reader, blurred(9, drawn(0, 109, label))) == :unread(:partial)
  verdict = scan(edit reader, blurred(9, drawn(56, 165, label)))
  expect is_read_as(verdict, number_of("451843178020"), 2)
}

test "two very blurred pieces aren't mixed" {
  label = label_of("899233283374")
  var reader = joiner()
  expect scan(edit reader, blurred(11, drawn(0, 109, label))) == :unread(:partial)
  verdict = scan(edit reader, blurred(11, drawn(56, 165, label)))
  expect asks_for_more(verdict) or is_read_as(verdict, number_of("899233283374"), 2)
}

test "pieces of two labels are still mixed, on bright paper or blurred" {
  (light, blur) = (each(u8(210), 235, 255), each(1, 9))
  var reader = joiner()
  expect scan(edit reader, blurred(blur, on_paper(light, drawn(0, 109)))) == :unread(:partial)
  other = drawn(56, 165, label_of("272050261742"))
  expect scan(edit reader, blurred(blur, on_paper(light, other))) == :unread(:mixed_labels)
}
