// This is the usual worked example of Damm's algorithm. Leading zeros don't change a checksum.
expect "{Number.from_serial(572)}" == "000000005724"

test "a number keeps its serial, and reads back from its text" (serial: Serial) {
  number = Number.from_serial(serial)
  expect number.serial() == serial
  expect Number.parse("{number}") == number
}

test "only one check digit is accepted" (serial: Serial) {
  accepted =
    [0, 1, 2, 3, 4, 5, 6, 7, 8, 9].filter_map(check => Number.parse("{serial.zero_pad(11)}{check}"))
  expect accepted == [Number.from_serial(serial)]
}

test "text that isn't twelve digits is refused" {
  text =
    each("", "5724", "0000000005724", "00000000572x", " 00000005724", "+00000005724", "0000000000é")
  expect Number.parse(text) is none
}
