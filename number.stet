// A carton's number, which is eleven digits and a check digit.
//
// The checksum is Damm's. It has only ten running values, which keeps a trellis small, and yet it
// catches every wrong digit and every swap of two neighbors.

pub const digit_count = 12

pub type Digit = u8 where it <= 9

// A running checksum starts at 0, and is 0 again after the last digit of a valid number.
pub type Checksum = u8 where it <= 9

// The row is the checksum so far, and the column is the next digit.
const damm_table: [[Checksum; 10]; 10] = [
  [0, 3, 1, 7, 5, 9, 8, 6, 4, 2],
  [7, 0, 9, 2, 1, 5, 4, 8, 6, 3],
  [4, 2, 0, 6, 8, 7, 1, 3, 5, 9],
  [1, 7, 5, 0, 9, 8, 3, 4, 2, 6],
  [6, 1, 2, 3, 0, 4, 5, 9, 7, 8],
  [3, 6, 7, 4, 2, 0, 9, 5, 8, 1],
  [5, 8, 6, 9, 7, 2, 0, 1, 3, 4],
  [8, 9, 4, 5, 3, 6, 2, 0, 1, 7],
  [9, 4, 3, 8, 6, 1, 7, 2, 0, 5],
  [2, 5, 8, 1, 4, 3, 6, 7, 9, 0],
]

pub fn checksum_after(checksum: Checksum, digit: Digit) -> Checksum { damm_table[checksum][digit] }

pub spec fn checksum_of(digits: [Digit]) -> Checksum {
  last = digits.last() else return 0
  checksum_after(checksum_of(digits[..digits.size - 1]), last)
}

fn running_checksum(digits: [Digit]) -> Checksum {
  claim result == checksum_of(digits)

  var checksum: Checksum = 0
  for digit in digits { checksum = checksum_after(checksum, digit) }

  checksum
}

pub type Number { pub readonly digits: [Digit; digit_count] }
  claim checksum_of(@digits) == 0

Number is Equal

Number is Shown {
  fn text(self) -> Text {
    var text = ""
    for digit in @digits { text.push('0' + digit) }
    text
  }
}

// Returns none if the digits don't satisfy the checksum.
pub fn Number.from_digits(digits: [Digit; digit_count]) -> Number? {
  claim (result is not none) == (checksum_of(digits) == 0)
  claim if result is some(number) { number.digits == digits }

  if running_checksum(digits) == 0 { Number { digits } } else { none }
}

// Accepts exactly twelve decimal digits that satisfy the checksum.
pub fn Number.parse(text: Str) -> Number? {
  if text.size != digit_count { return none }
  var digits: [Digit; digit_count] = [0; digit_count]
  for at, byte in text.bytes { digits[at] = try Digit.of(Int(byte) - '0') }
  Number.from_digits(digits)
}

// What a number says without its check digit.
pub type Serial = Int where 0 <= it < 100_000_000_000

// Pads the serial to eleven digits with zeros, and adds its check digit.
pub fn Number.from_serial(serial: Serial) -> Number {
  var digits: [Digit; digit_count] = [0; digit_count]
  var rest: Serial = serial
  for at in reverse 0..digit_count - 1 {
    digits[at] = u8(rest % 10)
    rest /= 10
  }

  // The table's diagonal is all zeros, so a checksum is its own check digit.
  digits[digit_count - 1] = running_checksum(digits[..digit_count - 1])
  Number { digits }
}

pub fn Number.serial(self) -> Serial {
  var serial = 0
  for digit in @digits[..digit_count - 1] { serial = 10 * serial + digit }
  serial
}

// One wrong digit never turns a carton's number into another's.
pub proof fn one_wrong_digit_is_caught(a: [Digit], b: [Digit], wrong: Size) {
  require a.size == b.size, wrong < a.size, a[wrong] != b[wrong]
  require a[..wrong] == b[..wrong], a[wrong + 1..] == b[wrong + 1..]

  claim checksum_of(a) != checksum_of(b)

  if wrong < a.size - 1 {
    one_wrong_digit_is_caught(a[..a.size - 1], b[..b.size - 1], wrong)
  }
}

// Nor does swapping two neighbors that differ.
pub proof fn a_swap_is_caught(a: [Digit], b: [Digit], at: Size) {
  require a.size == b.size, at + 1 < a.size
  require a[at] != a[at + 1], a[at] == b[at + 1], a[at + 1] == b[at]
  require a[..at] == b[..at], a[at + 2..] == b[at + 2..]

  claim checksum_of(a) != checksum_of(b)

  if at + 2 < a.size { a_swap_is_caught(a[..a.size - 1], b[..b.size - 1], at) }
}
