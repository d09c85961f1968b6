// Gives a label as it's met from either of its ends.

import ../label { End, modules_of }
import ../number { Digit, Number }

pub fn modules_from(end: End, number: Number) -> List<Bool> {
  if end is :start { modules_of(number) } else { modules_of(number).reversed() }
}

// The first `count` digits from that end.
pub fn digits_from(end: End, number: Number, count: Size) -> List<Digit> {
  digits = if end is :start { copy number.digits[..] } else { number.digits.reversed() }
  copy digits[..count]
}
