// Reads a carton's barcode from a blurry line of brightness samples.

pub module

import ./number

pub type Digit = number.Digit
pub type Number = number.Number
pub type Serial = number.Serial
