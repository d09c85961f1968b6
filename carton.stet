// Reads a carton's barcode from a blurry line of brightness samples.

pub module

import ./label
import ./number

pub type Digit = number.Digit
pub type Number = number.Number
pub type Serial = number.Serial

// Returns a number's label as 166 equally wide modules, quiet zones included. A dark one is true.
pub fn modules_of(number: Number) -> List<Bool> { label.modules_of(number) }
