// Reads a carton's barcode from a blurry line of brightness samples.

pub module
