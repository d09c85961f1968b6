# carton

Reads an invented barcode from a blurry line of brightness samples.
