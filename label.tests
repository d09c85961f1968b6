import ./number { Serial }

test "a label, written out by hand" {
  number = Number.parse("012345678906") else panic("the check digit is right")
  drawn = modules_of(number).map(is_dark => if is_dark { "#" } else { "." }).join("")
  expect drawn
    == ".........."
      + "#####...##..."
      + "#.##..#..."
      + "#.##..###."
      + "#.##....#."
      + "#..##.##.."
      + "#..###..#."
      + "#...#..##."
      + "#....##.#."
      + "###.##..#."
      + "###.####.."
      + "###..#.##."
      + "#.##..#..."
      + "#....##.#."
      + "#####...#####"
      + ".........."
}

test "every label is as long as every other" (serial: Serial) {
  expect modules_of(Number.from_serial(serial)).size == label_modules + 2 * quiet_modules
}

test "each digit has its own pattern, which begins dark, ends light and has no run of five" {
  for pattern in digit_patterns {
    expect pattern.size == digit_modules
    expect pattern.starts_with("#") and pattern.ends_with(".")
    expect not pattern.contains("#####") and not pattern.contains(".....")
    expect digit_patterns.count(other => other == pattern) == 1
  }
}
