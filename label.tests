import ./number { Serial }

test "a label, written out by hand" {
  number = Number.parse("012345678906") else panic("the check digit is right")
  drawn = modules_of(number).map(is_dark => if is_dark { "#" } else { "." }).join("")
  expect drawn
    == ".........."
      + "#####...##..."
      + "#.##..#..."
      + "#.##..###."
      + "#.##....#."
      + "#..##.##.."
      + "#..###..#."
      + "#...#..##."
      + "#....##.#."
      + "###.##..#."
      + "###.####.."
      + "###..#.##."
      + "#.##..#..."
      + "#....##.#."
      + "#####...#####"
      + ".........."
}

test "every label is as long as every other" (serial: Serial) {
  expect modules_of(Number.from_serial(serial)).size == label_modules + 2 * quiet_modules
}

test "each digit has its own pattern, which begins dark, ends light and has no run of five" {
  for pattern in digit_patterns {
    expect pattern.size == digit_modules
    expect pattern.starts_with("#") and pattern.ends_with(".")
    expect not pattern.contains("#####") and not pattern.contains(".....")
    expect digit_patterns.count(other => other == pattern) == 1
  }
}

test "only a 1 can lose ink and become another digit" {
  for printed, pattern in digit_patterns {
    for seen, other in digit_patterns {
      is_within =
        List.filled_by(10, at => other[at] == '.' or pattern[at] == '#').all(is_so => is_so)
      expect (is_within and seen != printed) == (printed == 1 and may_be_a_glared_one(u8(seen)))
    }
  }
}

test "backward twins are the digits whose bars and spaces come in the opposite order" {
  for digit, pattern in digit_patterns {
    backward = pattern.repeat(2).bytes.reversed()
    for other, bars in digit_patterns {
      is_twin = [1, 9].any(shift => backward[shift..][..10] == bars.bytes)
      expect is_twin == (backward_twin(u8(digit)) == u8(other))
    }
  }
}
