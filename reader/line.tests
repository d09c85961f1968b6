// The label's span is dark, and there are ten light modules on each side of it.
fn dark_span(samples_per_module: Int, dark: u8, light: u8) -> Line {
  span = Span { start: 10 * samples_per_module, end: 156 * samples_per_module }
  samples = List.filled_by(166 * samples_per_module, at => if span.start <= at < span.end {
    dark
  } else {
    light
  })

  resample(samples, span)
}

test "a label's edges land on the same points at any size" {
  line = dark_span(each(3, 6, 48), 30, 210)
  for point in 0..line_size {
    expected = if point < 11 or point > 449 {
      line[0]
    } else if 11 < point < 449 {
      line[230]
    } else {
      (line[0] + line[230]) / 2.0
    }

    expect line[point].is_near(expected, 0.001)
  }

  expect line[230] < 0.0 and line[0] > 0.0
}

test "brightness and contrast make no difference" {
  strong = dark_span(4, 0, 255)
  faint = dark_span(4, 150, 190)
  for point in 0..line_size { expect faint[point].is_near(strong[point], 0.01) }
}

test "a flat trace gives a flat line" {
  expect dark_span(4, 77, 77).all(point => point.abs() < 0.001)
}
