import random

// Ten light modules, a bar of one, and ten more light ones.
fn one_bar() -> List<Bool> { List.filled_by(21, at => at == 10) }

fn scan_of(scene: Scene) -> List<u8> {
  var rng = random.new(1)
  scan(one_bar(), scene, edit rng)
}

test "a sharp scan shows ink where the bar is, and paper elsewhere" {
  samples = scan_of(Scene {})
  expect samples.size == 85
  expect samples[42] == 30
  expect samples[..38].all(sample => sample == 210) and samples[47..].all(sample => sample == 210)
}

test "blur spreads a bar's ink, and loses none" {
  samples = scan_of(Scene { blur: 1.0 })

  // A band of one standard deviation holds 38% of a Gaussian.
  expect samples.min() is some(darkest) and 140 <= darkest <= 143
  expect (samples.sum(sample => 210 - Int(sample)) - 4 * 180).abs() <= 8
}

test "glare washes a bar out" {
  samples = scan_of(Scene { glares: [Glare { start: 5.0, width: 11.0 }] })
  expect samples[40..45].all(sample => sample == 255)
}

test "slant moves the middle, and leaves the ends" {
  samples = scan_of(Scene { slant: 0.2 })
  expect samples.size == 85
  expect samples[38] == 30 and samples[42] == 210
}

test "the label lies on darker cardboard" {
  samples = scan_of(Scene { before: 100, after: 50 })
  expect samples.size == 235
  expect samples[5..95].all(sample => sample <= 120)
    and samples[190..230].all(sample => sample <= 120)
  expect samples[142] == 30
}

test "lettering has strokes and gaps of the widths that were asked for" {
  var rng = random.new(1)
  modules = letter(10, Lettering { strokes: (2, 2), gaps: (1, 1) }, edit rng)
  expect modules.map(is_dark => if is_dark { "#" } else { "." }).join("") == ".##.##.##."
}

test "a scene that's too large to draw is refused" {
  var rng = random.new(1)
  scene =
    each(Scene { samples_per_module: 1e300 }, Scene { before: 1 << 56 }, Scene { after: 1 << 56 })
  expect scan([true], scene, edit rng) fails SceneTooLarge {}
}

test "a scan ends, however fine its print is" {
  var rng = random.new(1)
  expect scan([true], Scene { samples_per_module: 1e-300, before: 20, after: 20 }, edit rng).size
    == 41
}

test "a scan of no modules is all cardboard" {
  var rng = random.new(1)
  samples =
    scan([], Scene { before: 10, after: 10, samples_per_module: 20.0, blur: 0.01 }, edit rng)
  expect samples[2..8].all(sample => sample == 120) and samples[13..19].all(sample => sample == 120)
}

test "without noise or glare, every sample is between shaded ink and paper" (
  modules: List<Bool>,
  before: u8,
  after: u8,
  halvings: u8,
  is_shaded: Bool,
) {
  var rng = random.new(1)
  scene = Scene {
    samples_per_module: 8.0 * 0.5.powi(halvings),
    shadow: if is_shaded { 0.5 } else { 0.0 },
    before,
    after,
  }

  darkest = if is_shaded { 15 } else { 30 }
  expect scan(modules, scene, edit rng).all(sample => darkest <= sample <= 210)
}
