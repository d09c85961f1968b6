// How a number is printed.
//
// A label is a row of equally wide modules, each dark (#) or light (.):
//
//   quiet zone   10 modules   light
//   start guard  13
//   12 digits    10 each
//   stop guard   13
//   quiet zone   10           light
//
// Seen from outside, both guards begin with the same mark: a bar of 5, a space of 3 and a bar of at
// least 2. No digit has so wide a bar. The rest of each guard tells the two ends apart.

import ./number { Digit, Number, digit_count }

pub const quiet_modules = 10
pub const guard_modules = 13
pub const digit_modules = 10

// From the first bar to the last.
pub const label_modules = 2 * guard_modules + digit_count * digit_modules

// From the middle of a guard's wide bar, by which its mark is found, to the digits.
pub const mark_distance = F32(guard_modules) - 2.5

// One end of a label, or the guard that's there.
pub type End = start | stop

pub const start_guard: Str = "#####...##..."
pub const stop_guard: Str = "#####...#####"

// Each digit begins dark and ends light, so its template can allow for the blur from its neighbors
// without knowing them. Among such patterns with no run longer than 4, a search chose these ten as
// the least alike when they're blurred and a little out of place.
pub const digit_patterns: [Str; 10] = [
  "#.##..#...",
  "#.##..###.",
  "#.##....#.",
  "#..##.##..",
  "#..###..#.",
  "#...#..##.",
  "#....##.#.",
  "###.##..#.",
  "###.####..",
  "###..#.##.",
]

// A glare only takes ink away, and a 1 is the only digit that has all of another's ink.
pub fn may_be_a_glared_one(seen: Digit) -> Bool { seen is 0 | 2 }

// Whether a speck or a glare can turn one of these into a perfect copy of the other.
pub fn are_lookalikes(a: Digit, b: Digit) -> Bool {
  (a == 1 and may_be_a_glared_one(b)) or (b == 1 and may_be_a_glared_one(a))
}

// How much of a digit is dark.
pub fn ink_share(digit: Digit) -> F32 {
  F32(digit_patterns[digit].bytes.count(module => module == '#')) / F32(digit_modules)
}

// The digit that another looks like from behind, if it's moved along by a module.
pub table backward_twin(digit: Digit) -> Digit? {
  0    => 5
  2    => 6
  3    => 3
  4    => 4
  5    => 0
  6    => 2
  else => none
}

// The label with its quiet zones.
pub const printed_modules = label_modules + 2 * quiet_modules

// Returns the modules to print, quiet zones included. A dark one is true.
pub fn modules_of(number: Number) -> List<Bool> { copy fixed_modules_of(number)[..] }

// The same, without allocating.
pub fn fixed_modules_of(number: Number) -> [Bool; printed_modules] {
  first_digit = quiet_modules + guard_modules
  var modules = [false; printed_modules]
  draw(start_guard, edit modules[quiet_modules..])
  for at, digit in number.digits {
    draw(digit_patterns[digit], edit modules[first_digit + at * digit_modules..])
  }

  draw(stop_guard, edit modules[first_digit + digit_count * digit_modules..])
  modules
}

fn draw(pattern: Str, edit modules: [Bool]) {
  require pattern.size <= modules.size

  for at, module in pattern.bytes { modules[at] = module == '#' }
}
