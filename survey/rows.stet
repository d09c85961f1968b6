// The survey's rows: what each one's cartons suffer, and how well they have to be read.

import carton { Margin }
import carton/simulation { Lettering, Scene }

pub const scans_per_carton = 10

const wrapped = Scene {
  blur: 0.6,
  noise: 0.05,
  slant: 0.05,
  wrinkle: 0.05,
  shadow: 0.3,
  before: 150,
  after: 150,
}

// A wrinkle can hide a part of the label in a crease, or show it twice. A strip repeats one digit's
// bars, and has no guards. Bare digits are another valid number's, with a digit for each guard.
// Each of two scratches turns 2 modules among the digits to paper.
pub type Print =
  | good
  | one_wrong_digit
  | random_bars
  | part_lost
  | part_doubled
  | strip
  | bare_digits
  | scratched

// What else is wrong with a row's scans, besides their scene and their glares. A row has just one.
pub type Hazard =
  // This many, which each darken 1 to 4 modules among the digits, in a new place in every scan.
  | specks(Size)
  // This many modules of it, on each side of the label.
  | lettering(Size)
  | hidden_end(EndFault)
  // It has a close number, and glares of its own. Either label may be read.
  | label_beside
  | turned(Stretch)

// What hides one end of the label, or the other, in every scan.
pub type EndFault = glare | leaves_for_paper | leaves_for_cardboard

// On a turned carton, each sweep shows only `size` modules of the label, and the next is further
// along. The rest of the label's length is something else.
pub data Stretch { size: Size, beyond: Beyond, replacement: Replacement? = none }

pub type Beyond = cardboard | paper | lettering

// Another label, which the second half of a slide runs over, and which may be read instead. Pieces
// of 115 modules share some or all of places 3 to 8, and `alike` has the first label's digits
// there. So has `nearly_alike`, except for one of those in places 4 to 7, which they always share.
pub type Replacement = unrelated | alike | nearly_alike

pub data Trial {
  name: Text,
  scene: Scene = wrapped,
  print: Print = :good,
  serials_below: Int = 100_000_000_000,
  // Each covers from a half to one and a half digits.
  glare_count: Size = 0,
  glares_move: Bool = true,
  glares_reach_ends: Bool = false,
  hazard: Hazard? = none,
  // How many sweeps over lettering alone come before each scan.
  stray_sweeps: Size = 0,
  joins_pieces: Bool = false,
  required_margin: Margin = carton.default_margin,
  least_read_percent: Int = 0,
  most_misread_in_10_000: Int = 0,
  // These wrong numbers are accepted as limits. They're counted in the row, but don't fail it.
  known_misreads: List<Text> = [],
  // These are the cartons that end as "mixed labels".
  most_mixed_in_10_000: Int = 10_000,
  // It takes thousands of cartons to judge this row, so it's left to slow/misreads.sh.
  is_long: Bool = false,
}

pub fn Trial.is_chosen_by(self, word: Str) -> Bool {
  if word.is_empty() { not @is_long } else { @name.contains(word) }
}

fn at_650(trial: Trial) -> Trial {
  Trial { ..trial, name: "650, {trial.name}", required_margin: 650, is_long: true }
}

// A speck can make a 0 look like a 1, and a low serial begins with a row of 0s.
fn with_low_serials(trial: Trial) -> Trial {
  Trial { ..trial, name: "{trial.name}, low", serials_below: 1_000_000 }
}

const one_speck = Trial { name: "1 moving speck", hazard: :specks(1), least_read_percent: 99 }

// Two specks can still spell another valid number, in a scan that's read alone, or on two digits
// that no scan shows clean.
const three_specks = Trial {
  name: "3 moving specks",
  hazard: :specks(3),
  least_read_percent: 94,
  most_misread_in_10_000: 5,
}

fn turned(size: Size, beyond: Beyond, least_read_percent: Int) -> Trial {
  Trial {
    name: "turned, {size}, {beyond.name}",
    hazard: :turned(Stretch { size, beyond }),
    joins_pieces: true,
    least_read_percent,
    is_long: size != 115,
  }
}

// Blur shouldn't make one label's pieces pass for two labels'.
fn blurred_pieces(beyond: Beyond) -> Trial {
  Trial {
    ..turned(115, beyond, 90),
    name: "blurred pieces, {beyond.name}",
    scene: Scene { ..wrapped, blur: 0.9 },
    most_mixed_in_10_000: 20,
  }
}

fn swapped(replacement: Replacement, beyond: Beyond, most_misread_in_10_000: Int) -> Trial {
  Trial {
    ..turned(115, beyond, 0),
    name: "swapped, {replacement.name}, {beyond.name}",
    hazard: :turned(Stretch { size: 115, beyond, replacement }),
    most_misread_in_10_000,
    is_long: true,
  }
}

pub const trials: List<Trial> = [
  Trial { name: "clean", scene: Scene {}, least_read_percent: 100 },
  Trial { name: "wrapped", least_read_percent: 100 },
  Trial {
    name: "8,192 samples",
    scene: Scene { ..wrapped, before: 5000, after: 3000 },
    least_read_percent: 99,
  },
  Trial { name: "blur of 1 module", scene: Scene { ..wrapped, blur: 1.0 }, least_read_percent: 95 },
  Trial { name: "noise of 15%", scene: Scene { ..wrapped, noise: 0.15 }, least_read_percent: 99 },
  Trial { name: "noise of 25%", scene: Scene { ..wrapped, noise: 0.25 }, least_read_percent: 85 },
  Trial {
    name: "width drifts by 20%",
    scene: Scene { ..wrapped, slant: 0.1, wrinkle: 0.1 },
    least_read_percent: 99,
  },
  Trial { name: "1 moving glare", glare_count: 1, least_read_percent: 99 },
  // In each of these, the same two digits are glared in every scan.
  Trial {
    name: "3 moving glares",
    glare_count: 3,
    least_read_percent: 95,
    known_misreads: ["166171348859", "252164110682"],
  },
  Trial {
    name: "3 glares anywhere",
    glare_count: 3,
    glares_reach_ends: true,
    least_read_percent: 65,
    most_misread_in_10_000: 1,
  },
  one_speck,
  with_low_serials(one_speck),
  three_specks,
  Trial { ..with_low_serials(three_specks), least_read_percent: 84, most_misread_in_10_000: 20 },
  Trial { name: "1 glare, stray sweeps", glare_count: 1, stray_sweeps: 3, least_read_percent: 99 },
  Trial {
    name: "lettered, clean",
    scene: Scene {},
    hazard: :lettering(400),
    least_read_percent: 100,
  },
  Trial { name: "lettered, wrapped", hazard: :lettering(400), least_read_percent: 99 },
  Trial {
    name: "lettered, blur of 1",
    scene: Scene { ..wrapped, blur: 1.0 },
    hazard: :lettering(400),
    least_read_percent: 95,
  },
  Trial {
    name: "lettered, noise of 25%",
    scene: Scene { ..wrapped, noise: 0.25 },
    hazard: :lettering(400),
    least_read_percent: 85,
  },
  Trial {
    name: "lettered, 3 glares",
    glare_count: 3,
    hazard: :lettering(400),
    least_read_percent: 90,
  },
  Trial {
    name: "end under a glare",
    hazard: :hidden_end(:glare),
    least_read_percent: 80,
    most_misread_in_10_000: 1,
  },
  Trial {
    name: "end missed, paper",
    hazard: :hidden_end(:leaves_for_paper),
    least_read_percent: 50,
    most_misread_in_10_000: 1,
  },
  Trial {
    name: "end missed, cardboard",
    hazard: :hidden_end(:leaves_for_cardboard),
    least_read_percent: 60,
    most_misread_in_10_000: 1,
  },
  Trial { name: "two labels, 3 glares", glare_count: 3, hazard: :label_beside, is_long: true },
  Trial { name: "1 fixed glare", glare_count: 1, glares_move: false },
  Trial { name: "a misprinted digit", print: :one_wrong_digit },
  // One check digit can't both restore a hidden digit and catch a wrong one.
  Trial {
    name: "a misprint and a glare",
    print: :one_wrong_digit,
    glare_count: 1,
    most_misread_in_10_000: 200,
  },
  Trial { name: "random bars", print: :random_bars },
  Trial { name: "a strip of dashes", print: :strip },
  Trial { name: "digits without guards", print: :bare_digits },
  // What's left of two digits can look like a misprint and a glare.
  Trial {
    name: "wrinkle hides a part",
    print: :part_lost,
    most_misread_in_10_000: 6,
    is_long: true,
  },
  Trial {
    name: "wrinkle doubles a part",
    print: :part_doubled,
    most_misread_in_10_000: 4,
    is_long: true,
  },
  Trial {
    name: "sharp wrinkle, doubled",
    scene: Scene {},
    print: :part_doubled,
    known_misreads: ["651409342902"],
    is_long: true,
  },
  Trial { name: "two scratches", print: :scratched, most_misread_in_10_000: 15, is_long: true },
  turned(115, :cardboard, 90),
  turned(115, :paper, 90),
  // Lettering can pass for the last digits and the far guard. The one known slide is of
  // 336502373813. Whether a run meets it depends on how many scans the cartons before it take.
  Trial { ..turned(115, :lettering, 80), known_misreads: ["336502373662"] },
  turned(100, :cardboard, 98),
  turned(100, :paper, 98),
  turned(100, :lettering, 90),
  turned(96, :cardboard, 96),
  turned(92, :cardboard, 50),
  turned(88, :cardboard, 0),
  blurred_pieces(:cardboard),
  blurred_pieces(:paper),
  swapped(:unrelated, :cardboard, 1),
  swapped(:alike, :cardboard, 900),
  swapped(:nearly_alike, :cardboard, 3),
  swapped(:nearly_alike, :lettering, 25),
  // What a higher margin does for two flaws at once, and what it costs the other cartons.
  at_650(Trial {
    name: "misprint, glare",
    print: :one_wrong_digit,
    glare_count: 1,
    most_misread_in_10_000: 2,
  }),
  at_650(Trial { name: "two scratches", print: :scratched, most_misread_in_10_000: 4 }),
  at_650(Trial { name: "clean", scene: Scene {}, least_read_percent: 99 }),
  at_650(Trial { name: "wrapped", least_read_percent: 99 }),
  at_650(Trial {
    name: "blur of 1",
    scene: Scene { ..wrapped, blur: 1.0 },
    least_read_percent: 95,
  }),
  at_650(Trial {
    name: "noise of 25%",
    scene: Scene { ..wrapped, noise: 0.25 },
    least_read_percent: 78,
  }),
  at_650(Trial { name: "1 moving glare", glare_count: 1, least_read_percent: 99 }),
  at_650(Trial { name: "3 moving glares", glare_count: 3, least_read_percent: 80 }),
]

// Sweeps that show no label at all.
pub data PrintTrial {
  name: Text,
  lettering: Lettering = Lettering {},
  scene: Scene = wrapped,
  most_mistaken_percent: Int = 1,
}

const fine = Lettering { strokes: (1, 3), gaps: (1, 4) }

pub const print_trials: List<PrintTrial> = [
  PrintTrial { name: "sharp lettering", scene: Scene {} },
  PrintTrial { name: "wrapped lettering" },
  PrintTrial { name: "bold lettering", lettering: Lettering { strokes: (6, 20), gaps: (6, 20) } },
  PrintTrial { name: "fine lettering", lettering: fine },
  PrintTrial {
    name: "fine, noise of 15%",
    lettering: fine,
    scene: Scene { ..wrapped, noise: 0.15 },
    most_mistaken_percent: 8,
  },
]
