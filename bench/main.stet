// Times the reader on simulated scans.

import random { Rng }
import extra/timing

import carton { Number, Reader, max_samples }
import carton/simulation { Scene }

// Returns scans of `size` samples, with a label in the middle or else only cardboard.
fn scans(size: Size, has_label: Bool, edit rng: Rng) -> timing.Inputs<List<u8>> {
  scene = Scene {
    samples_per_module: F64(size) / 332.0,
    blur: 0.6,
    noise: 0.05,
    slant: 0.05,
    wrinkle: 0.05,
    before: size / 4,
    after: size,
  }

  timing.inputs(List.filled_by(64, _ => {
    number = Number.from_serial(rng.below(100_000_000_000))
    modules = if has_label { carton.modules_of(number) } else { List.filled(1, false) }
    copy simulation.scan(modules, scene, edit rng)[..size]
  }))
}

// No margin is this large, so the reader searches each scan alone and then with the earlier ones.
fn reader_that_has_seen(samples: [u8]) -> Reader {
  var reader = Reader.new(10_000)
  _ = reader.add_scan(samples)
  reader
}

fn main() {
  var rng = random.new(1)
  short = scans(1024, has_label: true, edit rng)
  long = scans(max_samples, has_label: true, edit rng)
  bare = scans(max_samples, has_label: false, edit rng)
  report = timing.run((edit bench) => {
    bench.time("1,024 samples", short, samples => carton.read_scan(samples))
    bench.time("8,192 samples", long, samples => carton.read_scan(samples))
    bench.time("8,192 samples, no label", bare, samples => carton.read_scan(samples))
    bench.time_with_setup(
      "8,192 samples, combined",
      long,
      samples => (reader_that_has_seen(samples), copy samples),
      (take pair) => pair.0.add_scan(pair.1),
    )
  })

  Console.print(report.text())
}
