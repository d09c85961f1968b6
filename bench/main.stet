// Times the reader on simulated scans.

import random { Rng }
import extra/timing

import carton { Number, Reader, ScanLimit, Verdict, max_samples }
import carton/simulation { Lettering, Scene }

// Returns scans of `size` samples, with a label in the middle or else only cardboard.
fn scans(size: Size, has_label: Bool, edit rng: Rng) -> timing.Inputs<List<u8>> {
  scene = Scene {
    samples_per_module: F64(size) / 332.0,
    blur: 0.6,
    noise: 0.05,
    slant: 0.05,
    wrinkle: 0.05,
    before: size / 4,
    after: size,
  }

  timing.inputs(List.filled_by(64, _ => {
    number = Number.from_serial(rng.below(100_000_000_000))
    modules = if has_label { carton.modules_of(number) } else { List.filled(1, false) }
    copy simulation.scan(modules, scene, edit rng)[..size]
  }))
}

// Returns scans of `size` samples at 4 to a module, which are all lettering but for any label.
fn lettered_scans(size: Size, has_label: Bool, edit rng: Rng) -> timing.Inputs<List<u8>> {
  timing.inputs(List.filled_by(64, _ => {
    var modules = simulation.letter(size / 4, Lettering {}, edit rng)
    if has_label {
      label = carton.modules_of(Number.from_serial(rng.below(100_000_000_000)))
      modules[size / 16..][..label.size].copy_from(label)
    }

    copy simulation.scan(modules, Scene { blur: 0.6, noise: 0.05 }, edit rng)[..size]
  }))
}

// A search for the slowest trace ended at this one, which repeats these counts of these levels. It
// passes for both guards, at several sizes, every 48 samples.
fn slowest_trace() -> List<u8> {
  runs: [(Size, u8); 7] = [(15, 203), (5, 139), (2, 123), (9, 52), (1, 180), (7, 181), (9, 129)]
  period = runs.flat_map(((count, level)) => List.filled(count, level))
  List.filled_by(max_samples, at => period[at % period.size])
}

// No margin is this large, so the reader searches each scan alone and then with the earlier ones.
// It's shown a flickering copy, since an exact repeat wouldn't be combined.
fn reader_that_has_seen(samples: [u8], scan_limit: ScanLimit?) -> Reader {
  var reader = Reader.new(10_000, scan_limit: scan_limit)
  _ = reader.add_scan(samples.map(sample => sample ^ 1))
  reader
}

// Returns scans of `size` samples, with 115 modules from one end of a label among cardboard.
fn pieces(size: Size, edit rng: Rng) -> timing.Inputs<List<u8>> {
  scene = Scene { blur: 0.6, noise: 0.05, before: size / 4, after: size }
  timing.inputs(List.filled_by(64, _ => {
    modules = carton.modules_of(Number.from_serial(rng.below(100_000_000_000)))
    copy simulation.scan(modules[..115], scene, edit rng)[..size]
  }))
}

fn add_to_new_reader(samples: [u8], joins_pieces: Bool) -> Verdict {
  var reader = Reader.new(joins_pieces: joins_pieces)
  reader.add_scan(samples)
}

fn main() {
  var rng = random.new(1)
  short = scans(1024, has_label: true, edit rng)
  long = scans(max_samples, has_label: true, edit rng)
  bare = scans(max_samples, has_label: false, edit rng)
  lettered = lettered_scans(4096, has_label: true, edit rng)
  lettering = lettered_scans(max_samples, has_label: false, edit rng)
  slowest = timing.inputs([slowest_trace()])
  piece = pieces(1024, edit rng)
  report = timing.run((edit bench) => {
    bench.time("1,024 samples", short, samples => carton.read_scan(samples))
    bench.time("8,192 samples", long, samples => carton.read_scan(samples))
    bench.time("8,192 samples, no label", bare, samples => carton.read_scan(samples))
    bench.time("4,096 samples, lettered", lettered, samples => carton.read_scan(samples))
    bench.time("8,192 samples of lettering", lettering, samples => carton.read_scan(samples))
    bench.time("the slowest known trace", slowest, samples => carton.read_scan(samples))
    limits: [(Str, ScanLimit?); 3] = [("combined", none), ("counted", 3), ("given up on", 2)]
    for (name, scan_limit) in limits {
      bench.time_with_setup(
        "8,192 samples, {name}",
        long,
        samples => (reader_that_has_seen(samples, scan_limit), copy samples),
        (take pair) => pair.0.add_scan(pair.1),
      )
    }

    for (name, inputs) in [
      ("label", short),
      ("piece", piece),
      ("cardboard", bare),
      ("lettering", lettering),
      ("slowest", slowest),
    ] {
      bench.time("{name}, not joining", inputs, samples => add_to_new_reader(samples, false))
      bench.time("{name}, joining", inputs, samples => add_to_new_reader(samples, true))
    }
  })

  Console.print(report.text())
}
