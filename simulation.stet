// A simulated scanner, for trying the reader without a conveyor.

pub module

must only panic explicitly

import math { tau }
import random { Rng }

// The defaults are a clean, sharp scan of a label and nothing else.
pub data Scene {
  samples_per_module: F64 = 4.0,
  // The standard deviation of the scanner's spot, in modules.
  blur: F64 = 0.1,
  // The standard deviation of each sample's error, as a share of the label's contrast.
  noise: F64 = 0.0,
  // Modules are this share narrower at one end, and wider at the other, as on a turned carton.
  slant: F64 = 0.0,
  // Modules get narrower and wider by up to this share, in waves at random places.
  wrinkle: F64 = 0.0,
  // The light falls by up to this share, in one slow wave.
  shadow: F64 = 0.0,
  // Reflections from the wrap, each of which washes out a part of the label.
  glares: List<Glare> = [],
  // How many samples of printed cardboard come before the label, and after it.
  before: Size = 0,
  after: Size = 0,
} where samples_per_module > 0.0 and blur > 0.0 and slant.abs() + wrinkle.abs() < 1.0

// These are measured in modules, from the start of the first quiet zone.
pub data Glare { start: F64, width: F64 }

// The least and greatest widths of its strokes, and of the gaps between them, in modules.
pub data Lettering { strokes: (Size, Size) = (3, 6), gaps: (Size, Size) = (3, 12) }
  where 1 <= strokes.0 <= strokes.1 and gaps.0 <= gaps.1

// Returns this many modules of lettering, to scan alone or beside a label's.
pub fn letter(module_count: Size, lettering: Lettering, edit rng: Rng) -> List<Bool> {
  var modules = List<Bool>()
  while modules.size < module_count {
    modules.grow_by(rng.between(lettering.gaps.0, lettering.gaps.1), false)
    modules.grow_by(rng.between(lettering.strokes.0, lettering.strokes.1), true)
  }

  modules.truncate(module_count)
  modules
}

const ink = 30.0
const cardboard = 120.0
const paper = 210.0
const washed_out = 255.0

// A sample gathers light from its whole width, which spreads it by this standard deviation.
const sample_blur = 0.29

// The scan would have more samples than a list can hold.
pub data SceneTooLarge {}

SceneTooLarge is Shown {
  fn text(self) -> Text { "the scene is too large to draw" }
}

const max_list_size = 1 << 48

// Returns one scan of the modules, from first to last. A dark module is true.
pub fn scan(modules: [Bool], scene: Scene, edit rng: Rng) -> List<u8> fails SceneTooLarge {
  claim terminates

  edges = module_edges(modules.size, scene, edit rng)
  label_end = edges[modules.size]
  size = label_end.ceil().to_int(0, max_list_size) else fail SceneTooLarge {}
  if scene.after > max_list_size - size { fail SceneTooLarge {} }

  var light = List.filled(size + scene.after, paper)
  spot = (scene.blur * scene.samples_per_module).hypot(sample_blur)
  for at, is_dark in modules {
    if is_dark {
      add_band(edit light, edges[at], edges[at + 1], ink - paper, spot)
    }
  }

  add_cardboard(edit light, 0.0, edges[0], spot, scene, edit rng)
  add_cardboard(edit light, label_end, F64(light.size), spot, scene, edit rng)

  var glare = List.filled(light.size, 0.0)
  for each in scene.glares {
    start = edges[0] + each.start * scene.samples_per_module
    end = start + each.width * scene.samples_per_module
    add_band(edit glare, start, end, 1.0, scene.samples_per_module)
  }

  // A shadow's wave is as long as the label, which may have no length at all.
  shadow_size = max(label_end - edges[0], 1.0)
  shadow_phase = tau * rng.float()
  var samples = List<u8>()
  for at, level in light {
    wave = (tau * F64(at) / shadow_size + shadow_phase).sin()
    lit = level * (1.0 - scene.shadow * (1.0 + wave) / 2.0)
    seen = lit + min(glare[at], 1.0) * (washed_out - lit)
    noisy = seen + scene.noise * (paper - ink) * rng.normal()
    samples.push(u8(noisy.round().to_int_clamped(0, 255)))
  }

  samples
}

// Returns where each module begins, in samples, and then where the last one ends.
fn module_edges(count: Size, scene: Scene, edit rng: Rng) -> List<F64> {
  claim result.size == count + 1

  wrinkle_modules = 25.0 + 50.0 * rng.float()
  wrinkle_phase = tau * rng.float()
  var edge = F64(scene.before) + rng.float()
  var edges: List<F64> = [edge]
  for at in 0..count {
    slant = scene.slant * (2.0 * (F64(at) + 0.5) / F64(count) - 1.0)
    wrinkle = scene.wrinkle * (tau * F64(at) / wrinkle_modules + wrinkle_phase).sin()
    edge += scene.samples_per_module * (1.0 + slant + wrinkle)
    edges.push(edge)
  }

  edges
}

// Covers the paper from start to end with cardboard that has strokes of print on it.
fn add_cardboard(edit light: [F64], start: F64, end: F64, spot: F64, scene: Scene, edit rng: Rng) {
  if end - start < 1.0 { return }
  add_band(edit light, start, end, cardboard - paper, spot)
  var at = start

  // Print that's too fine to advance would never reach the end, so there's at most a stroke a
  // sample.
  for _ in 0..=light.size {
    stroke_start = at + scene.samples_per_module * (1.0 + 20.0 * rng.float())
    at = stroke_start + scene.samples_per_module * (1.0 + 6.0 * rng.float())
    if at > end { return }
    add_band(edit light, stroke_start, at, ink - cardboard, spot)
  }
}

// Adds a level to the samples from start to end, as it's seen through a Gaussian spot.
fn add_band(edit light: [F64], start: F64, end: F64, level: F64, spot: F64) {
  first = (start - 4.0 * spot).to_int_clamped(0, light.size)
  last = (end + 4.0 * spot + 1.0).to_int_clamped(0, light.size)
  scale = spot * 2.0.sqrt()
  for at in first..last {
    center = F64(at) + 0.5
    light[at] += level * (((center - start) / scale).erf() - ((center - end) / scale).erf()) / 2.0
  }
}
