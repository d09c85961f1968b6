// Finds where in a trace a label may be, among other print, at any size.
//
// Both ends of a label look alike from outside: a quiet zone, a wide bar and a space. For each size
// of module, this scores every place as such a mark, and finds the best pair of marks that are a
// label's length apart. Larger sizes are tried on the trace at half its resolution, then a quarter,
// and so on, so all of them together take only twice as long as the first few.

part guards

import ../label { End, label_modules }
import ./line { Span, has_room, max_samples }

// How many of the strongest pairs are given. These can find a label with a glare on a guard.
const strongest_count = 3

// The sizes of module that are tried at each resolution, in quarters of a cell.
type Quarters = Int where 8 <= it <= 14

const module_sizes: [Quarters; 4] = [8, 10, 12, 14]

type Zoom = Int where it is 1 | 2 | 4 | 8 | 16 | 32 | 64

// At a lower resolution than these, even the longest trace has no room for a label, or for a piece
// of one.
const zooms: [Zoom; 5] = [1, 2, 4, 8, 16]
const piece_zooms: [Zoom; 7] = [1, 2, 4, 8, 16, 32, 64]

// How far a label's length may be from what the size of its marks suggests.
const length_slack_percent = 15

// Places are scored this many at a time.
const block_size = 16

// A number of cells, or a place between two.
type Place = Int where 0 <= it <= max_samples

type Scores = [F32; block_size]
type Total = i32 where it >= 0

// Running totals of the samples and of their squares, up to each cell of `zoom` samples.
data Cells {
  count: Place,
  zoom: Zoom = 1,
  sums: [Total; max_samples + 1] = [0; max_samples + 1],
  squares: [Total; max_samples + 1] = [0; max_samples + 1],
} where count * zoom <= max_samples

// The parts of a mark, in cells. It takes only six modules of the quiet zone, which leaves room for
// a size that's a little too large.
data Mark { quiet: Place, bar: Place, space: Place }

fn Mark.new(quarters: Quarters) -> Mark {
  Mark { quiet: 6 * quarters / 4, bar: 5 * quarters / 4, space: 3 * quarters / 4 }
}

fn Mark.size(self) -> Size { @quiet + @bar + @space }

// Where a label may be. The strength is the product of its two marks' strengths.
pub data Candidate { span: Span, strength: F32 }

// Returns the strongest first. No two are nearly the same.
pub fn strongest_candidates(samples: [u8]) -> [Candidate?; strongest_count] {
  require samples.size <= max_samples

  claim all_have_room(result, samples.size)

  var cells = Cells.of(samples)
  var candidates: [Candidate?; zooms.size * module_sizes.size] =
    [none; zooms.size * module_sizes.size]
  for level, zoom in zooms {
    invariant cells.count * cells.zoom <= samples.size
    invariant all_have_room(candidates, samples.size)

    if zoom > cells.zoom { cells.halve() }
    for at, quarters in module_sizes {
      candidates[level * module_sizes.size + at] = best_pair(cells, quarters)
    }
  }

  var strongest: [Candidate?; strongest_count] = [none; strongest_count]
  for at in 0..strongest_count {
    invariant all_have_room(candidates, samples.size) and all_have_room(strongest, samples.size)

    strongest[at] = take_best(edit candidates)
  }

  strongest
}

spec fn all_have_room(candidates: [Candidate?], sample_count: Size) -> Bool {
  every each in candidates {
    if each is some(candidate) { has_room(candidate.span, sample_count) }
  }
}

fn Cells.of(samples: [u8]) -> Cells {
  require samples.size <= max_samples

  var cells = Cells { count: samples.size }
  var sum = 0, squares = 0
  for at, sample in samples {
    sum += sample
    squares += Int(sample) * sample
    (cells.sums[at + 1], cells.squares[at + 1]) = (i32(sum), i32(squares))
  }

  cells
}

fn Cells.halve(edit self) {
  require @zoom < 64

  @count /= 2
  @zoom *= 2
  for at in 0..=@count {
    (@sums[at], @squares[at]) = (@sums[2 * at], @squares[2 * at])
  }
}

// Removes the best candidate, along with those that found the same place at another size.
fn take_best(edit candidates: [Candidate?]) -> Candidate? {
  claim if result is some(best) {
    any each in old candidates { identical(each, best) }
  }

  claim every at, each in candidates { each is none or identical(each, (old candidates)[at]) }

  at = try candidates.find_max_by(candidate => candidate?.strength else 0.0)
  best = try candidates[at]
  for edit candidate in candidates {
    span = candidate?.span else continue
    if is_near(best.span, span) { candidate = none }
  }

  best
}

// Whether each end of b is within two modules of a's.
pub fn is_near(a: Span, b: Span) -> Bool {
  max((a.start - b.start).abs(), (a.end - b.end).abs()) <= 2 * (a.end - a.start) / label_modules
}

simd fn best_pair(cells: Cells, quarters: Quarters) -> Candidate? {
  claim if result is some(best) { has_room(best.span, cells.count * cells.zoom) }

  mark = Mark.new(quarters)

  // How far the closing mark begins after the opening one does.
  distance = label_modules * quarters / 4 + mark.quiet - mark.bar - mark.space
  slack = distance * length_slack_percent / 100
  if cells.count < distance - slack { return none }

  // The last block overlaps the one before it, so that it ends with the trace.
  last_start = cells.count - mark.size() - (block_size - 1)
  block_count = last_start.ceil_div(block_size) + 1
  var openings = [F32(0); max_samples / block_size], closings = [F32(0); max_samples / block_size]
  var best_closing: F32 = 0.0
  for block in 0..block_count {
    (opening, closing) = score_block(cells, mark, min(block * block_size, last_start), :strength)
    (openings[block], closings[block]) = (highest(opening), highest(closing))
    if closings[block] > best_closing { best_closing = closings[block] }
  }

  nearest = (distance - slack) / block_size
  furthest = (distance + slack).ceil_div(block_size)
  var score: F32 = 0.0, pair = (0, 0)
  for left in 0..block_count {
    invariant score == 0.0 or 0 <= pair.0 and pair.0 + nearest <= pair.1 < block_count

    // Most openings are too weak to win with any partner.
    if openings[left] * best_closing <= score { continue }
    for right in left + nearest..min(left + furthest + 1, block_count) {
      invariant score == 0.0 or 0 <= pair.0 and pair.0 + nearest <= pair.1 < block_count

      product = openings[left] * closings[right]
      if product > score { (score, pair) = (product, (left, right)) }
    }
  }

  if score == 0.0 { return none }
  left = min(pair.0 * block_size, last_start)
  right = min(pair.1 * block_size, last_start)
  start = left + place_of_highest(score_block(cells, mark, left, :strength).0) + mark.quiet
  end = right
    + place_of_highest(score_block(cells, mark, right, :strength).1)
    + mark.space
    + mark.bar
  span = Span { start: start * cells.zoom, end: end * cells.zoom }
  if has_room(span, cells.count * cells.zoom) { Candidate { span, strength: score } } else { none }
}

// A mark's shape is the share of its window's variation that a dark bar explains, whatever its size
// and contrast. Its strength is that explained variation, which favors dark and large marks, times
// the square of its shape.
type Measure = shape | strength

// Scores the windows that begin at each cell of a block, as opening marks and as closing ones.
inline fn score_block(cells: Cells, mark: Mark, first: Size, measure: Measure) -> (Scores, Scores) {
  sample_count = F32(mark.size() * cells.zoom)
  bar_share = F32(mark.bar) / F32(mark.size())
  scale = 1.0 / (sample_count * bar_share * (1.0 - bar_share))
  mean_scale = 1.0 / sample_count

  sums = window_totals(cells.sums, first, mark.size())
  squares = window_totals(cells.squares, first, mark.size())
  opening_bars = window_totals(cells.sums, first + mark.quiet, mark.bar)
  closing_bars = window_totals(cells.sums, first + mark.space, mark.bar)

  var opening: Scores = [0.0; block_size], closing: Scores = [0.0; block_size]
  for k in 0..block_size {
    // One level of noise is added for each sample, so that a flat window doesn't divide by 0.
    per_variation = 1.0 / (squares[k] - sums[k] * sums[k] * mean_scale + sample_count)
    opening[k] = mark_score(sums[k] * bar_share - opening_bars[k], scale, per_variation, measure)
    closing[k] = mark_score(sums[k] * bar_share - closing_bars[k], scale, per_variation, measure)
  }

  (opening, closing)
}

inline fn mark_score(darkness: F32, scale: F32, per_variation: F32, measure: Measure) -> F32 {
  explained = if darkness > 0.0 { darkness * darkness * scale } else { 0.0 }
  share = explained * per_variation
  match measure {
    :shape => share
    :strength => explained * share * share
  }
}

inline fn window_totals(totals: [Total], first: Size, size: Size) -> Scores {
  starts = totals[first..][..block_size]
  ends = totals[first + size..][..block_size]
  var windows: Scores = [0.0; block_size]
  for k in 0..block_size { windows[k] = F32(ends[k] - starts[k]) }
  windows
}

inline fn highest(scores: Scores) -> F32 {
  var bits: u32 = 0

  // Floats that aren't negative are in the same order as their bits, which can be compared in
  // vectors.
  for k in 0..block_size { bits = max(bits, scores[k].bits()) }
  F32.from_bits(bits)
}

fn place_of_highest(scores: Scores) -> Size {
  claim result < block_size

  scores.find_max_by(score => score) else panic("a block isn't empty")
}
