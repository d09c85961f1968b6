// Combines a carton's scans into one line that's clearer than any of them.
//
// Each scan is bent along its best path, so that its digits lie where the first scan's do, and the
// lines are averaged. Adding up the scans' costs would be simpler, but then enough copies of one
// doubtful scan would reach any margin. In an average, only the errors that differ from scan to
// scan fade away.
//
// The first scan is kept as it is. Straightening it would smooth it, and favor the number that it
// was straightened for, so that a copy of it would gain up to half of the default margin.

import ../label { may_be_a_glared_one }
import ../number { digit_count }
import ./decoding { Decoded }
import ./disputes { Poll }
import ./fits { cheapest_digit }
import ./line { Line, layer_start, line_size, points_per_module }
import ./looks { Look, Looks, votes_in }
import ./recognizing { guards_in_view }
import ./repeats { Fingerprint, History, fingerprint_of, max_kept_count }
import ./trellis { Cost, Offset, Ranking, band_size }

// The start guard, a digit or the stop guard.
type Step = Int where 0 <= it <= digit_count + 1

pub type Blend {
  pub readonly mean: Line = [0.0; line_size],
  weights: Line = [0.0; line_size],
  // The first scan's path.
  offsets: [Offset; digit_count + 1] = [0; digit_count + 1],
  pub readonly poll: Poll = Poll.new(),
  history: History = History.new(),
}
  claim @history.count <= max_kept_count

pub fn Blend.new() -> Blend {
  claim result.scan_count() == 0

  Blend {}
}

pub fn Blend.scan_count(self) -> Int { @history.count }

// A path that touches the edge of the band may have lost a label that drifted further. It then
// bends some bars into other digits, which would look all the more convincing once they're in line.
pub fn can_blend(scan: Decoded) -> Bool {
  scan.ranking.offsets.all(offset => 0 < offset < band_size - 1) and twelve_digits_fit(scan.ranking)
}

// Less than half a digit, in points.
const max_misfit = 4 * points_per_module

// Whether twelve digits as wide as the clear ones would reach from guard to guard. If a crease has
// hidden a part of the label, or a wrinkle shows one twice, the path makes up the difference where
// it fits badly. The digits beside there are then clear, but may be a place out.
fn twelve_digits_fit(ranking: Ranking) -> Bool {
  costs = ranking.step_costs[1..=digit_count]
  var clear_count = 0, clear_drift = 0
  for at, cost in costs {
    if costs.all(other => cost < other + much_worse) {
      clear_count += 1
      clear_drift += ranking.offsets[at + 1] - ranking.offsets[at]
    }
  }

  drift = ranking.offsets[digit_count] - ranking.offsets[0]
  (digit_count * clear_drift - clear_count * drift).abs() < clear_count * max_misfit
}

// The rest of a trace adds nothing to an average, so only its label's line tells a repeat.
fn line_fingerprint(line: Line) -> Fingerprint { fingerprint_of(line, level => u64(level.bits())) }

pub spec fn Blend.remembers(self, scan: Decoded) -> Bool {
  @history.has(line_fingerprint(scan.line))
}

// A repeat is left out. It shows nothing new, and yet it would shift the average, perhaps over the
// margin.
pub fn Blend.add(edit self, scan: Decoded, looks: Looks) {
  claim if (old self).remembers(scan) or (old self).scan_count() == max_kept_count {
    identical(self, old self)
  } else {
    @history.has_added(line_fingerprint(scan.line), old @history)
  }

  fingerprint = line_fingerprint(scan.line)
  if not @history.admits(fingerprint) { return }
  if @scan_count() == 0 { @offsets = scan.ranking.offsets }
  @history.add(fingerprint)
  @poll.add(votes_in(looks))
  for step, weight in step_weights(scan.ranking, looks) {
    if weight is some(given) { @average_in(scan, step, given) }
  }
}

// What `add` makes of a blend, for claims.
pub fn Blend.plus(self, scan: Decoded, looks: Looks) -> Blend {
  var blend = self
  blend.add(scan, looks)
  blend
}

// Bends one of the scan's stretches to where the first scan has it, and takes it into the mean.
fn Blend.average_in(edit self, scan: Decoded, step: Step, weight: F32) {
  // Along a digit, the shift changes evenly. A guard and what lies beyond it just move as a whole.
  offsets = scan.ranking.offsets
  (from, to) = (max(step - 1, 0), min(step, digit_count))
  (first_shift, last_shift) = (offsets[from] - @offsets[from], offsets[to] - @offsets[to])
  start = if step == 0 { 0 } else { layer_start(from) + @offsets[from] }
  end = if step > digit_count { line_size } else { layer_start(to) + @offsets[to] }
  for point in start..end {
    along = F32(point - start) / F32(end - start)
    shift = F32(first_shift) + along * F32(last_shift - first_shift)
    level = level_at(scan.line, F32(point) + shift)
    @weights[point] += weight
    @mean[point] += (level - @mean[point]) * (weight / @weights[point])
  }
}

// How much each of a scan's stretches counts for, or none if it's to be left out.
fn step_weights(ranking: Ranking, looks: Looks) -> [F32?; digit_count + 2] {
  has_both_guards = guards_in_view(ranking) == 2
  var weights: [F32?; digit_count + 2] = [none; digit_count + 2]
  for step, cost in ranking.step_costs {
    if may_be_misplaced(step, ranking.step_costs) { continue }
    is_digit = 1 <= step <= digit_count
    weights[step] = if is_digit {
      digit_weight(cost, looks[step - 1], has_both_guards)
    } else {
      weight_of(cost)
    }
  }

  weights
}

// A digit that the checksum refuses is weighed by how well it fits all the same. But with a guard
// hidden, it has more likely slipped by a place, so it has the cost that the best path paid.
fn digit_weight(path_cost: Cost, look: Look, has_both_guards: Bool) -> F32 {
  own_cost = look.costs[cheapest_digit(look.costs)]
  weight_of(if has_both_guards { min(path_cost, own_cost) } else { path_cost })
    * lookalike_weight(look)
}

// A stretch counts for more the better it fits, so a scan that shows a digit well outweighs several
// that have a glare there.
fn weight_of(cost: Cost) -> F32 { (F32(cost) / -128.0).exp2() }

// A lookalike fits just as well as the digit that's printed, so only the light can weigh them. A 0
// or a 2 outweighs a 1 if it can't be glared, and gives way if it obviously is.
fn lookalike_weight(look: Look) -> F32 {
  if look.vote.certain_of is not none { return 8.0 }
  if look.glare is :obvious and may_be_a_glared_one(cheapest_digit(look.costs)) {
    return 1.0 / 16.0
  }

  1.0
}

// A stretch that costs this much more than another leaves four times as much unexplained.
const much_worse = 256

// If a guard is hidden, a digit may have been taken for it. The path then makes up the distance
// where it fits badly, and the digits beyond there are clear but in the wrong places. So a stretch
// needs both guards, or a clear way to one of them.
fn may_be_misplaced(step: Step, costs: [Cost; digit_count + 2]) -> Bool {
  limit = costs[step] + much_worse
  (costs[0] >= limit or costs[digit_count + 1] >= limit)
    and costs[..step].any(cost => cost >= limit)
    and costs[step..].any(cost => cost >= limit)
}

// Beyond its ends, a line is taken to go on as it ended.
fn level_at(line: Line, position: F32) -> F32 {
  left = position.to_int_clamped(0, line_size - 2)
  line[left] + (position - F32(left)).clamp(0.0, 1.0) * (line[left + 1] - line[left])
}
