// Combines a carton's scans into one line that's clearer than any of them.
//
// Each scan is straightened along its best path, so that its digits lie where they would on an
// evenly printed label, and the lines are averaged. Adding up the scans' costs would be simpler,
// but then enough copies of one doubtful scan would reach any margin. In an average, only the
// errors that differ from scan to scan fade away.

import ../number { digit_count }
import ./decoding { Decoded }
import ./line { Line, digit_points, layer_start, line_size }
import ./trellis { Cost, band_size }

pub type Blend {
  totals: Line = [0.0; line_size],
  weights: Line = [0.0; line_size],
  pub readonly scan_count: Int = 0,
}

pub fn Blend.new() -> Blend { Blend {} }

// A path that touches the edge of the band may have lost a label that drifted further. It then
// bends some bars into other digits, which would look all the more convincing once straightened.
pub fn can_blend(scan: Decoded) -> Bool {
  scan.ranking.offsets.all(offset => 0 < offset < band_size - 1)
}

pub fn Blend.add(edit self, scan: Decoded) {
  offsets = scan.ranking.offsets
  var weights = [F32(0); digit_count + 2]
  for step, cost in scan.ranking.step_costs { weights[step] = weight_of(cost) }

  for point in 0..line_size {
    // Along a digit, the offset changes evenly. A guard and what lies beyond it just move as a
    // whole.
    distance = point - layer_start(0) - band_size / 2
    step = (distance.floor_div(digit_points) + 1).clamp(0, digit_count + 1)
    (from, to) = (offsets[max(step - 1, 0)], offsets[min(step, digit_count)])
    along = F32(distance.floor_mod(digit_points)) / F32(digit_points)
    shift = F32(from - band_size / 2) + along * F32(to - from)

    @totals[point] += weights[step] * level_at(scan.line, F32(point) + shift)
    @weights[point] += weights[step]
  }

  @scan_count += 1
}

pub fn Blend.mean(self) -> Line {
  require @scan_count > 0

  var line: Line = [0.0; line_size]
  for point in 0..line_size { line[point] = @totals[point] / @weights[point] }
  line
}

// A stretch counts for more the better it fits, so a scan that shows a digit well outweighs several
// that have a glare there.
fn weight_of(cost: Cost) -> F32 { (F32(cost) / -128.0).exp2() }

// Beyond its ends, a line is taken to go on as it ended.
fn level_at(line: Line, position: F32) -> F32 {
  left = position.to_int_clamped(0, line_size - 2)
  line[left] + (position - F32(left)).clamp(0.0, 1.0) * (line[left + 1] - line[left])
}
