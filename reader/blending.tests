import ../number { Number }

fn scan_with(line: Line, offsets: [Offset; 13], cost: Cost) -> Decoded {
  ranking = Ranking {
    best: Number.from_serial(0),
    offsets,
    step_costs: [cost; 14],
    cost: 0,
    runner_up_cost: 0,
  }

  Decoded { line, ranking }
}

// Each point of this line says where it came from.
fn ramp() -> Line {
  var line: Line = [0.0; line_size]
  for point in 0..line_size { line[point] = F32(point) }
  line
}

// These leave each stretch with the weight that its cost gives it.
const no_looks: Looks = [Look { costs: [1023; 10] }; 12]

const drifting: [Offset; 13] = [14, 16, 20, 22, 22, 19, 15, 12, 10, 11, 13, 16, 18]

test "the first scan is kept as it is" {
  var blend = Blend.new()
  blend.add(scan_with(ramp(), drifting, 100), no_looks)
  expect blend.mean == ramp()
}

test "each boundary is moved to its place in the first scan" {
  first: [Offset; 13] = each([16; 13], [16, 15, 15, 12, 9, 9, 13, 17, 20, 20, 21, 19, 16])
  var blend = Blend.new()
  blend.add(scan_with([0.0; line_size], first, 100), no_looks)
  blend.add(scan_with(ramp(), drifting, 100), no_looks)
  line = blend.mean.map(level => 2.0 * level)
  for layer, offset in drifting {
    expect line[layer_start(layer) + first[layer]].is_near(F32(layer_start(layer) + offset), 0.001)
  }

  // Halfway along the second digit, the offset is halfway from 16 to 20.
  expect line[layer_start(1) + first[1] + 15].is_near(F32(layer_start(1) + 18 + 15), 0.001)
  expect line[0] == 0.0 and line[line_size - 1].is_near(F32(line_size - 1), 0.001)
}

test "a scan that leaves half as much unexplained counts double" {
  var blend = Blend.new()
  blend.add(scan_with([3.0; line_size], [16; 13], 100), no_looks)
  blend.add(scan_with([0.0; line_size], [16; 13], 228), no_looks)
  expect blend.mean.all(level => level.is_near(2.0, 0.001))
}

test "a scan whose path touches the edge of the band is left out" {
  expect can_blend(scan_with([0.0; line_size], [each(1, 30); 13], 100))
  expect not can_blend(scan_with([0.0; line_size], [each(0, 31); 13], 100))
}

test "a scan is left out if twelve of its clear digits wouldn't reach from guard to guard" {
  // The last three digits fit badly. The clear ones are all even, or all a point too wide.
  stretch = each(0, 1)
  misfit = each(-12, -9, 0, 9, 12)
  var scan = scan_with([0.0; line_size], [if misfit < 0 { 14 } else { 4 }; 13], 100)
  scan.ranking.step_costs[10..13].fill(100 + 256)
  for at in 0..12 {
    scan.ranking.offsets[at + 1] = scan.ranking.offsets[at]
      + stretch
      + if at < 9 { 0 } else { misfit / 3 }
  }

  expect can_blend(scan) == (misfit.abs() < 12)
}

test "a repeat of any of the last 32 scans is left out" {
  scans = List.filled_by(33, at => scan_with([F32(at); line_size], [16; 13], 100))
  var blend = Blend.new()
  for scan in scans { blend.add(scan, no_looks) }
  expect blend.scan_count() == 33

  before = blend
  for scan in scans[1..] { blend.add(scan, no_looks) }
  expect blend == before
}

test "scans that differ at just one point are both counted" {
  var other = ramp()
  other[each(0, 1, 230, line_size - 1)] += 0.5
  var blend = Blend.new()
  blend.add(scan_with(ramp(), drifting, 100), no_looks)
  blend.add(scan_with(other, drifting, 100), no_looks)
  expect blend.scan_count() == 2
}

// A # is a stretch that fits badly, and a ? is one that may be misplaced.
test "a stretch needs both guards, or a clear way to one of them" {
  pattern = each(
    "..............",
    "..##....##....",
    "###...........",
    "...##????????#",
    "#???#.........",
    "#????????????#",
  )
  var costs: [Cost; 14] = [0; 14]
  for at, mark in pattern.bytes {
    costs[at] = if mark == '#' { 406 } else { 150 }
  }

  for at, mark in pattern.bytes { expect may_be_misplaced(at, costs) == (mark == '?') }
}
