import ../number { Number }
import ./trellis { Offset, Ranking }

fn scan_with(line: Line, offsets: [Offset; 13], cost: Cost) -> Decoded {
  ranking = Ranking {
    best: Number.from_serial(0),
    offsets,
    step_costs: [cost; 14],
    cost: 0,
    runner_up_cost: 0,
  }

  Decoded { line, ranking }
}

test "straightening moves each boundary to its even place" {
  offsets: [Offset; 13] = [14, 16, 20, 22, 22, 19, 15, 12, 10, 11, 13, 16, 18]
  var blend = Blend.new()

  // Each point of this line says where it came from.
  var ramp: Line = [0.0; line_size]
  for point in 0..line_size { ramp[point] = F32(point) }
  blend.add(scan_with(ramp, offsets, 100))
  line = blend.mean()
  for layer, offset in offsets {
    expect line[layer_start(layer) + 16].is_near(F32(layer_start(layer) + offset), 0.001)
  }

  // Halfway along the second digit, the offset is halfway from 16 to 20.
  expect line[layer_start(1) + 16 + 15].is_near(F32(layer_start(1) + 18 + 15), 0.001)
  expect line[0] == 0.0 and line[line_size - 1].is_near(F32(line_size - 1), 0.001)
}

test "a scan that leaves half as much unexplained counts double" {
  var blend = Blend.new()
  blend.add(scan_with([3.0; line_size], [16; 13], 100))
  blend.add(scan_with([0.0; line_size], [16; 13], 228))
  expect blend.mean().all(level => level.is_near(2.0, 0.001))
}

test "a scan whose path touches the edge of the band is left out" {
  expect can_blend(scan_with([0.0; line_size], [each(1, 30); 13], 100))
  expect not can_blend(scan_with([0.0; line_size], [each(0, 31); 13], 100))
}
