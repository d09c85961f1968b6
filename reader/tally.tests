import ./upright { upright }

fn trace(level: Int) -> Upright { upright([u8(level), 200, 210]) }

test "a tally remembers just the last 32 traces that it counted" {
  count = each(0, 1, 32, 33, 70)
  var tally = Tally.new()
  for level in 0..count { tally.add(trace(level)) }
  expect tally.count == count
  for level in 0..80 {
    expect tally.remembers(trace(level)) == (count - 32 <= level < count)
  }
}

test "a repeat may run the other way, but has to have the same samples" {
  var tally = Tally.new()
  tally.add(upright([30, 200, 210]))
  expect tally.remembers(upright([210, 200, 30]))
  expect not tally.remembers(upright([30, 201, 210]))
  expect not tally.remembers(upright([30, 200, 210, 210]))
}
