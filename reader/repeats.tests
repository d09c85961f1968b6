import ./upright { upright }

fn fingerprint(samples: [u8]) -> Fingerprint { upright(samples).fingerprint() }

test "a history remembers just the last 32 traces that it counted" {
  count = each(0, 1, 32, 33, 70)
  var history = History.new()
  for level in 0..count { history.add(fingerprint([u8(level), 200, 210])) }
  expect history.count == count
  for level in 0..80 {
    expect history.has(fingerprint([u8(level), 200, 210])) == (count - 32 <= level < count)
  }
}

test "a repeat may run the other way, but has to have the same samples" {
  var history = History.new()
  history.add(fingerprint([30, 200, 210]))
  expect history.has(fingerprint([210, 200, 30]))
  expect not history.has(fingerprint([30, 201, 210]))
  expect not history.has(fingerprint([30, 200, 210, 210]))
}

test "a history admits a scan unless it's a repeat, or 16,777,216 have been kept" {
  var history = History { count: 16_777_214 }
  history.add(1)
  expect not history.admits(1) and history.admits(2)
  history.add(2)
  expect not history.admits(3)
}
