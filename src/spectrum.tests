fn khz(low: Int, high: Int) -> Range { Range { low: Mhz.units(low), high: Mhz.units(high) } }

test "a shared edge touches, but doesn't overlap" {
  channel = Range { low: 5230, high: 5250 }
  expect channel.touches(Range { low: 5250, high: 5350 })
  expect channel.overlap_khz(Range { low: 5250, high: 5350 }) == 0
  expect not channel.touches(Range { low: 5250.001, high: 5350 })
}

test "every pair of small ranges agrees with counting their frequencies" {
  (low, other_low) = (each(0..5), each(0..5))
  (high, other_high) = (low + each(0..4), other_low + each(0..4))
  var points = 0, steps = 0
  for at in low..=high {
    if other_low <= at <= other_high { points += 1 }
    if at < high and other_low <= at < other_high { steps += 1 }
  }

  expect khz(low, high).touches(khz(other_low, other_high)) == (points > 0)
  expect khz(low, high).overlap_khz(khz(other_low, other_high)) == steps
}

test "a range is read exactly, or refused" {
  expect json.decode<Range>(`{"low": 2401.5, "high": 2423}`) == khz(2_401_500, 2_423_000)
  expect json.decode<Range>(`{"low": 2423, "high": 2401}`) fails json.Error { .. }
  expect json.decode<Range>(`{"low": -1, "high": 2401}`) fails json.Error { .. }

  // Rounding an edge could move a channel out of a forbidden range.
  expect json.decode<Range>(`{"low": 2401.0004, "high": 2423}`) fails json.Error { .. }
}
