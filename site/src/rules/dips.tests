import ../testing/plain_values { dip, timing }

test "a dip is all the way down as the speech starts, and comes up after it" {
  times: List<Time> = [1600, 1700, 2000, 5000, 5200, 5800]
  depths = times.map(time => depth_at([dip(2000, 5000, 12_000)], timing, time))
  expect depths == [0, 3000, 12_000, 12_000, 9000, 0]
}

test "two voices at once cause the deeper dip, whichever is first" {
  (shallow, deep) = (dip(1000, 5000, 8000), dip(3000, 7000, 12_000))
  expect depth_at([shallow, deep], timing, 4000) == 12_000
  expect depth_at([deep, shallow], timing, 4000) == 12_000
  expect depth_at([shallow, deep], timing, 2000) == 8000
}

test "a pause is bridged only if it's shorter than the hold" {
  first = dip(0, 2000, 9000)
  expect short_pauses([dip(2999, 4000, 9000), first], 1000) == [Span { start: 2000, end: 2999 }]
  expect short_pauses([dip(3000, 4000, 9000), first], 1000).is_empty()
  expect short_pauses([dip(2000, 4000, 9000), first], 1000).is_empty()
}

test "a small sound in a short pause doesn't cut the bridge short" {
  dips = [dip(0, 2000, 12_000), dip(2100, 2200, 3000, leader: 2), dip(2900, 4000, 12_000)]
  expect bridged(dips, 1000)[0] == dip(0, 2900, 12_000)
}
