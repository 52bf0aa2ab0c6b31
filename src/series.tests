fn gaps_between(times: [Second], ends: Second? = none) -> List<Gap> {
  readings = times.map(at => Reading { at, power: 1 })
  Series { readings, gap_limit: 60, ends }.gaps(Span { from: 0, to: 10_000 })
}

test "only a stretch that's longer than the limit is a gap" {
  expect gaps_between([0, 60, 121, 122, 500])
    == [Gap { from: 60, to: 121 }, Gap { from: 122, to: 500 }]
}

test "with no end of service, a gap needs a reading on each side" {
  expect gaps_between([]).is_empty() and gaps_between([1000]).is_empty()
}

test "a gap stops at the end of service, however little is left of it" {
  expect gaps_between([100, 500, 900], ends: 101) == [Gap { from: 100, to: 101 }]
  expect gaps_between([100, 500, 900], ends: 500) == [Gap { from: 100, to: 500 }]
  expect gaps_between([100, 500, 900], ends: each(99, 100)).is_empty()
}

test "an end makes a gap only if it's more than the limit after the last reading" {
  expect gaps_between([100], ends: 161) == [Gap { from: 100, to: 161 }]
  expect gaps_between([100], ends: 160).is_empty() and gaps_between([], ends: 161).is_empty()
}
