fn gaps_between(times: [Second]) -> List<Gap> {
  Series { readings: times.map(at => Reading { at, power: 1 }), gap_limit: 60 }.gaps()
}

test "only a stretch that's longer than the limit is a gap" {
  expect gaps_between([0, 60, 121, 122, 500])
    == [Gap { from: 60, to: 121 }, Gap { from: 122, to: 500 }]
}

test "a gap needs a reading on each side" {
  expect gaps_between([]).is_empty() and gaps_between([1000]).is_empty()
}
