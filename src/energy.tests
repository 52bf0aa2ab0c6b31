fn interval(first_power: Milliwatts, last_power: Milliwatts, length: Second) -> Interval {
  (first, last) = (Reading { at: 0, power: first_power }, Reading { at: length, power: last_power })
  Interval.between(first, last, longest_interval) else panic("that's a gap")
}

test "a kilowatt for an hour is a kilowatt-hour" {
  expect interval(1_000_000, 1_000_000, 3600).energy(0, 3600) == 3_600_000_000
}

test "rising power puts more of the energy in the later part" {
  rising = interval(0, 1000, 100)
  expect rising.energy(0, 50) == 12_500 and rising.energy(50, 100) == 37_500
}

test "there's no energy outside an interval" {
  steady = interval(7, 7, 10)
  expect steady.energy(-5, 0) == 0 and steady.energy(10, 15) == 0 and steady.energy(-5, 15) == 70
}

test "parts that each hold a fraction still add up" {
  trickle = interval(1, 0, 7)
  expect [0, 1, 2, 3, 4, 5, 6].map(t => trickle.energy(t, t + 1)) == [0, 1, 1, 0, 1, 0, 0]
  expect trickle.energy(0, 7) == 3
}

test "the largest interval doesn't overflow" {
  expect interval(1_000_000_000, 1_000_000_000, 86_400).energy(0, 86_400) == 86_400_000_000_000
}

test "readings exactly at the limit are billed, and a second more is a gap" {
  first = Reading { at: 0, power: 1 }
  expect Interval.between(first, Reading { at: 900, power: 1 }, 900) is not none
  expect Interval.between(first, Reading { at: 901, power: 1 }, 900) is none
}
