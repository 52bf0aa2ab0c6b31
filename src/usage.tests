import json
import zone { Zone }
import ./calendar { Calendar }
import ./energy { Milliwatts, Reading, Second }
import ./timeline { Schedule, Span }

// The first ten minutes of 1970, with boundaries at 120, 180 and 420 seconds.
fn ten_minutes() -> Timeline {
  opening = json.decode<Calendar>(
    `{"base_price":1,"windows":[`
      + `{"name":"a","days":["thu"],"from":"00:02","to":"00:03","price":2},`
      + `{"name":"b","days":["thu"],"from":"00:03","to":"00:07","price":3}]}`
  )
  Timeline(Schedule { local_zone: Zone.new_utc(), opening, changes: [] }, Span { from: 0, to: 600 })
}

fn energy_of(readings: [(Second, Milliwatts)], ends: Second? = none) -> List<Int> {
  var usage = Usage(ten_minutes())
  usage.add_meter(Series {
    readings: readings.map(((at, power)) => Reading { at, power }),
    gap_limit: 200,
    ends,
  })

  usage.energy
}

test "one interval is split among every period that it crosses" {
  expect energy_of([(100, 10), (200, 10)]) == [200, 600, 200, 0]
}

test "a reading on a boundary puts nothing on its other side" {
  expect energy_of([(120, 10), (180, 10)]) == [0, 600, 0, 0]
}

test "energy outside the timeline is left to the months on either side" {
  expect energy_of([(-50, 10), (50, 10), (550, 10), (650, 10)]) == [500, 0, 0, 500]
}

test "a gap is skipped, and the intervals beside it aren't" {
  expect energy_of([(100, 10), (110, 10), (430, 10), (440, 10)]) == [100, 0, 0, 100]
}

test "an interval is split at the end of service, wherever that falls" {
  (end, expected) = each(
    (-5, [0, 0, 0, 0]),
    (100, [0, 0, 0, 0]),
    (120, [200, 0, 0, 0]),
    (121, [200, 10, 0, 0]),
    (900, [200, 600, 200, 0]),
  )
  expect energy_of([(100, 10), (200, 10)], end) == expected
}

test "a ramp that's cut short keeps its slope" {
  expect energy_of([(0, 0), (100, 1000)], 50) == [12_500, 0, 0, 0]
}

type Step = Int where 1 <= it <= 260

// The model goes a second at a time, at the power halfway through that second, and carries each
// fraction of a milliwatt-second into the next.
test "matches a model that adds up each second" (steps: [(Step, Milliwatts)]) {
  var readings = List<(Second, Milliwatts)>(), at = -100
  for (step, power) in steps.first_items(12) {
    at += step
    readings.push((at, power))
  }

  var expected: List<Int> = [0, 0, 0, 0]
  for i in 1..readings.size {
    ((start, start_power), (end, end_power)) = (readings[i - 1], readings[i])
    if end - start > 200 { continue }
    var carried = 0
    for second in start..end {
      carried += start_power * (2 * (end - second) - 1) + end_power * (2 * (second - start) + 1)
      whole = carried / (2 * (end - start))
      carried %= 2 * (end - start)
      if 0 <= second < 600 {
        expected[[120, 180, 420].count(edge => edge <= second)] += whole
      }
    }
  }

  expect energy_of(readings) == expected
}
