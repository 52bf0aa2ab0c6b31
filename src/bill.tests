import json
import zone { Zone }
import ./calendar { Calendar }
import ./energy { Reading }
import ./series { Series }
import ./timeline { Schedule, Span, Timeline }

const kwh = 3_600_000_000

test "a charge is rounded to the nearest cent" {
  expect charge(10 * kwh, 0.25) == 2.50
  expect charge(kwh, 0.005) == 0.01 and charge(kwh - 1, 0.005) == 0
}

test "twenty of the largest meters at the highest price don't overflow" {
  expect charge(20 * 1_000_000_000 * 31 * 86_400, 100_000) == 1_488_000_000_000
}

test "periods with the same rate share a line, and are rounded together" {
  opening = json.decode<Calendar>(
    `{"base_price":0.004,"windows":[{"name":"peak",`
      + `"days":["thu"],"from":"01:00","to":"02:00","price":0.5}]}`
  )
  schedule = Schedule { local_zone: Zone.new_utc(), opening, changes: [] }
  var usage = Usage(Timeline(schedule, Span { from: 0, to: 86_400 }))
  readings = [0, 3 * 3600].map(at => Reading { at, power: 1_000_000 })
  usage.add_meter(Series { readings, gap_limit: 86_400 })

  bill = Bill(usage)
  expect bill.lines == Map.of_pairs([
    (Rate { window: "base", price: 0.004 }, Line { energy: 2 * kwh, amount: 0.01 }),
    (Rate { window: "peak", price: 0.5 }, Line { energy: kwh, amount: 0.50 }),
  ])
  expect bill.energy == 3 * kwh and bill.amount == 0.51
}
