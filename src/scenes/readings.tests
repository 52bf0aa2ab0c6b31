// Posting readings, in any order and however often.
import tasks
import server/scenarios
import ../main { with_server }
import ./steps { Watts, enrolled, install, log_in, sign_up }

test "readings are listed in order of time, with the lowest of any that conflict" with scenarios {
  with_server(() => {
    (ann, staff) = (sign_up("ann"), log_in("clerk"))
    meter = install(staff, ann)
    _ = meter.post([("2027-01-04T12:00:00Z", 7), ("2027-01-04T10:00:00Z", 5)])
    expect meter.post([
      ("2027-01-04T11:00:00Z", 6),
      ("2027-01-04T10:00:00Z", 5),
      ("2027-01-04T12:00:00Z", 2),
    ]).body == `{"added":1,"repeated":1,"conflicting":1}`

    listed = ann.client.get("{meter.path}/readings?since=2027-01-04T11:00:00Z")
    expect listed.body
      == `{"readings":[{"at":"2027-01-04T11:00:00Z","watts":6.000},`
        + `{"at":"2027-01-04T12:00:00Z","watts":2.000,"highest_watts":7.000}]}`
  })
}

test "one bad reading refuses its whole batch" with scenarios {
  with_server(() => {
    (ann, staff) = (sign_up("ann"), log_in("clerk"))
    meter = install(staff, ann)
    good: (Text, Watts) = ("2027-01-04T10:00:00Z", 5)
    expect meter.post([good, ("2027-03-01T09:10:00Z", 5)]).status() == 400
    expect meter.post([good, ("2027-01-04T11:00:00.5Z", 5)]).status() == 400
    expect meter.post([good, ("2027-01-04T11:00:00Z", -1)]).status() == 400
    expect meter.post([good, ("2027-01-04T11:00:00Z", 1_000_001)]).status() == 400
    expect meter.post([("1970-01-01T00:00:10Z", 1)]).status() == 400  // Its clock was reset.
    expect ann.client.get("{meter.path}/readings").int_at("readings.size") == 0
  })
}

test "the lowest of two values for one instant is billed, whichever came first" with scenarios {
  (first, second) = each((Watts(1000), Watts(9000)), (9000, 1000))
  with_server(() => {
    staff = log_in("clerk")
    ann = enrolled(staff, "ann")
    meter = install(staff, ann)
    _ = meter.post([("2027-01-04T10:00:00Z", first), ("2027-01-04T11:00:00Z", 1000)])
    _ = meter.post([("2027-01-04T10:00:00Z", second)])
    expect ann.statement("2027-01").json_at("total.kwh") == "1.000000"
  })
}

// The quarter-hours from 16:00, so that readings often meet, conflict and straddle 17:00.
type Slot = Int where 0 <= it < 12

test "readings that are shuffled, repeated and sent at once give the same bill as in order" (
  drawn: [(Slot, u16)],
) with scenarios {
  with_server(() => {
    staff = log_in("clerk")
    (ann, bo) = (enrolled(staff, "ann"), enrolled(staff, "bo"))
    (anns, bos) = (install(staff, ann), install(staff, bo))
    readings = drawn.first_items(8).map(((slot, watts)) => {
      ("2027-01-04T{16 + slot / 4}:{(slot % 4 * 15).zero_pad(2)}:00Z", Watts(Int(watts)))
    })

    expect anns.post(readings.sorted()).status() == 200
    replies = tasks.map_index(2 * readings.size, i => bos.post([readings[i % readings.size]]))
    expect replies.all(reply => reply.status() == 200)
    for part in ["lines", "total", "unbilled.size"] {
      expect ann.statement("2027-01").json_at(part) == bo.statement("2027-01").json_at(part)
    }
  })
}

// This runs many times, each with another crash, power loss or disk fault inside `simulate`.
test "whatever fails, an acknowledged reading is kept, and a retry adds nothing" with scenarios {
  with_server(() => {
    ann = sign_up("ann")
    meter = install(log_in("clerk"), ann)
    times = ["2027-01-04T10:00:00Z", "2027-01-04T10:01:00Z", "2027-01-04T10:02:00Z"]
    replies = simulate(() => tasks.map_index(3, i => meter.post([(times[i], 5)])))

    saved = ann.client.get("{meter.path}/readings")
    for i, reply in replies {
      if reply.end is :status(200) { expect saved.contains(times[i]) }
    }

    for at in times { expect meter.post([(at, 5)]).status() == 200 }
    expect ann.client.get("{meter.path}/readings").int_at("readings.size") == 3
  })
}
