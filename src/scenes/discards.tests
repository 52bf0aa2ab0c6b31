// Discarding a reading. corrections.tests has what that does to a closed month.
import tasks
import server/scenarios { anonymous, start }
import ../main { with_server }
import ./steps {
  Device, OneDay, Watts, day_ends, discard, end_service, enrolled, figures_at, five_past, install,
  log_in, next_second, noon, one_day, one_kwh, settle, silent, staff_list, two_kw,
}

test "discarding a spike puts the bill back as it was, even after a restart" with scenarios {
  with_server(() => {
    OneDay { staff, ann, meter } = one_day()
    _ = meter.post([(five_past, 1_000_000)])
    expect ann.amount("2026-01") == "17.28"
    expect discard(staff, meter, five_past).status() == 204
    for restarts in [false, true] {
      if restarts { start([]) }
      expect figures_at(ann.statement("2026-01"), "total") == "172800000000|48.000000|4.80"
      expect discard(staff, meter, five_past).status() == 404
    }
  })
}

test "a discard that leaves its neighbors too far apart makes an ordinary gap" with scenarios {
  with_server(() => {
    OneDay { staff, ann, meter } = one_day()
    expect discard(staff, meter, noon).status() == 204
    expect ann.amount("2026-01") == "4.70" and ann.unbilled("2026-01") == ["A: 2 for 1816200 s"]

    (from, to, now) = ("2026-01-10T11:45:00Z", "2026-01-10T12:15:00Z", next_second())
    expect ann.gaps(meter, "2026-01") == ["open {from} 1800", silent(day_ends, now)]
    expect staff_list(staff, "2026-01") == ["1 0 1 []"]
    expect settle(staff, meter, from, to, "0.10").status() == 201
    expect ann.due("2026-01") == "4.80"
  })
}

test "when the last or the first reading is discarded, the next takes its place" with scenarios {
  with_server(() => {
    OneDay { staff, ann, meter } = one_day()
    expect discard(staff, meter, day_ends).status() == 204
    now = next_second()
    expect ann.gaps(meter, "2026-01") == [silent("2026-01-10T23:45:00Z", now)]
    expect ann.amount("2026-01") == "4.75"

    expect discard(staff, meter, "2026-01-10T00:00:00Z").status() == 204
    expect ann.amount("2026-01") == "4.70" and ann.unbilled("2026-01") == ["A: 1 for 1815300 s"]
  })
}

test "a meter with no readings left is like one that has never reported" with scenarios {
  has_ended = each(false, true)
  with_server(() => {
    staff = log_in("clerk")
    ann = enrolled(staff, "ann")
    meter = install(staff, ann)
    if has_ended { _ = end_service(staff, meter, "2027-02-10T00:00:00Z") }
    months = ["2027-01", "2027-02"]
    blank = months.map(month => ann.statement(month).body)

    expect meter.post(one_kwh("2027-01-04")).status() == 200
    for hour in [10, 11] {
      expect discard(staff, meter, "2027-01-04T{hour}:00:00Z").status() == 204
    }

    for i, month in months {
      expect ann.statement(month).body == blank[i]
      expect ann.gaps(meter, month).is_empty() and staff_list(staff, month).is_empty()
    }
  })
}

test "discarding the reading that ends a settled gap supersedes the settlement" with scenarios {
  with_server(() => {
    OneDay { staff, ann, meter } = one_day()
    to = "2026-01-11T02:00:00Z"
    expect meter.post(two_kw(to)).status() == 200
    _ = settle(staff, meter, day_ends, to, "1.00")
    expect ann.due("2026-01") == "5.80"

    expect discard(staff, meter, to).status() == 204
    now = next_second()
    expect ann.gaps(meter, "2026-01") == ["superseded {day_ends} 7200", silent(day_ends, now)]
    expect ann.due("2026-01") == "4.80"
  })
}

test "discarding a late reading inside a settled gap brings its charge back" with scenarios {
  with_server(() => {
    OneDay { staff, ann, meter } = one_day()
    (late, to) = ("2026-01-11T00:15:00Z", "2026-01-11T02:00:00Z")
    expect meter.post(two_kw(to)).status() == 200
    _ = settle(staff, meter, day_ends, to, "1.00")
    expect meter.post(two_kw(late)).status() == 200
    expect ann.due("2026-01") == "4.85"

    expect discard(staff, meter, late).status() == 204
    expect ann.gaps(meter, "2026-01")[0] == "settled {day_ends} 7200"
    expect ann.amount("2026-01") == "4.80" and ann.due("2026-01") == "5.80"
  })
}

test "one discard takes every value for an instant, however its time is written" with scenarios {
  with_server(() => {
    OneDay { staff, ann, meter } = one_day()
    for watts in [Watts(1_000_000), 500_000] { _ = meter.post([(five_past, watts)]) }
    expect ann.amount("2026-01") == "11.03"
    expect discard(staff, meter, "2026-01-10T13:05:00+01:00").status() == 204
    expect ann.amount("2026-01") == "4.80"
  })
}

test "a discard works on an ended meter, and leaves another meter as it was" with scenarios {
  with_server(() => {
    OneDay { staff, ann, meter } = one_day()
    other = install(staff, ann, "B", 900)
    expect other.post(two_kw("2026-01-10T00:00:00Z", count: 97)).status() == 200
    expect ann.amount("2026-01") == "9.60"

    _ = end_service(staff, meter, day_ends)
    expect discard(staff, meter, noon).status() == 204
    now = next_second()
    expect ann.gaps(other, "2026-01") == [silent(day_ends, now)]
    expect ann.gaps(meter, "2026-01") == ["open 2026-01-10T11:45:00Z 1800"]
    expect ann.amount("2026-01") == "9.50"
  })
}

test "a discard needs staff, a meter and the exact time of one of its readings" with scenarios {
  with_server(() => {
    OneDay { staff, ann, meter } = one_day()
    for at in ["2026-01-10T12:00:01Z", "9999-12-31T23:59:59Z"] {
      expect discard(staff, meter, at).status() == 404
    }

    expect discard(staff, Device { ..meter, path: "/meters/none" }, noon).status() == 404
    for bad in ["2026-01-10T12:00:00", "2026-01-10T12:00:00.5Z", "1999-12-31T23:59:59Z"] {
      expect discard(staff, meter, bad).status() == 400
    }

    expect staff.post("{meter.path}/readings/discard", `{}`).status() == 400
    for (client, refusal) in [(ann.client, 403), (meter.client, 401), (anonymous(), 401)] {
      expect discard(client, meter, noon).status() == refusal
    }

    expect ann.amount("2026-01") == "4.80"

    // A refusal doesn't hold against a reading that comes later.
    expect meter.post([("2026-01-10T12:00:01Z", 1_000_000)]).int_at("added") == 1
    expect ann.amount("2026-01") == "17.28"
  })
}

test "a discarded reading is still listed, and nothing that's sent later brings it back"
    with scenarios {
  with_server(() => {
    OneDay { staff, ann, meter } = one_day()
    _ = meter.post([(five_past, 900_000)])
    _ = discard(staff, meter, five_past)
    expect meter.post([(five_past, 900_000)]).body == `{"added":0,"repeated":1,"conflicting":0}`
    for watts in [Watts(1_000_000), 500_000] {
      expect meter.post([(five_past, watts)]).body == `{"added":0,"repeated":0,"conflicting":1}`
    }

    expect ann.amount("2026-01") == "4.80" and discard(staff, meter, five_past).status() == 404
    expect ann.client.get("{meter.path}/readings?since={noon}&limit=2").json_at("readings")
      == `[{"at":"2026-01-10T12:00:00Z","watts":2000.000},{"at":"2026-01-10T12:05:00Z",`
        + `"watts":500000.000,"highest_watts":1000000.000,"discarded":true}]`
  })
}

test "when two of the staff discard a reading as it's resent, one succeeds and it stays out"
    with scenarios {
  with_server(() => {
    OneDay { staff, ann, meter } = one_day()
    _ = meter.post([(five_past, 1_000_000)])
    statuses = simulate(only: [], () => tasks.map_index(3, i => {
      if i == 0 { return meter.post([(five_past, 500_000)]).status() }
      discard(staff, meter, five_past).status()
    }))

    expect statuses.sorted() == [200, 204, 404] and ann.amount("2026-01") == "4.80"
  })
}
