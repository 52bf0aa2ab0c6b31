// An open month's statement, and the downloads of statements.
import time
import server/scenarios
import ../main { in_zone, with_server }
import ./steps {
  OneDay, Watts, close, close_all, day_ends, day_starts, end_service, enrolled, evenings, flat,
  install, log_in, next_second, noon, one_day, put_calendar, put_tariff, rows_of, settle, sign_up,
  two_kw, unpriced,
}

test "an interval that spans the evening price change is charged partly at each rate"
    with scenarios {
  in_zone("Europe/Berlin", () => {
    staff = log_in("clerk")
    ann = enrolled(staff, "ann")
    meter = install(staff, ann)
    _ = meter.post([("2027-01-04T15:30:00Z", 1000), ("2027-01-04T16:30:00Z", 5000)])
    expect ann.statement("2027-01").body
      == `{"member":"ann","month":"2027-01","time_zone":"Europe/Berlin","tariff":"home","lines":[`
        + `{"window":"base","price_per_kwh":0.10000,`
        + `"milliwatt_seconds":3600000000,"kwh":1.000000,"amount":0.10},`
        + `{"window":"evening","price_per_kwh":0.40000,`
        + `"milliwatt_seconds":7200000000,"kwh":2.000000,"amount":0.80}],`
        + `"total":{"milliwatt_seconds":10800000000,"kwh":3.000000,"amount":0.90},"unbilled":[`
        + "\{\"meter\":\"{meter.id()}\",\"label\":\"house\",\"gaps\":1,\"seconds\":2356200}],"
        + `"charges":[],"corrections":[],"due":0.90,"closed":null}`
  })
}

test "an interval and a gap that cross midnight are shared between the months" with scenarios {
  with_server(() => {
    staff = log_in("clerk")
    ann = enrolled(staff, "ann")
    _ = install(staff, ann).post([("2027-01-31T23:45:00Z", 4000), ("2027-02-01T00:45:00Z", 4000)])
    _ = install(staff, ann, "barn")
      .post([("2027-01-31T23:00:00Z", 9000), ("2027-02-01T02:00:00Z", 9000)])

    (january, february) = (ann.statement("2027-01"), ann.statement("2027-02"))
    expect january.json_at("total.amount") == "0.10" and february.json_at("total.amount") == "0.30"
    expect january.int_at("unbilled.size") == 1 and january.text_at("unbilled.0.label") == "barn"
    expect january.int_at("unbilled.0.seconds") == 3600

    // Both are silent for the rest of February, which is all that the house has unbilled.
    expect ann.unbilled("2027-02")
      == ["house: 1 for {28 * 86_400 - 2700} s", "barn: 2 for {28 * 86_400} s"]
  })
}

test "a statement has all of the member's meters, and nobody else's" with scenarios {
  with_server(() => {
    staff = log_in("clerk")
    (ann, bo) = (enrolled(staff, "ann"), enrolled(staff, "bo"))
    for (owner, watts) in [(ann, 1000), (bo, 4000), (ann, 2000)] {
      _ = install(staff, owner)
        .post(["2027-01-04T10:00:00Z", "2027-01-04T11:00:00Z"].map(at => (at, Watts(watts))))
    }

    expect ann.amount("2027-01") == "0.30"
    expect staff.get("{bo.path}/statements/2027-01").json_at("total.amount") == "0.40"
    expect ann.client.get("{bo.path}/statements/2027-01").status() == 404
  })
}

test "statements and gaps download as CSV, in which no cell runs as a formula" with scenarios {
  with_server(() => {
    staff = log_in("clerk")
    ann = enrolled(staff, "ann")
    (meter, from, to) =
      (install(staff, ann, "=shed"), "2027-01-04T17:30:00Z", "2027-01-04T20:00:00Z")
    _ = meter.post([("2027-01-04T16:30:00Z", 2000), (from, 2000), (to, 2000)])
    _ = settle(staff, meter, from, to, note: "power cut, waived")

    expect rows_of(staff.get("{ann.path}/statements/2027-01/csv")) == [
      "member|month|tariff|kind|name|price_per_kwh|milliwatt_seconds|kwh|amount|unbilled_seconds",
      "ann|2027-01|home|window|base|0.10000|3600000000|1.000000|0.10|",
      "ann|2027-01|home|window|evening|0.40000|3600000000|1.000000|0.40|",
      "ann|2027-01|home|total|||7200000000|2.000000|0.50|",
      "ann|2027-01|home|unbilled|'=shed|||||{9000 + 27 * 86_400 + 4 * 3600}",
      "ann|2027-01|home|due|||||0.50|",
    ]

    now = time.Timestamp.of(next_second())
    silence = "{to}|{now}|{now.moment().seconds() - 1_799_092_800}|silent||"
    expect rows_of(ann.client.get("{ann.path}/gaps/2027-01/csv")) == [
      "meter|label|from|to|seconds|status|note|amount",
      "{meter.id()}|'=shed|{from}|{to}|9000|settled|power cut, waived|0.00",
      "{meter.id()}|'=shed|{silence}",
    ]
  })
}

test "staff download every statement under one header, in order of name, open or closed"
    with scenarios {
  with_server(() => {
    (cy, bob) = (sign_up("cy"), sign_up("Bob"))
    OneDay { staff, ann, meter } = one_day()
    path = "/statements/2026-01/csv"
    expect ann.client.get(path).status() == 403 and meter.client.get(path).status() == 401
    expect install(staff, bob, "B", 900).post(two_kw("2026-01-10T00:00:00Z", count: 97)).status()
      == 200
    anns = rows_of(ann.download("2026-01"))
    expect rows_of(staff.get(path)) == anns + ["Bob|2026-01||unpriced||||||"]
    expect rows_of(staff.get("/statements/2025-11/csv")) == anns[..1]
    expect unpriced(close(staff, "2026-01")) == "Bob 2026-01"

    _ = put_tariff(staff, bob, "2026-01", "flat")
    open = staff.get(path)
    bobs = rows_of(bob.download("2026-01"))
    expect rows_of(open) == anns + bobs[1..]
    expect [anns, bobs].all(rows => rows[rows.size - 1].ends_with("|due|||||4.80|"))

    close_all(staff, ["2026-01"])
    _ = put_tariff(staff, cy, "2026-01", "flat")
    expect meter.post(two_kw("2026-01-11T00:15:00Z", count: 96)).status() == 200
    expect staff.get(path).body == open.body
    expect rows_of(staff.get("/statements/2026-02/csv"))[1..]
      == [ann, bob, cy].flat_map(member => copy rows_of(member.download("2026-02"))[1..])
  })
}

type Owed = energy | charge | correction | nothing

test "a member who owes something that has no price gets one row in their place" with scenarios {
  (owed, lacks_calendar) = (each(Owed.all), each(false, true))
  with_server(() => {
    OneDay { staff, ann, .. } = one_day()
    (zoe, bob) = (sign_up("zoe"), sign_up("bob"))
    for member in [zoe, bob] { _ = put_tariff(staff, member, "2026-01", "flat") }

    close_all(staff, ["2026-01"])

    (meter, from, to) =
      (install(staff, bob, "B", 900), "2026-02-10T00:00:00Z", "2026-02-11T00:00:00Z")
    match owed {
      :energy => expect meter.post(two_kw(from, count: 2)).status() == 200
      :charge | :nothing => {
        for at in [from, to] { expect meter.post(two_kw(at)).status() == 200 }
        _ = settle(staff, meter, from, to, if owed is :charge { "0.01" } else { "0" })
      }
      :correction => expect meter.post(two_kw(day_ends, count: 2)).status() == 200
    }

    if lacks_calendar {
      _ = put_calendar(staff, "late", "2026-04-01", evenings)
      _ = put_tariff(staff, bob, "2026-02", "late")
    } else {
      _ = staff.delete("{bob.path}/tariffs/2026-01")
    }

    // With no tariff at all, January can't be priced, and so has no correction yet.
    has_row = owed is :energy | :charge or (owed is :correction and lacks_calendar)
    for month in ["2026-01", "2026-02", "2026-03"] {
      (anns, zoes) = (rows_of(ann.download(month)), rows_of(zoe.download(month)))
      bobs: List<Text> = match month {
        "2026-01" => copy rows_of(bob.download(month))[1..]
        "2026-02" if has_row => ["bob|2026-02||unpriced||||||"]
        else => []
      }

      expect rows_of(staff.get("/statements/{month}/csv")) == anns + bobs + zoes[1..]
    }
  })
}

test "a closed month's download has no row for energy that came after it closed" with scenarios {
  with_server(() => {
    OneDay { staff, .. } = one_day()
    close_all(staff, ["2026-01"])
    closed = staff.get("/statements/2026-01/csv")
    expect install(staff, sign_up("bob"), "B", 900).post(two_kw(day_ends, count: 2)).status() == 200
    expect staff.get("/statements/2026-01/csv").body == closed.body
  })
}

test "a download marks the names that a spreadsheet would change, and not a correction's month"
    with scenarios {
  with_server(() => {
    OneDay { staff, .. } = one_day()
    member = sign_up("007")
    _ = put_calendar(staff, "-1", "2025-12-01", flat("0.10"))
    _ = put_tariff(staff, member, "2025-12", "-1")
    meter = install(staff, member, "2026-01", 900)
    expect meter.post(two_kw(day_starts, count: 97)).status() == 200
    close_all(staff, ["2026-01"])
    _ = end_service(staff, meter, noon)

    expect member.download("2026-01").body
      .lines()
      .has(`"'007","2026-01","'-1","unbilled","'2026-01","","","","","1814400"`)
    expect member.download("2026-02").body
      .lines()
      .has(`"'007","2026-02","'-1","correction","2026-01","","-86400000000","","-2.40",""`)
  })
}

test "a download marks a total of 16 digits, and not a correction of as many" with scenarios {
  with_server(() => {
    OneDay { staff, ann, .. } = one_day()
    mill = install(staff, ann, "mill", 86_400)
    days = List.filled_by(13, i => ("2026-01-{10 + i}T00:00:00Z", Watts(1_000_000)))
    expect mill.post(days).status() == 200
    close_all(staff, ["2026-01"])
    _ = end_service(staff, mill, day_starts)

    expect rows_of(ann.download("2026-01"))
      .has("ann|2026-01|flat|total|||'1036972800000000|288048.000000|28804.80|")
    expect rows_of(ann.download("2026-02"))
      .has("ann|2026-02|flat|correction|2026-01||-1036800000000000||-28800.00|")
  })
}

test "the last month that a date can hold has no reports" with scenarios {
  with_server(() => {
    OneDay { staff, ann, .. } = one_day()
    for path in [
      "{ann.path}/statements/9999-12",
      "{ann.path}/statements/9999-12/csv",
      "{ann.path}/gaps/9999-12/csv",
      "/statements/9999-12/csv",
      "/gaps/9999-12",
    ] {
      expect staff.get(path).status() == 404
    }
  })
}
