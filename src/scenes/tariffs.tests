// Calendars, members' tariffs, and which of them prices a month.
import server/scenarios
import ../main { with_server }
import ./steps {
  Member, OneDay, enrolled, evenings, flat, install, log_in, one_day, one_kwh, put_calendar,
  put_tariff, sign_up,
}

test "staff add, replace and delete a calendar, which members can read" with scenarios {
  with_server(() => {
    (ann, staff, path) = (sign_up("ann"), log_in("clerk"), "/tariffs/home/calendars/2027-01-01")
    expect put_calendar(ann.client, "home", "2027-01-01", evenings).status() == 403
    expect put_calendar(staff, "home", "2027-01-01", flat("1")).status() == 200
    expect put_calendar(staff, "home", "2027-01-01", evenings).status() == 200

    listed = ann.client.get("/tariffs")
    expect listed.int_at("calendars.size") == 1
    expect listed.text_at("calendars.0.calendar.windows.0.name") == "evening"

    expect staff.delete(path).status() == 204
    expect staff.delete(path).status() == 404
    expect ann.client.get("/tariffs").int_at("calendars.size") == 0
  })
}

test "a calendar with an overlap, a stray second or a bad price is refused" with scenarios {
  with_server(() => {
    staff = log_in("clerk")
    late = `{"name":"late","days":["fri"],"from":"20:59","to":"23:00","price":1}`
    for bad in [
      evenings.replace("}]", "},{late}]"),
      evenings.replace("17:00", "17:00:30"),
      evenings.replace("0.40", "-0.40"),
      evenings.replace("0.40", "0.400001"),
    ] {
      expect put_calendar(staff, "home", "2027-01-01", bad).status() == 400
    }
  })
}

test "staff find a member and put them on a tariff that exists" with scenarios {
  with_server(() => {
    (ann, staff) = (sign_up("ann"), log_in("clerk"))
    first = staff.get("/members?limit=1")
    second = staff.get("/members?limit=1&cursor={first.text_at("next")}")
    expect [first, second].map(page => page.text_at("members.0.name")).sorted() == ["ann", "clerk"]

    expect put_tariff(staff, ann, "2027-01", "home").status() == 409
    _ = put_calendar(staff, "home", "2027-01-01", evenings)
    expect put_tariff(ann.client, ann, "2027-01", "home").status() == 403
    nobody = Member { ..ann, path: "/members/nobody" }
    expect put_tariff(staff, nobody, "2027-01", "home").status() == 404
    expect put_tariff(staff, ann, "2027-01", "home").status() == 200
    expect ann.client.get("{ann.path}/tariffs").body
      == `{"tariffs":[{"starts":"2027-01","tariff":"home"}]}`
  })
}

test "once a month's tariff is removed, the one before it applies" with scenarios {
  with_server(() => {
    OneDay { staff, ann, .. } = one_day()
    january = "{ann.path}/tariffs/2026-01"
    _ = put_calendar(staff, "dear", "2025-12-01", flat("0.20"))
    _ = put_tariff(staff, ann, "2026-01", "dear")
    expect ann.client.delete(january).status() == 403
    expect ann.amount("2026-01") == "9.60"

    expect staff.delete(january).status() == 204
    expect ann.amount("2026-01") == "4.80"
    expect staff.delete(january).status() == 404

    expect staff.delete("{ann.path}/tariffs/2025-12").status() == 204
    expect ann.statement("2026-01").status() == 409
  })
}

test "a new calendar or tariff changes prices only from its own date" with scenarios {
  with_server(() => {
    staff = log_in("clerk")
    ann = enrolled(staff, "ann")
    _ = put_calendar(staff, "home", "2027-01-31", flat("2"))
    _ = put_calendar(staff, "shop", "2027-01-15", flat("5"))
    _ = put_tariff(staff, ann, "2027-02", "shop")
    times = [
      "2027-01-30T23:30:00Z", "2027-01-31T00:30:00Z", "2027-01-31T23:30:00Z",
      "2027-02-01T00:30:00Z",
    ]
    _ = install(staff, ann).post(times.map(at => (at, 2000)))
    expect ann.amount("2027-01") == "4.10"
    expect ann.amount("2027-02") == "5.00"
  })
}

test "each of a month's changes of calendar takes effect" with scenarios {
  with_server(() => {
    staff = log_in("clerk")
    ann = enrolled(staff, "ann")
    expect put_calendar(staff, "home", "2027-01-20", flat("30")).status() == 200
    expect put_calendar(staff, "home", "2027-01-10", flat("2")).status() == 200
    meter = install(staff, ann)
    for day in ["2027-01-09", "2027-01-10", "2027-01-20"] {
      expect meter.post(one_kwh(day)).status() == 200
    }

    expect ann.amount("2027-01") == "32.10"
  })
}

test "a month opens on the latest calendar, and not on last year's" with scenarios {
  with_server(() => {
    staff = log_in("clerk")
    ann = enrolled(staff, "ann")
    expect put_calendar(staff, "home", "2026-01-01", flat("30")).status() == 200
    expect put_calendar(staff, "home", "2027-01-20", flat("2")).status() == 200
    meter = install(staff, ann)
    for day in ["2027-01-04", "2027-02-04"] { expect meter.post(one_kwh(day)).status() == 200 }
    expect ann.amount("2027-01") == "0.10"
    expect ann.amount("2027-02") == "2.00"
  })
}

test "a month with no tariff or no calendar has no statement" with scenarios {
  with_server(() => {
    staff = log_in("clerk")
    ann = enrolled(staff, "ann")
    expect ann.statement("2026-12").text_at("error") == "no_tariff"
    _ = put_tariff(staff, ann, "2026-12", "home")
    expect ann.statement("2026-12").text_at("error") == "no_calendar"
  })
}
