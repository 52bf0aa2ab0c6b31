// Settling a gap, what that charges, and what supersedes it.
import tasks
import server/scenarios { start }
import ../main { with_server }
import ./steps {
  Device, OneDay, close_all, day_ends, day_starts, end_service, enrolled, install, log_in,
  next_second, one_day, rows_of, settle, sign_up, silent, staff_list, statuses_of, two_kw, withdraw,
}

test "a settlement's amount is whole cents up to a million, and is shown with it" with scenarios {
  amount = each("0.00", "12.50", "1000000.00")
  with_server(() => {
    OneDay { staff, ann, meter } = one_day()
    to = "2026-02-01T00:00:00Z"
    expect meter.post(two_kw(to)).status() == 200
    for bad in ["-1", "0.001", "1000000.01"] {
      expect settle(staff, meter, day_ends, to, bad).status() == 400
    }

    settled = settle(staff, meter, day_ends, to, amount)
    expect settled.status() == 201 and settled.json_at("settlement.amount") == amount
    expect ann.client.get("{meter.path}/gaps/2026-01").json_at("gaps.0") == settled.body
    expect rows_of(ann.client.get("{ann.path}/gaps/2026-01/csv"))[1..]
      == ["{meter.id()}|A|{day_ends}|{to}|1814400|settled|agreed|{amount}"]
  })
}

test "when two of the staff settle a gap at once, only one succeeds" with scenarios {
  with_server(() => {
    staff = log_in("clerk")
    (meter, from, to) =
      (install(staff, sign_up("ann")), "2027-01-04T10:00:00Z", "2027-01-04T14:00:00Z")
    _ = meter.post([(from, 1000), (to, 1000)])
    both =
      simulate(only: [], () => tasks.map_index(2, _ => settle(staff, meter, from, to).status()))
    expect both.sorted() == [201, 409]
  })
}

test "a settled gap is charged in the month of its last second, and is still shown" with scenarios {
  (to, charged, other, dues) = each(
    ("2026-02-01T00:00:00Z", "2026-01", "2026-02", ["17.30", "0.00"]),
    ("2026-02-01T00:00:01Z", "2026-02", "2026-01", ["4.80", "12.50"]),
  )
  with_server(() => {
    OneDay { staff, ann, meter } = one_day()
    expect meter.post(two_kw(to)).status() == 200
    expect settle(staff, meter, day_ends, to, "12.50").status() == 201
    expect ann.amount("2026-01") == "4.80" and ann.unbilled("2026-01") == ["A: 1 for 1814400 s"]
    expect ann.due("2026-01") == dues[0] and ann.due("2026-02") == dues[1]
    expect ann.statement(other).json_at("charges") == "[]"
    expect ann.statement(charged).json_at("charges")
      == "[\{\"meter\":\"{meter.id()}\",\"label\":\"A\",\"from\":\"{day_ends}\",\"to\":\"{to}\",\"amount\":12.50}]"
  })
}

test "charges are in order of time and then meter, and leave out what's waived or superseded"
    with scenarios {
  with_server(() => {
    OneDay { staff, ann, .. } = one_day()
    for (label, hour, amount) in [
      ("B", 2, "1"),
      ("=C", 1, "2"),
      ("D", 2, "4"),
      ("E", 1, "0"),
      ("F", 1, "8"),
    ] {
      (meter, from, to) =
        (install(staff, ann, label), "2026-01-05T0{hour}:00:00Z", "2026-01-06T00:00:00Z")
      for at in [from[..], to] { expect meter.post(two_kw(at)).status() == 200 }
      expect settle(staff, meter, from, to, amount).status() == 201
      if label == "F" {
        expect meter.post(two_kw("2026-01-05T12:00:00Z")).status() == 200
      }
    }

    expect rows_of(staff.get("{ann.path}/statements/2026-01/csv"))[9..] == [
      "ann|2026-01|flat|charge|'=C||||2.00|",
      "ann|2026-01|flat|charge|B||||1.00|",
      "ann|2026-01|flat|charge|D||||4.00|",
      "ann|2026-01|flat|due|||||11.80|",
    ]
  })
}

test "staff withdraw a settlement, whether or not it's superseded" with scenarios {
  with_server(() => {
    OneDay { staff, ann, meter } = one_day()
    to = "2026-01-11T02:00:00Z"
    expect meter.post(two_kw(to)).status() == 200
    expect withdraw(staff, meter, day_ends, to).status() == 404
    _ = settle(staff, meter, day_ends, to, "100")
    expect withdraw(ann.client, meter, day_ends, to).status() == 403
    expect withdraw(meter.client, meter, day_ends, to).status() == 401
    expect withdraw(staff, meter, day_ends, "2026-01-11T02:00:01Z").status() == 404
    expect withdraw(staff, Device { ..meter, path: "/meters/none" }, day_ends, to).status() == 404
    expect withdraw(staff, meter, day_ends, to).status() == 204
    expect staff_list(staff, "2026-01") == ["1 0 1 []"]

    expect settle(staff, meter, day_ends, to, "1").status() == 201
    expect meter.post(two_kw("2026-01-11T00:15:00Z", count: 7)).status() == 200
    expect staff_list(staff, "2026-01") == ["0 1 1 []"]
    expect withdraw(staff, meter, day_ends, to).status() == 204
    expect staff_list(staff, "2026-01") == ["0 0 1 []"]
    expect withdraw(staff, meter, day_ends, to).status() == 404
  })
}

test "a late reading inside a settled gap supersedes the settlement" with scenarios {
  with_server(() => {
    staff = log_in("clerk")
    ann = enrolled(staff, "ann")
    (meter, from, to) = (install(staff, ann), "2027-01-04T10:00:00Z", "2027-01-04T14:00:00Z")
    _ = meter.post([(from, 1000), (to, 1000)])
    _ = settle(staff, meter, from, to)
    _ = meter.post([("2027-01-04T11:00:00Z", 1000)])

    expect statuses_of(ann.gaps(meter, "2027-01")) == ["superseded", "open", "silent"]
    expect staff.get("/gaps/2027-01").int_at("meters.0.superseded") == 1
    expect ann.amount("2027-01") == "0.10"
  })
}

test "the gap before an end can be settled, and moving the end supersedes that" with scenarios {
  with_server(() => {
    OneDay { staff, ann, meter } = one_day()
    (from, end) = ("2026-01-11T00:00:00Z", "2026-01-20T00:00:00Z")
    _ = end_service(staff, meter, end)
    expect ann.gaps(meter, "2026-01") == ["open {from} 777600"]
    expect ann.unbilled("2026-02").is_empty() and ann.gaps(meter, "2026-02").is_empty()
    expect settle(staff, meter, from, end).status() == 201
    expect staff_list(staff, "2026-01").is_empty()

    _ = end_service(staff, meter, "2026-01-21T00:00:00Z")
    for restarts in [false, true] {
      if restarts { start([]) }
      expect ann.gaps(meter, "2026-01") == ["superseded {from} 777600", "open {from} 864000"]
      expect ann.unbilled("2026-01") == ["A: 1 for 864000 s"]
      expect staff_list(staff, "2026-01") == ["1 1 0 []"]
    }

    _ = end_service(staff, meter, "2026-01-01T00:00:00Z")
    expect ann.gaps(meter, "2026-01") == ["superseded {from} 777600"]
    _ = end_service(staff, meter, end)
    expect ann.gaps(meter, "2026-01") == ["settled {from} 777600"]
  })
}

test "silence isn't settled by an old settlement that has the same two ends" with scenarios {
  with_server(() => {
    OneDay { staff, ann, meter } = one_day()
    (from, now) = ("2026-01-11T00:00:00Z", next_second())
    _ = end_service(staff, meter, "{now}")
    expect settle(staff, meter, from, "{now}").status() == 201
    expect staff.delete("{meter.path}/end").status() == 204
    expect ann.gaps(meter, "2026-01")
      == [silent(from, now).replace("silent", "superseded"), silent(from, now)]
    expect settle(staff, meter, from, "{now}").text_at("error") == "not_a_gap"
  })
}

test "a gap that's settled as its end is moved is never left looking settled" with scenarios {
  with_server(() => {
    OneDay { staff, ann, meter } = one_day()
    (from, end) = ("2026-01-11T00:00:00Z", "2026-01-20T00:00:00Z")
    _ = end_service(staff, meter, end)
    statuses = simulate(only: [], () => tasks.map_index(2, i => {
      if i == 0 { return settle(staff, meter, from, end).status() }
      end_service(staff, meter, "2026-01-21T00:00:00Z").status()
    }))

    expect statuses == [201, 200] or statuses == [409, 200]
    expect staff_list(staff, "2026-01") == ["1 {if statuses[0] == 201 { 1 } else { 0 }} 0 []"]
  })
}

test "a refunded gap is on the next open month's list, until its settlement is withdrawn"
    with scenarios {
  with_server(() => {
    OneDay { staff, ann, meter } = one_day()
    (late, end) = ("2026-01-11T00:15:00Z", "2026-01-21T00:00:00Z")
    expect meter.post(two_kw(end)).status() == 200
    _ = end_service(staff, meter, end)
    _ = settle(staff, meter, day_ends, end, "48.00")
    close_all(staff, ["2026-01"])
    expect ann.due("2026-01") == "52.80" and staff_list(staff, "2026-02").is_empty()

    expect meter.post(two_kw(late)).status() == 200
    expect ann.corrections("2026-02") == ["2026-01 1800000000 -47.95"]
    expect staff_list(staff, "2026-02") == [`0 0 0 ["2026-01"]`]
    expect staff_list(staff, "2026-01") == ["1 1 0 []"] and staff_list(staff, "2026-03").is_empty()

    close_all(staff, ["2026-02"])
    expect staff_list(staff, "2026-02").is_empty()
    expect staff_list(staff, "2026-03") == [`0 0 0 ["2026-01"]`]

    expect settle(staff, meter, late, end, "47.95").status() == 201
    expect withdraw(staff, meter, day_ends, end).status() == 204
    expect staff_list(staff, "2026-03").is_empty()
    expect ann.corrections("2026-03") == ["2026-01 0 47.95"]
  })
}

test "a meter's closed months are just those that a superseded settlement reaches" with scenarios {
  with_server(() => {
    OneDay { staff, meter, .. } = one_day()
    times = ["2025-11-20", "2026-01-05", "2026-02-01", "2026-03-01", "2026-04-10"].map(
      day => "{day}T00:00:00Z"
    )
    for at in times { expect meter.post(two_kw(at)).status() == 200 }
    for (from, to) in [(0, 1), (2, 3), (3, 4)] {
      expect settle(staff, meter, times[from], times[to], "0").status() == 201
    }

    // November stays open, and February's settlement stands.
    close_all(staff, ["2025-12", "2026-01", "2026-02", "2026-03"])
    expect staff_list(staff, "2026-04") == ["0 0 1 []"]
    for day in ["2025-11-25", "2026-04-05"] {
      expect meter.post(two_kw("{day}T00:00:00Z")).status() == 200
    }

    expect staff_list(staff, "2026-04") == [`2 1 1 ["2025-12","2026-01","2026-03"]`]
    expect staff_list(staff, "2026-05") == ["0 0 1 []"]
  })
}

test "the staff's list is paged over the meters that only have closed months" with scenarios {
  with_server(() => {
    OneDay { staff, ann, meter: a } = one_day()
    (b, c) = (install(staff, ann, "B", 900), install(staff, ann, "C", 900))
    for meter in [b, c] {
      expect meter.post(two_kw(day_starts, count: 97)).status() == 200
    }

    end = "2026-01-21T00:00:00Z"
    for meter in [a, b, c] {
      _ = end_service(staff, meter, end)
      expect settle(staff, meter, day_ends, end, "48.00").status() == 201
    }

    close_all(staff, ["2026-01"])
    expect ann.due("2026-01") == "158.40"
    for meter in [a, c] {
      expect meter.post(two_kw("2026-01-11T00:15:00Z")).status() == 200
    }

    first = staff.get("/gaps/2026-02?limit=1")
    second = staff.get("/gaps/2026-02?limit=1&cursor={first.text_at("next")}")
    for (page, meter) in [(first, a), (second, c)] {
      expect page.int_at("meters.size") == 1 and page.text_at("meters.0.meter") == meter.id()
    }

    expect not second.contains("next")
    expect staff_list(staff, "2026-02") == [`0 0 0 ["2026-01"]`, `0 0 0 ["2026-01"]`]
    expect ann.corrections("2026-02") == ["2026-01 3600000000 -95.90"]
  })
}
