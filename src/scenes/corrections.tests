// Changes to a closed month, which the next open statement carries forward.
import server/scenarios { start }
import ../main { with_server }
import ./steps {
  OneDay, close, close_all, conflict, day_ends, day_starts, discard, end_service, evenings,
  five_past, flat, install, noon, one_day, put_calendar, put_tariff, rows_of, settle, sign_up,
  staff_list, two_kw, unpriced, withdraw,
}

test "late readings are billed once, on the statement after the last closed one" with scenarios {
  with_server(() => {
    OneDay { staff, ann, meter } = one_day()
    close_all(staff, ["2026-01"])
    expect meter.post(two_kw("2026-01-11T00:15:00Z", count: 96)).status() == 200
    for closes in [false, true] {
      if closes { close_all(staff, ["2026-02"]) }
      expect ann.corrections("2026-02") == ["2026-01 172800000000 4.80"]
      expect ann.amount("2026-02") == "0.00" and ann.due("2026-02") == "4.80"
      expect ann.corrections("2026-03").is_empty() and ann.corrections("2025-12").is_empty()
    }
  })
}

test "a new price and then an end are each corrected, counting earlier corrections" with scenarios {
  with_server(() => {
    OneDay { staff, ann, meter } = one_day()
    close_all(staff, ["2026-01"])
    _ = put_calendar(staff, "flat", "2025-12-01", flat("0.25"))
    expect ann.corrections("2026-02") == ["2026-01 0 7.20"]

    close_all(staff, ["2026-02"])
    _ = end_service(staff, meter, "2026-01-10T12:00:00Z")
    expect ann.corrections("2026-03") == ["2026-01 -86400000000 -6.00"]
    expect rows_of(ann.download("2026-03"))[3..] == [
      "ann|2026-03|flat|correction|2026-01||-86400000000||-6.00|",
      "ann|2026-03|flat|due|||||-6.00|",
    ]

    close_all(staff, ["2026-03"])
    expect ["2026-01", "2026-02", "2026-03"].map(month => ann.due(month))
      == ["4.80", "7.20", "-6.00"]
  })
}

test "when readings fill a gap that was charged for, the charge is refunded" with scenarios {
  with_server(() => {
    OneDay { staff, ann, meter } = one_day()
    to = "2026-01-11T02:00:00Z"
    expect meter.post(two_kw(to)).status() == 200
    _ = settle(staff, meter, day_ends, to, "1.00")
    close_all(staff, ["2026-01"])
    expect ann.due("2026-01") == "5.80"

    expect meter.post(two_kw("2026-01-11T00:15:00Z", count: 7)).status() == 200
    expect ann.corrections("2026-02") == ["2026-01 14400000000 -0.60"]
    expect staff_list(staff, "2026-01") == ["0 1 1 []"]
    expect withdraw(staff, meter, day_ends, to).status() == 204
    expect staff_list(staff, "2026-01") == ["0 0 1 []"]
    expect ann.corrections("2026-02") == ["2026-01 14400000000 -0.60"]
    expect withdraw(staff, meter, day_ends, to).status() == 404
  })
}

test "a gap that's settled after its month has closed is charged as a correction" with scenarios {
  with_server(() => {
    OneDay { staff, ann, meter } = one_day()
    to = "2026-01-11T02:00:00Z"
    expect meter.post(two_kw(to)).status() == 200
    close_all(staff, ["2026-01"])
    _ = settle(staff, meter, day_ends, to, "100.00")
    expect ann.due("2026-01") == "4.80" and ann.statement("2026-02").json_at("charges") == "[]"
    expect ann.corrections("2026-02") == ["2026-01 0 100.00"]

    _ = withdraw(staff, meter, day_ends, to)
    expect ann.gaps(meter, "2026-01")[0] == "open {day_ends} 7200"
    expect ann.corrections("2026-02").is_empty()
    _ = settle(staff, meter, day_ends, to, "1.00")
    expect ann.due("2026-02") == "1.00"
  })
}

test "a closed month that loses its tariff isn't corrected, and holds up the next close"
    with scenarios {
  with_server(() => {
    OneDay { staff, ann, meter } = one_day()
    close_all(staff, ["2026-01"])
    january = ann.statement("2026-01").body
    expect staff.delete("{ann.path}/tariffs/2025-12").status() == 204
    expect ann.statement("2026-01").body == january
    expect unpriced(close(staff, "2026-02")) == "ann 2026-01"

    // January now has no energy, but it has been billed.
    _ = put_tariff(staff, ann, "2026-02", "flat")
    _ = end_service(staff, meter, "2026-01-01T00:00:00Z")
    expect ann.corrections("2026-02").is_empty()
    expect unpriced(close(staff, "2026-02")) == "ann 2026-01"

    // February has nothing but the refund, which needs a statement to go on.
    _ = put_tariff(staff, ann, "2026-01", "flat")
    _ = put_calendar(staff, "late", "2026-02-02", evenings)
    _ = put_tariff(staff, ann, "2026-02", "late")
    expect unpriced(close(staff, "2026-02")) == "ann 2026-02"

    // Once all of it has been refunded, she needs no tariff.
    _ = staff.delete("{ann.path}/tariffs/2026-02")
    close_all(staff, ["2026-02"])
    expect ann.due("2026-02") == "-4.80"
    _ = staff.delete("{ann.path}/tariffs/2026-01")
    close_all(staff, ["2026-03"])
  })
}

test "a month that was closed without a member's statement is billed as a correction"
    with scenarios {
  with_server(() => {
    OneDay { staff, .. } = one_day()
    cy = sign_up("cy")
    close_all(staff, ["2026-01"])
    expect install(staff, cy, "C", 900).post(two_kw("2026-01-10T00:00:00Z", count: 97)).status()
      == 200
    expect unpriced(close(staff, "2026-02")) == "cy 2026-01"

    _ = put_tariff(staff, cy, "2026-01", "flat")
    expect conflict(cy.statement("2026-01")) == "not_issued"
    expect cy.corrections("2026-02") == ["2026-01 172800000000 4.80"]
  })
}

test "a closed month that can't be priced gets no `unpriced` row, but holds up the next close"
    with scenarios {
  with_server(() => {
    OneDay { staff, ann, .. } = one_day()
    close_all(staff, ["2026-01"])
    bob = sign_up("bob")
    expect install(staff, bob, "B", 900).post(two_kw(day_starts, count: 97)).status() == 200
    expect rows_of(staff.get("/statements/2026-02/csv")) == rows_of(ann.download("2026-02"))
    expect unpriced(close(staff, "2026-02")) == "bob 2026-01"

    _ = put_tariff(staff, bob, "2026-01", "flat")
    expect bob.corrections("2026-02") == ["2026-01 172800000000 4.80"]
  })
}

test "an hour that a new time zone moves out of a closed month is billed once" with scenarios {
  with_server(() => {
    OneDay { staff, ann, meter } = one_day()
    expect meter.post(two_kw("2026-01-31T23:00:00Z", count: 5)).status() == 200
    close_all(staff, ["2026-01"])
    january = ann.statement("2026-01")
    expect january.json_at("due") == "5.00" and january.text_at("time_zone") == "UTC"

    start(["TIME_ZONE=Europe/Berlin"])
    expect ann.statement("2026-01").body == january.body
    expect ann.amount("2026-02") == "0.20" and ann.due("2026-02") == "0.00"
    expect ann.corrections("2026-02") == ["2026-01 -7200000000 -0.20"]
  })
}

test "a spike that's discarded after its month has closed is refunded once" with scenarios {
  with_server(() => {
    OneDay { staff, ann, meter } = one_day()
    _ = meter.post([(five_past, 1_000_000)])
    close_all(staff, ["2026-01"])
    january = ann.statement("2026-01").body
    expect discard(staff, meter, five_past).status() == 204
    expect ann.statement("2026-01").body == january
    expect ann.corrections("2026-02") == ["2026-01 -449100000000 -12.48"]

    close_all(staff, ["2026-02", "2026-03"])
    expect ["2026-01", "2026-02", "2026-03"].map(month => ann.due(month))
      == ["17.28", "-12.48", "0.00"]
  })
}

test "a closed month is corrected when a reading just outside it is discarded" with scenarios {
  (inside, outside) = each(
    ("2026-01-01T00:09:00Z", "2025-12-31T23:55:00Z"),
    ("2026-01-31T23:51:00Z", "2026-02-01T00:05:00Z"),
  )
  with_server(() => {
    OneDay { staff, ann, meter } = one_day()
    for at in [inside, outside] { expect meter.post(two_kw(at)).status() == 200 }
    close_all(staff, ["2026-01"])
    expect discard(staff, meter, outside).status() == 204
    expect ann.corrections("2026-02") == ["2026-01 -1080000000 -0.03"]
  })
}

// This runs many times, each with another crash, power loss or disk fault inside `simulate`.
test "whatever fails, an acknowledged discard lasts, and is saved with its refund" with scenarios {
  with_server(() => {
    OneDay { staff, ann, meter } = one_day()
    close_all(staff, ["2026-01"])
    first = simulate(() => discard(staff, meter, noon))

    is_saved = ann.client.get("{meter.path}/readings").contains("discarded")
    if first.end is :status(204) { expect is_saved }
    expect ann.due("2026-02") == if is_saved { "-0.10" } else { "0.00" }
    expect discard(staff, meter, noon).status() == if is_saved { 404 } else { 204 }
    expect ann.due("2026-02") == "-0.10"
  })
}
