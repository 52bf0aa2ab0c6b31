// Closing a month, even while other things change.
import tasks
import time
import server/scenarios { start, wait }
import ../main { with_server }
import ./steps {
  OneDay, close, close_all, conflict, day_ends, day_starts, decimal, discard, end_service, evenings,
  flat, install, log_in, next_second, noon, one_day, put_calendar, put_tariff, rows_of, settle,
  sign_up, silent, two_kw, unpriced, withdraw,
}

test "a closed statement stays the same, byte for byte, while its gap list stays live"
    with scenarios {
  with_server(() => {
    OneDay { staff, ann, meter } = one_day()
    (open, asked) = (ann.statement("2026-01"), next_second())
    closed = close(staff, "2026-01")
    expect closed.status() == 201 and closed.text_at("month") == "2026-01"
    expect time.parse(closed.text_at("closed")) is some(at) and asked <= at <= Clock.now()

    (shown, download) = (ann.statement("2026-01"), ann.download("2026-01"))
    expect shown.body == open.body.replace("null", closed.json_at("closed"))
    expect shown.json_at("due") == "4.80" and shown.json_at("charges") == "[]"
    expect ann.corrections("2026-01").is_empty()
    expect ann.unbilled("2026-01") == ["A: 1 for 1814400 s"]

    expect meter.post(two_kw("2026-01-11T00:15:00Z", count: 96)).status() == 200
    for restarts in [false, true] {
      if restarts { start([]) }
      expect ann.statement("2026-01").body == shown.body
      expect ann.download("2026-01").body == download.body
      now = next_second()
      expect ann.gaps(meter, "2026-01") == [silent("2026-01-12T00:00:00Z", now)]
    }
  })
}

test "staff close months that have ended, once each and in order" with scenarios {
  with_server(() => {
    OneDay { staff, ann, meter } = one_day()
    expect close(ann.client, "2026-01").status() == 403
    expect close(meter.client, "2026-01").status() == 401
    expect conflict(close(staff, "2027-03")) == "not_ended"
    expect close(staff, "2026-01").status() == 201
    expect conflict(close(staff, "2026-01")) == "already_closed"
    for month in ["2027-03", "9999-12"] { expect conflict(close(staff, month)) == "not_ended" }
    for month in ["2026-03", "2025-12"] { expect conflict(close(staff, month)) == "out_of_order" }
    expect ann.statement("2025-12").json_at("closed") == "null"
    expect close(staff, "2026-02").status() == 201
  })
}

test "a month ends by the local clock" with scenarios {
  with_server(() => {
    staff = log_in("clerk")

    // It's 09:00 in UTC, and 23:00 on the last day of February in Honolulu.
    start(["TIME_ZONE=Pacific/Honolulu"])
    wait((time.parse("2027-03-01T09:59:59Z") else panic("it's a time")) - Clock.now())
    expect conflict(close(staff, "2027-02")) == "not_ended"
    wait(1s)
    expect close(staff, "2027-02").status() == 201
  })
}

test "no statement is closed while someone's energy or charge has no price" with scenarios {
  has_energy = each(true, false)
  with_server(() => {
    OneDay { staff, ann, .. } = one_day()
    (cy, bob) = (sign_up("cy"), sign_up("bob"))
    meter = install(staff, bob, "B", 900)
    expect meter.post(two_kw(day_ends, count: if has_energy { 2 } else { 1 })).status() == 200
    if not has_energy {
      _ = end_service(staff, meter, "2026-01-12T00:00:00Z")
      _ = settle(staff, meter, day_ends, "2026-01-12T00:00:00Z", "0.01")
    }

    // A meter that has used nothing needs no tariff.
    idle = install(staff, cy)
    expect idle.post([("2026-01-05T00:00:00Z", 0), ("2026-01-05T00:01:00Z", 0)]).status() == 200

    expect unpriced(close(staff, "2026-01")) == "bob 2026-01"
    _ = put_calendar(staff, "late", "2026-01-02", evenings)
    _ = put_tariff(staff, bob, "2026-01", "late")
    expect unpriced(close(staff, "2026-01")) == "bob 2026-01"
    expect ann.statement("2026-01").json_at("closed") == "null"

    _ = put_tariff(staff, bob, "2026-01", "flat")
    expect close(staff, "2026-01").status() == 201
    _ = put_tariff(staff, cy, "2026-01", "flat")
    for member in [cy, sign_up("dee")] {
      for reply in [member.statement("2026-01"), member.download("2026-01")] {
        expect conflict(reply) == "not_issued"
      }
    }
  })
}

// This runs many times, each with another crash, power loss or disk fault inside `simulate`.
test "whatever fails, a close freezes every statement or none" with scenarios {
  with_server(() => {
    OneDay { staff, ann, .. } = one_day()
    bob = sign_up("bob")
    _ = put_tariff(staff, bob, "2026-01", "flat")
    retrying = staff.with_header("idempotency-key", "k")
    first = simulate(() => close(retrying, "2026-01"))

    closed = ann.statement("2026-01").json_at("closed")
    expect bob.statement("2026-01").json_at("closed") == closed
    if first.end is :status(201) { expect first.json_at("closed") == closed }

    again = close(retrying, "2026-01")
    expect again.status() == 201 and ann.due("2026-01") == "4.80"
    expect again.json_at("closed") == bob.statement("2026-01").json_at("closed")
  })
}

type Meanwhile =
  | late_reading
  | next_reading
  | end
  | price
  | tariff
  | settlement
  | withdrawal
  | first_readings
  | discard

// This runs many times, each with another order of the server's tasks.
test "what changes during a close is on its statement, or else is corrected on the next"
    with scenarios {
  (change, cents) = each(
    (Meanwhile.late_reading, 580 + 5),
    (:next_reading, 580 + 3),
    (:end, 240),
    (:price, 1300),
    (:tariff, 1060),
    (:settlement, 780),
    (:withdrawal, 480),
    (:first_readings, 580 + 5),
    (:discard, 580 - 10),
  )
  with_server(() => {
    OneDay { staff, ann, meter } = one_day()
    (later, last) = ("2026-01-11T02:00:00Z", "2026-01-31T23:51:00Z")
    for at in [later, last] { expect meter.post(two_kw(at)).status() == 200 }
    _ = settle(staff, meter, day_ends, later, "1")
    _ = put_calendar(staff, "dear", "2025-12-01", flat("0.20"))
    spare = install(staff, ann, "B", 900)

    replies = simulate(only: [], () => tasks.map_index(2, i => {
      if i == 0 { return close(staff, "2026-01") }
      match change {
        :late_reading => expect meter.post(two_kw("2026-01-09T23:45:00Z")).status() == 200
        :next_reading => expect meter.post(two_kw("2026-02-01T00:00:00Z")).status() == 200
        :end => _ = end_service(staff, meter, "2026-01-10T12:00:00Z")
        :price => _ = put_calendar(staff, "flat", "2026-01-01", flat("0.25"))
        :tariff => _ = put_tariff(staff, ann, "2026-01", "dear")
        :settlement => _ = settle(staff, meter, later, last, "2")
        :withdrawal => _ = withdraw(staff, meter, day_ends, later)
        :first_readings => expect spare.post(two_kw(day_ends, count: 2)).status() == 200
        :discard => _ = discard(staff, meter, noon)
      }

      ann.statement("2026-01")
    }))

    expect replies[0].status() == 201
    if replies[1].json_at("closed") == "null" { expect ann.due("2026-01") == decimal(cents, 2) }
    close_all(staff, ["2026-02"])
    expect ann.cents_due("2026-01") + ann.cents_due("2026-02") == cents
  })
}

test "when several closes come at once, each month closes once and in order" with scenarios {
  with_server(() => {
    OneDay { staff, ann, meter } = one_day()
    months = ["2026-01", "2026-01", "2026-02"]
    replies = simulate(only: [], () => tasks.map_index(3, i => {
      reply = close(staff, months[i])
      if i < 2 and reply.status() == 201 {
        expect meter.post(two_kw("2026-01-11T00:15:00Z", count: 96)).status() == 200
      }

      (if reply.status() == 201 { "closed" } else { conflict(reply) }, ann.statement("2026-02"))
    }))

    expect replies[2].0 == "closed"
    outcomes = [replies[0].0, replies[1].0].sorted()
    expect outcomes == ["already_closed", "closed"] or outcomes == ["out_of_order", "out_of_order"]
    for (outcome, february) in replies[..2] {
      if outcome == "closed" and february.json_at("closed") == "null" {
        expect ann.due("2026-02") == "4.80"
      }
    }

    close_all(staff, ["2026-03"])
    expect ["2026-01", "2026-02", "2026-03"].sum(month => ann.cents_due(month))
      == if outcomes.has("closed") { 960 } else { 480 }
  })
}

test "members who have no price are listed, and named by a close, in order of name" with scenarios {
  with_server(() => {
    OneDay { staff, ann, .. } = one_day()
    (zed, cy, bob) = (sign_up("Zed"), sign_up("Cy"), sign_up("bob"))
    for member in [zed, cy, bob] {
      meter = install(staff, member, "A", 900)
      expect meter.post(two_kw(day_starts, count: 97)).status() == 200
    }

    by_name = [("bob", bob), ("Cy", cy), ("Zed", zed)]
    expect rows_of(staff.get("/statements/2026-01/csv"))
      == rows_of(ann.download("2026-01"))
        + by_name.map(((name, _)) => "{name}|2026-01||unpriced||||||")

    for (name, member) in by_name {
      refused = close(staff, "2026-01")
      expect unpriced(refused) == "{name} 2026-01"
      expect "/members/{refused.text_at("member_id")}" == member.path
      _ = put_tariff(staff, member, "2026-01", "flat")
    }

    close_all(staff, ["2026-01"])
  })
}
