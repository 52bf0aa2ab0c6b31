// Registering meters, their keys, and the end of their service.
import tasks
import server/scenarios { kill, start }
import ../main { with_server }
import ./steps {
  Device, OneDay, end_service, figures_at, install, log_in, one_day, sign_up, two_kw, with_new_key,
}

test "staff register a meter once for each idempotency key, even across a crash" with scenarios {
  with_server(() => {
    (ann, staff) = (sign_up("ann"), log_in("clerk").with_header("idempotency-key", "k"))
    meter = staff.post("{ann.path}/meters", `{"label":"house"}`)
    expect meter.status() == 201 and meter.int_at("gap_limit_seconds") == 900

    kill()
    start([])
    expect staff.post("{ann.path}/meters", `{"label":"house"}`).body == meter.body
    expect ann.client.get("{ann.path}/meters").body == "\{\"meters\":[{meter.body}]}"
    expect sign_up("bo").client.get("{ann.path}/meters").status() == 404
  })
}

test "a meter needs staff, a member and a sensible gap limit" with scenarios {
  with_server(() => {
    (ann, staff) = (sign_up("ann"), log_in("clerk"))
    expect ann.client.post("{ann.path}/meters", `{"label":"a"}`).status() == 403
    expect staff.post("/members/nobody/meters", `{"label":"a"}`).status() == 404
    expect staff.post("{ann.path}/meters", `{"label":"a","gap_limit_seconds":59}`).status() == 400
  })
}

test "a member's twenty-first meter is refused, even if several come at once" with scenarios {
  with_server(() => {
    (ann, staff) = (sign_up("ann"), log_in("clerk"))
    statuses = tasks.map_index(22, _ => staff.post("{ann.path}/meters", `{"label":"a"}`).status())
    expect statuses.count(status => status == 201) == 20
    expect statuses.count(status => status == 409) == 2
    expect ann.client.get("{ann.path}/meters").int_at("meters.size") == 20
  })
}

test "a key posts for its own meter alone, until it's replaced or revoked" with scenarios {
  with_server(() => {
    (ann, staff, one) = (sign_up("ann"), log_in("clerk"), two_kw("2027-01-04T10:00:00Z"))
    (house, barn) = (install(staff, ann), install(staff, ann, "barn"))
    expect house.post(one).status() == 200
    expect ann.client.get("{barn.path}/readings").int_at("readings.size") == 0
    expect house.client.get("{house.path}/readings").status() == 401
    expect ann.client.post("/readings", `{"readings":[]}`).status() == 401

    rekeyed = with_new_key(staff, house.path)
    expect house.post(one).status() == 401 and rekeyed.post(one).int_at("repeated") == 1
    expect staff.delete("{house.path}/key").status() == 204
    expect rekeyed.post(one).status() == 401 and barn.post(one).status() == 200
  })
}

test "staff set, move and remove a meter's end, which its member can see" with scenarios {
  with_server(() => {
    OneDay { staff, ann, meter } = one_day()
    (listing, end) = ("{ann.path}/meters", "{meter.path}/end")
    expect ann.client.get(listing).json_at("meters.0.ends") == "null"
    for at in ["2026-01-20T00:00:00Z", "2027-03-01T09:05:00Z", "2000-01-01T00:00:00Z"] {
      ended = end_service(staff, meter, at)
      expect ended.status() == 200 and ended.text_at("ends") == at
      expect ann.client.get(listing).json_at("meters.0") == ended.body
    }

    expect staff.delete(end).status() == 204
    expect staff.delete(end).status() == 404
    expect ann.client.get(listing).json_at("meters.0.ends") == "null"
  })
}

test "an end needs staff, a meter and a time that a reading could have" with scenarios {
  with_server(() => {
    OneDay { staff, ann, meter } = one_day()
    (end, at) = ("{meter.path}/end", "2026-01-20T00:00:00Z")
    expect end_service(staff, meter, at).status() == 200
    for (client, refusal) in [(ann.client, 403), (meter.client, 401)] {
      expect end_service(client, meter, "2026-01-01T00:00:00Z").status() == refusal
      expect client.delete(end).status() == refusal
    }

    for bad in ["1999-12-31T23:59:59Z", "2026-01-21T00:00:00.5Z", "2027-03-01T09:05:01Z", "soon"] {
      expect end_service(staff, meter, bad).status() == 400
    }

    expect end_service(staff, Device { ..meter, path: "/meters/none" }, at).status() == 404
    expect staff.delete("/meters/none/end").status() == 404
    expect ann.client.get("{ann.path}/meters").text_at("meters.0.ends") == at
  })
}

test "ending a replaced meter stops an overlap from being billed twice" with scenarios {
  with_server(() => {
    OneDay { staff, ann, meter } = one_day()
    expect install(staff, ann, "B", 900).post(two_kw("2026-01-10T12:00:00Z", count: 97)).status()
      == 200
    expect ann.amount("2026-01") == "9.60"

    _ = end_service(staff, meter, "2026-01-10T12:00:00Z")
    expect ann.amount("2026-01") == "7.20" and ann.unbilled("2026-01") == ["B: 1 for 1771200 s"]

    _ = end_service(staff, meter, "2026-01-10T12:07:30Z")
    expect figures_at(ann.statement("2026-01"), "total") == "260100000000|72.250000|7.23"

    expect staff.delete("{meter.path}/end").status() == 204
    expect ann.amount("2026-01") == "9.60"
  })
}

test "readings after the end are accepted and listed, but neither billed nor flagged"
    with scenarios {
  with_server(() => {
    OneDay { staff, ann, meter } = one_day()
    _ = end_service(staff, meter, "2026-01-01T00:00:00Z")
    expect ann.amount("2026-01") == "0.00" and ann.unbilled("2026-01").is_empty()
    expect ann.client.get("{meter.path}/readings").int_at("readings.size") == 97

    expect meter.post(two_kw("2026-01-12T00:00:00Z", count: 2)).status() == 200
    expect ann.amount("2026-01") == "0.00" and ann.unbilled("2026-01").is_empty()
    expect ann.client.get("{meter.path}/readings").int_at("readings.size") == 99
  })
}
