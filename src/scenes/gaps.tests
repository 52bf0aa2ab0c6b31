// Gaps and silence, as members and staff see them.
import time
import server/scenarios
import ../main { with_server }
import ./steps {
  OneDay, end_service, enrolled, install, log_in, next_second, one_day, rows_of, settle, sign_up,
  silent, staff_list, statuses_of, two_kw,
}

test "a gap is shown to the member, and stays unbilled once staff settle it" with scenarios {
  with_server(() => {
    staff = log_in("clerk")
    ann = enrolled(staff, "ann")
    (meter, from, to) = (install(staff, ann), "2027-01-04T10:00:00Z", "2027-01-04T11:00:01Z")
    _ = meter.post([("2027-01-04T09:00:00Z", 1000), (from, 1000), (to, 1000)])
    expect statuses_of(ann.gaps(meter, "2027-01")) == ["open", "silent"]
    expect ann.client.get("{meter.path}/gaps/2027-01").json_at("gaps.0")
      == `{"from":"2027-01-04T10:00:00Z","to":"2027-01-04T11:00:01Z","seconds":3601,`
        + `"status":"open"}`
    expect staff.get("/gaps/2027-01").int_at("meters.0.open") == 1

    expect settle(ann.client, meter, from, to).status() == 403
    expect settle(staff, meter, "2027-01-04T09:00:00Z", from).text_at("error") == "not_a_gap"
    expect settle(staff, meter, "2027-01-04T09:00:00Z", to).text_at("error") == "not_a_gap"
    expect settle(staff, meter, to, from).text_at("error") == "not_a_gap"
    expect settle(staff, meter, from, to).status() == 201

    expect statuses_of(ann.gaps(meter, "2027-01")) == ["settled", "silent"]
    expect staff_list(staff, "2027-01") == ["0 0 1 []"]
    expect ann.amount("2027-01") == "0.10"
  })
}

test "a gap is listed in every month that it reaches, even one with no readings" with scenarios {
  with_server(() => {
    ann = sign_up("ann")
    meter = install(log_in("clerk"), ann)
    _ = meter.post([("2027-01-31T12:00:00Z", 1), ("2027-03-01T00:00:00Z", 1)])
    expect ["2027-01", "2027-02", "2027-03"].map(month => statuses_of(ann.gaps(meter, month)))
      == [["open"], ["open"], ["silent"]]
  })
}

test "a silent meter is shown in each month from its last reading until now" with scenarios {
  with_server(() => {
    OneDay { staff, ann, meter } = one_day()
    _ = install(staff, ann, "never reported")
    expect ann.amount("2026-01") == "4.80" and ann.unbilled("2026-01") == ["A: 1 for 1814400 s"]
    expect ann.amount("2026-02") == "0.00" and ann.unbilled("2026-02") == ["A: 1 for 2419200 s"]
    expect staff_list(staff, "2026-01") == ["0 0 1 []"]
    for month in ["2025-12", "2027-04"] {
      expect ann.unbilled(month).is_empty() and ann.gaps(meter, month).is_empty()
      expect staff_list(staff, month).is_empty()
    }

    (from, now) = ("2026-01-11T00:00:00Z", next_second())
    (id, seconds) = (meter.id(), now.seconds() - 1_768_089_600)
    expect ann.client.get("{meter.path}/gaps/2026-01").json_at("gaps")
      == "[\{\"from\":\"{from}\",\"to\":\"{time.Timestamp.of(now)}\",\"seconds\":{seconds},\"status\":\"silent\"}]"
    expect rows_of(ann.client.get("{ann.path}/gaps/2026-01/csv"))[1..]
      == ["{id}|A|{from}|{time.Timestamp.of(now)}|{seconds}|silent||"]
    expect ann.unbilled("2027-03") == ["A: 1 for {now.seconds() % 86_400} s"]
    expect settle(staff, meter, from, "{now}").text_at("error") == "not_a_gap"
  })
}

test "a reading turns the silence before it into an open gap, which an end cuts short"
    with scenarios {
  with_server(() => {
    OneDay { staff, ann, meter } = one_day()
    expect meter.post(two_kw("2026-01-11T02:00:00Z")).status() == 200
    now = next_second()
    expect ann.gaps(meter, "2026-01")
      == ["open 2026-01-11T00:00:00Z 7200", silent("2026-01-11T02:00:00Z", now)]
    expect ann.amount("2026-01") == "4.80" and ann.unbilled("2026-01") == ["A: 2 for 1814400 s"]

    _ = end_service(staff, meter, "2026-01-11T00:05:00Z")
    expect ann.gaps(meter, "2026-01") == ["open 2026-01-11T00:00:00Z 300"]
    expect ann.amount("2026-01") == "4.80" and ann.unbilled("2026-01") == ["A: 1 for 300 s"]
  })
}

test "a meter is silent only once more than its limit has passed" with scenarios {
  with_server(() => {
    OneDay { ann, meter, .. } = one_day()
    now = next_second()
    expect meter.post(two_kw("{now - 900s}")).status() == 200
    expect statuses_of(ann.gaps(meter, "2027-03")) == ["open"]
    _ = next_second()
    expect statuses_of(ann.gaps(meter, "2027-03")) == ["open", "silent"]

    // A meter's clock may be ahead of the server's.
    expect meter.post(two_kw("{now + 4m}")).status() == 200
    expect statuses_of(ann.gaps(meter, "2027-03")) == ["open", "open"]
  })
}

test "the time before an end is a gap only if it's over the limit" with scenarios {
  with_server(() => {
    OneDay { staff, ann, meter } = one_day()
    _ = end_service(staff, meter, "2026-01-11T00:15:00Z")
    expect ann.amount("2026-01") == "4.80" and ann.unbilled("2026-01").is_empty()
    _ = end_service(staff, meter, "2026-01-11T00:15:01Z")
    expect ann.amount("2026-01") == "4.80" and ann.unbilled("2026-01") == ["A: 1 for 901 s"]
  })
}
