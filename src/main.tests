// These tests run the real server on a simulated network, disk and clock. It starts on 2027-03-01.
import json
import tasks
import server/access_test { Customer }
import server/request_search
import server/scenarios { Reply, TestClient, anonymous, as_user, kill, start }

fn with_server(scenario: fn()) {
  scenarios.run(main, settings: ["STAFF_NAME=clerk", "STAFF_PASSWORD=clerk password"], scenario)
}

// A member who is signed in, and the path that their routes begin with.
data Member { client: TestClient, path: Text }

fn sign_up(name: Str) -> Member {
  joined = anonymous().post("/join", "name={name}&password={name}+password", :form)
  Member { client: as_user(name).with_login(joined), path: "/members/{joined.text_at("id")}" }
}

fn log_in(name: Str) -> TestClient {
  as_user(name)
    .with_login(anonymous().post("/login", "name={name}&password={name}+password", :form))
}

test "staff register a meter once for each idempotency key, even across a crash" with scenarios {
  with_server(() => {
    (ann, staff) = (sign_up("ann"), log_in("clerk").with_header("idempotency-key", "k"))
    meter = staff.post("{ann.path}/meters", `{"label":"house"}`)
    expect meter.status() == 201 and meter.int_at("gap_limit_seconds") == 900

    kill()
    start([])
    expect staff.post("{ann.path}/meters", `{"label":"house"}`).body == meter.body
    expect ann.client.get("{ann.path}/meters").body == "\{\"meters\":[{meter.body}]}"
    expect sign_up("bo").client.get("{ann.path}/meters").status() == 404
  })
}

test "a meter needs staff, a member and a sensible gap limit" with scenarios {
  with_server(() => {
    (ann, staff) = (sign_up("ann"), log_in("clerk"))
    expect ann.client.post("{ann.path}/meters", `{"label":"a"}`).status() == 403
    expect staff.post("/members/nobody/meters", `{"label":"a"}`).status() == 404
    expect staff.post("{ann.path}/meters", `{"label":"a","gap_limit_seconds":59}`).status() == 400
  })
}

const evenings = `{"base_price":0.10,"windows":[{"name":"evening","from":"17:00","to":"21:00",`
  + `"days":["mon","tue","wed","thu","fri"],"price":0.40}]}`

test "staff add, replace and delete a calendar, which members can read" with scenarios {
  with_server(() => {
    (ann, staff, path) = (sign_up("ann"), log_in("clerk"), "/tariffs/home/calendars/2027-01-01")
    expect ann.client.put(path, evenings).status() == 403
    expect staff.put(path, `{"base_price":1,"windows":[]}`).status() == 200
    expect staff.put(path, evenings).status() == 200

    listed = ann.client.get("/tariffs")
    expect listed.int_at("calendars.size") == 1
    expect listed.text_at("calendars.0.calendar.windows.0.name") == "evening"

    expect staff.delete(path).status() == 204
    expect staff.delete(path).status() == 404
    expect ann.client.get("/tariffs").int_at("calendars.size") == 0
  })
}

test "a calendar with an overlap, a stray second or a bad price is refused" with scenarios {
  with_server(() => {
    staff = log_in("clerk")
    late = `{"name":"late","days":["fri"],"from":"20:59","to":"23:00","price":1}`
    for bad in [
      evenings.replace("}]", "},{late}]"),
      evenings.replace("17:00", "17:00:30"),
      evenings.replace("0.40", "-0.40"),
      evenings.replace("0.40", "0.400001"),
    ] {
      expect staff.put("/tariffs/home/calendars/2027-01-01", bad).status() == 400
    }
  })
}

test "staff find a member and put them on a tariff that exists" with scenarios {
  with_server(() => {
    (ann, staff) = (sign_up("ann"), log_in("clerk"))
    first = staff.get("/members?limit=1")
    second = staff.get("/members?limit=1&cursor={first.text_at("next")}")
    expect [first, second].map(page => page.text_at("members.0.name")).sorted() == ["ann", "clerk"]

    (path, home) = ("{ann.path}/tariffs/2027-01", `{"tariff":"home"}`)
    expect staff.put(path, home).status() == 409
    _ = staff.put("/tariffs/home/calendars/2027-01-01", evenings)
    expect ann.client.put(path, home).status() == 403
    expect staff.put("/members/nobody/tariffs/2027-01", home).status() == 404
    expect staff.put(path, home).status() == 200
    expect ann.client.get("{ann.path}/tariffs").body
      == `{"tariffs":[{"starts":"2027-01","tariff":"home"}]}`
  })
}

// A meter that has a key, and the path that its routes begin with.
data Device { client: TestClient, path: Text }

fn with_new_key(staff: TestClient, path: Str) -> Device {
  key = staff.post("{path}/key", `{"password":"clerk password"}`).text_at("key")
  Device { client: as_user("meter").with_header("authorization", "Bearer {key}"), path }
}

// The meter's gap limit is an hour.
fn install(staff: TestClient, member: Member, label: Str = "house") -> Device {
  body = json.object().put("label", label).put("gap_limit_seconds", 3600).finish()
  with_new_key(staff, "/meters/{staff.post("{member.path}/meters", body).text_at("id")}")
}

// Posts readings, each a time in 2027 such as "01-04T16:30:00", and a number of watts.
fn Device.post(self, readings: [(Str, Int)]) -> Reply {
  items = readings.map(((at, watts)) => "\{\"at\":\"2027-{at}Z\",\"watts\":{watts}}")
  @client.post("/readings", "\{\"readings\":[{items.join(",")}]}")
}

test "readings are listed in order of time, with the lowest of any that conflict" with scenarios {
  with_server(() => {
    (ann, staff) = (sign_up("ann"), log_in("clerk"))
    meter = install(staff, ann)
    _ = meter.post([("01-04T12:00:00", 7), ("01-04T10:00:00", 5)])
    expect meter.post([("01-04T11:00:00", 6), ("01-04T10:00:00", 5), ("01-04T12:00:00", 2)]).body
      == `{"added":1,"repeated":1,"conflicting":1}`

    listed = ann.client.get("{meter.path}/readings?since=2027-01-04T11:00:00Z")
    expect listed.body
      == `{"readings":[{"at":"2027-01-04T11:00:00Z","watts":6.000},`
        + `{"at":"2027-01-04T12:00:00Z","watts":2.000,"highest_watts":7.000}]}`
  })
}

test "one bad reading refuses its whole batch" with scenarios {
  with_server(() => {
    (ann, staff) = (sign_up("ann"), log_in("clerk"))
    meter = install(staff, ann)
    good = ("01-04T10:00:00", 5)
    expect meter.post([good, ("03-01T09:10:00", 5)]).status() == 400
    expect meter.post([good, ("01-04T11:00:00.5", 5)]).status() == 400
    expect meter.post([good, ("01-04T11:00:00", -1)]).status() == 400
    expect meter.post([good, ("01-04T11:00:00", 1_000_001)]).status() == 400
    reset_clock = `{"readings":[{"at":"1970-01-01T00:00:10Z","watts":1}]}`
    expect meter.client.post("/readings", reset_clock).status() == 400
    expect ann.client.get("{meter.path}/readings").int_at("readings.size") == 0
  })
}

test "a key posts for its own meter alone, until it's replaced or revoked" with scenarios {
  with_server(() => {
    (ann, staff, one) = (sign_up("ann"), log_in("clerk"), [("01-04T10:00:00", 5)])
    (house, barn) = (install(staff, ann), install(staff, ann, "barn"))
    expect house.post(one).status() == 200
    expect ann.client.get("{barn.path}/readings").int_at("readings.size") == 0
    expect house.client.get("{house.path}/readings").status() == 401
    expect ann.client.post("/readings", `{"readings":[]}`).status() == 401

    rekeyed = with_new_key(staff, house.path)
    expect house.post(one).status() == 401 and rekeyed.post(one).int_at("repeated") == 1
    expect staff.delete("{house.path}/key").status() == 204
    expect rekeyed.post(one).status() == 401 and barn.post(one).status() == 200
  })
}

// This runs many times, each with another crash, power loss or disk fault inside `simulate`.
test "whatever fails, an acknowledged reading is kept, and a retry adds nothing" with scenarios {
  with_server(() => {
    ann = sign_up("ann")
    meter = install(log_in("clerk"), ann)
    times = ["01-04T10:00:00", "01-04T10:01:00", "01-04T10:02:00"]
    replies = simulate(() => tasks.map_index(3, i => meter.post([(times[i], 5)])))

    saved = ann.client.get("{meter.path}/readings")
    for i, reply in replies {
      if reply.end is :status(200) { expect saved.contains(times[i]) }
    }

    for at in times { expect meter.post([(at, 5)]).status() == 200 }
    expect ann.client.get("{meter.path}/readings").int_at("readings.size") == 3
  })
}

// Creates a member with one of everything. The tests below find each route by themselves.
fn set_up_customer(name: Str) -> Customer {
  (member, spare, staff) = (sign_up(name), log_in(name), log_in("clerk"))
  meter = install(staff, member, name)
  _ = meter.post([("01-04T16:30:00", 1000), ("01-04T17:30:00", 1000), ("01-04T20:00:00", 1000)])
  _ = staff.put("/tariffs/home/calendars/2027-01-01", evenings)
  _ = staff.put("{member.path}/tariffs/2027-01", `{"tariff":"home"}`)
  _ = member.client.get("{meter.path}/readings?since=2027-01-04T17:00:00Z")
  Customer {
    people: [member.client, meter.client],
    leavers: [(spare, spare.new_request("POST", "/logout", ""))],
    staff: [staff],
    staff_only: [
      "GET /members",
      "PUT /members/:member/tariffs/:month",
      "POST /members/:member/meters",
      "/meters/:meter/key",
      "/tariffs/:tariff/*",
    ],
  }
}

test "each route keeps members apart" with scenarios {
  set_time_limit(5m)
  access_test.run(with_server, set_up_customer, [:shared("/tariffs")])  // Prices are no secret.
}

// This sends thousands of generated requests, and fails if one breaks a rule in state.stet, causes
// a panic or gets a 500.
test "no sequence of requests breaks a rule" (seed: request_search.Seed) with scenarios {
  request_search.run(with_server, seed, set_up_customer)
}
