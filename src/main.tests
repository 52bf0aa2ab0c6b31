// These tests run the real server on a simulated network, disk and clock. It starts on 2027-03-01.
import server/access_test { Customer }
import server/request_search
import server/scenarios { TestClient, anonymous, as_user, kill, start }

fn with_server(scenario: fn()) {
  scenarios.run(main, settings: ["STAFF_NAME=clerk", "STAFF_PASSWORD=clerk password"], scenario)
}

// A member who is signed in, and the path that their routes begin with.
data Member { client: TestClient, path: Text }

fn sign_up(name: Str) -> Member {
  joined = anonymous().post("/join", "name={name}&password={name}+password", :form)
  Member { client: as_user(name).with_login(joined), path: "/members/{joined.text_at("id")}" }
}

fn log_in(name: Str) -> TestClient {
  as_user(name)
    .with_login(anonymous().post("/login", "name={name}&password={name}+password", :form))
}

test "staff register a meter once for each idempotency key, even across a crash" with scenarios {
  with_server(() => {
    (ann, staff) = (sign_up("ann"), log_in("clerk").with_header("idempotency-key", "k"))
    meter = staff.post("{ann.path}/meters", `{"label":"house"}`)
    expect meter.status() == 201 and meter.int_at("gap_limit_seconds") == 900

    kill()
    start([])
    expect staff.post("{ann.path}/meters", `{"label":"house"}`).body == meter.body
    expect ann.client.get("{ann.path}/meters").body == "\{\"meters\":[{meter.body}]}"
    expect sign_up("bo").client.get("{ann.path}/meters").status() == 404
  })
}

test "a meter needs staff, a member and a sensible gap limit" with scenarios {
  with_server(() => {
    (ann, staff) = (sign_up("ann"), log_in("clerk"))
    expect ann.client.post("{ann.path}/meters", `{"label":"a"}`).status() == 403
    expect staff.post("/members/nobody/meters", `{"label":"a"}`).status() == 404
    expect staff.post("{ann.path}/meters", `{"label":"a","gap_limit_seconds":59}`).status() == 400
  })
}

const evenings = `{"base_price":0.10,"windows":[{"name":"evening","from":"17:00","to":"21:00",`
  + `"days":["mon","tue","wed","thu","fri"],"price":0.40}]}`

test "staff add, replace and delete a calendar, which members can read" with scenarios {
  with_server(() => {
    (ann, staff, path) = (sign_up("ann"), log_in("clerk"), "/tariffs/home/calendars/2027-01-01")
    expect ann.client.put(path, evenings).status() == 403
    expect staff.put(path, `{"base_price":1,"windows":[]}`).status() == 200
    expect staff.put(path, evenings).status() == 200

    listed = ann.client.get("/tariffs")
    expect listed.int_at("calendars.size") == 1
    expect listed.text_at("calendars.0.calendar.windows.0.name") == "evening"

    expect staff.delete(path).status() == 204
    expect staff.delete(path).status() == 404
    expect ann.client.get("/tariffs").int_at("calendars.size") == 0
  })
}

test "a calendar with an overlap, a stray second or a bad price is refused" with scenarios {
  with_server(() => {
    staff = log_in("clerk")
    late = `{"name":"late","days":["fri"],"from":"20:59","to":"23:00","price":1}`
    for bad in [
      evenings.replace("}]", "},{late}]"),
      evenings.replace("17:00", "17:00:30"),
      evenings.replace("0.40", "-0.40"),
      evenings.replace("0.40", "0.400001"),
    ] {
      expect staff.put("/tariffs/home/calendars/2027-01-01", bad).status() == 400
    }
  })
}

// Creates a member with one of everything. The tests below find each route by themselves.
fn set_up_customer(name: Str) -> Customer {
  (member, spare, staff) = (sign_up(name), log_in(name), log_in("clerk"))
  _ = staff.post("{member.path}/meters", "\{\"label\":\"{name}\"}")
  _ = staff.put("/tariffs/home/calendars/2027-01-01", evenings)
  Customer {
    people: [member.client],
    leavers: [(spare, spare.new_request("POST", "/logout", ""))],
    staff: [staff],
    staff_only: ["POST /members/:member/meters", "/tariffs/:tariff/*"],
  }
}

test "each route keeps members apart" with scenarios {
  set_time_limit(5m)
  access_test.run(with_server, set_up_customer, [:shared("/tariffs")])  // Prices are no secret.
}

// This sends thousands of generated requests, and fails if one breaks a rule in state.stet, causes
// a panic or gets a 500.
test "no sequence of requests breaks a rule" (seed: request_search.Seed) with scenarios {
  request_search.run(with_server, seed, set_up_customer)
}
