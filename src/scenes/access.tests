// Who may see and do what. These tests find every route by themselves.
import server/access_test { Customer }
import server/request_search
import server/scenarios { anonymous }
import server/two_worlds
import ../main { with_server }
import ./steps {
  close_all, discard, end_service, enrolled, install, log_in, put_tariff, settle, withdraw,
}

// Creates a member with one of everything. The tests below find each route by themselves.
fn set_up_customer(name: Str) -> Customer {
  staff = log_in("clerk")
  (member, spare) = (enrolled(staff, name).after_password_change(name), log_in(name))
  meter = install(staff, member, name)

  // These have three gaps. Two stay open, so that the request search has some left to settle.
  times = [
    "2027-01-04T16:30:00Z", "2027-01-04T17:30:00Z", "2027-01-04T20:00:00Z", "2027-01-04T23:00:00Z",
    "2027-01-05T23:00:00Z",
  ]
  _ = meter.post(times.map(at => (at, 1000)))
  _ = member.gaps(meter, "2027-01")
  _ = settle(staff, meter, "2027-01-04T17:30:00Z", "2027-01-04T20:00:00Z", note: name)
  _ = settle(staff, meter, "2027-01-04T20:00:00Z", "2027-01-04T23:00:00Z", note: name)
  _ = withdraw(staff, meter, "2027-01-04T20:00:00Z", "2027-01-04T23:00:00Z")
  _ = member.gaps(meter, "2027-01")
  _ = member.statement("2027-01")
  for report in ["statements", "gaps"] { _ = staff.get("{member.path}/{report}/2027-01/csv") }
  _ = staff.get("/statements/2027-01/csv")
  _ = member.client.get("{meter.path}/readings?since=2027-01-04T17:00:00Z")
  _ = end_service(staff, meter, "2027-01-07T00:00:00Z")
  _ = meter.post([("2027-01-04T17:00:00Z", 9000)])
  _ = discard(staff, meter, "2027-01-04T17:00:00Z")

  // A month only closes once, so each customer closes another.
  close_all(staff, [if name == access_test.names[0] { "2026-11" } else { "2026-12" }])
  Customer {
    people: [member.client, meter.client],
    leavers: [(spare, spare.new_request("POST", "/logout", ""))],
    staff: [staff],
    staff_only: [
      "GET /members",
      "GET /gaps/:month",
      "POST /months/:month/close",
      "GET /statements/:month/csv",
      "/meters/:meter/settlements",
      "/meters/:meter/settlements/withdraw",
      "PUT DELETE /members/:member/tariffs/:month",
      "POST /members/:member/meters",
      "POST /members/:member/password",
      "/meters/:meter/key",
      "/meters/:meter/end",
      "/meters/:meter/readings/discard",
      "/tariffs/:tariff/*",
    ],
  }
}

test "each route keeps members apart" with scenarios {
  set_time_limit(5m)
  access_test.run(with_server, set_up_customer, [:shared("/tariffs")])  // Prices are no secret.
}

// This sends thousands of generated requests, and fails if one breaks a rule in state.stet, causes
// a panic or gets a 500.
test "no sequence of requests breaks a rule" (seed: request_search.Seed) with scenarios {
  set_time_limit(120s)
  request_search.run(with_server, seed, set_up_customer)
}

// This compares every reply and refusal that the others get, with Ann's changes and without them.
test "other members and meters can't tell what's in Ann's account" with scenarios {
  set_time_limit(5m)
  two_worlds.run(with_server, worlds => {
    staff = log_in("clerk")
    (ann, bo) = (enrolled(staff, "ann"), enrolled(staff, "bo").after_password_change("bo"))
    (anns, bos) = (install(staff, ann), install(staff, bo))
    (from, to) = ("2027-01-04T10:00:00Z", "2027-01-04T14:00:00Z")
    for meter in [anns, bos] { _ = meter.post([(from, 1000), (to, 1000)]) }

    outsiders = [bo.client, bos.client, anonymous()]
    barn = worlds.secretly(owner: ann.client, outsiders: outsiders, () => {
      expect settle(staff, anns, from, to, "5").status() == 201
      expect anns.post([("2027-01-04T11:00:00Z", 7000)]).status() == 200
      expect discard(staff, anns, to).status() == 204
      expect end_service(staff, anns, "2027-01-05T00:00:00Z").status() == 200
      expect put_tariff(staff, ann, "2026-12", "home").status() == 200
      staff.post("{ann.path}/meters", `{"label":"barn"}`)
    })

    worlds.also_get(["/meters/{barn.text_at("id")}/gaps/2027-01"])
    for (member, meter) in [(ann, anns), (bo, bos)] {
      for month in ["2026-12", "2027-01"] {
        reports = ["statements/{month}", "statements/{month}/csv", "gaps/{month}/csv"]
        worlds.also_get(reports.map(report => "{member.path}/{report}"))
        worlds.also_get(["{meter.path}/gaps/{month}", "/gaps/{month}", "/statements/{month}/csv"])
      }
    }
  })
}
