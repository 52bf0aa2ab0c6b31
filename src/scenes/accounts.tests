// Changing and resetting passwords, and leaving the staff.
import json
import tasks
import server/scenarios { Reply, TestClient, anonymous, as_user, power_loss, start, wait }
import ../main { with_server }
import ./steps {
  Member, OneDay, change_password, day_ends, evenings, log_in, one_day, put_calendar, settle,
  sign_up, statuses_of, try_login, two_kw,
}

fn reset_password(
  client: TestClient,
  member_path: Str,
  new: Str,
  own: Str = "clerk password",
) -> Reply {
  body = json.object().put("password", own).put("new_password", new)
  client.post("{member_path}/password", body.finish())
}

fn path_of(name: Str) -> Text {
  "/members/{try_login(name, "{name} password").text_at("id")}"
}

test "a new password ends all of that person's sessions, and no meter's key" with scenarios {
  name = each("clerk", "ann")
  with_server(() => {
    OneDay { ann, meter, .. } = one_day()
    (asking, other, path) = (log_in(name), log_in(name), "{ann.path}/statements/2026-01")
    changed = change_password(asking, "{name} password", "something else")
    expect asking.get(path).status() == 401 and other.get(path).status() == 401
    expect try_login(name, "{name} password").status() == 401
    expect as_user(name).with_login(changed).get(path).status() == 200

    login = try_login(name, "something else")
    expect changed.status() == 200 and login.status() == 200
    expect changed.body.replace(changed.text_at("token"), login.text_at("token")) == login.body
    expect meter.post(two_kw("2026-01-11T00:15:00Z")).status() == 200
  })
}

test "a wrong password, or a new one that joining would refuse, changes nothing" with scenarios {
  with_server(() => {
    OneDay { ann, meter, .. } = one_day()
    expect change_password(ann.client, "not her password", "something else").status() == 403
    expect ann.client.post("/password", `{"new_password":"something else"}`).status() == 400
    for weak in ["short", "password", "x".repeat(4097)] {
      expect anonymous().post("/join", "name=bo&password={weak}", :form).status() == 400
      expect change_password(ann.client, "ann password", weak).status() == 400
    }

    for outsider in [anonymous(), meter.client] {
      expect change_password(outsider, "ann password", "something else").status() == 401
    }

    expect ann.amount("2026-01") == "4.80"
    expect try_login("ann", "something else").status() == 401
    expect try_login("ann", "ann password").status() == 200
  })
}

test "when two sessions change a password at once, only one succeeds" with scenarios {
  with_server(() => {
    (sessions, choices) =
      ([sign_up("ann").client, log_in("ann")], ["first choice", "second choice"])
    changed = simulate(only: [], () => {
      tasks.map_index(2, i => change_password(sessions[i], "ann password", choices[i]).status())
    })

    expect changed.count(status => status == 200) == 1
    for i, choice in choices {
      expect try_login("ann", choice).status() == if changed[i] == 200 { 200 } else { 401 }
    }
  })
}

test "a reset ends all of the member's sessions, and no meter's key" with scenarios {
  new = each("a newer password", " spaces at both ends ")
  with_server(() => {
    OneDay { staff, ann, meter } = one_day()
    (other, bo) = (log_in("ann"), sign_up("bo"))
    expect reset_password(staff, ann.path, new).status() == 204
    for restarts in [false, true] {
      if restarts {
        power_loss()
        start([])
      }

      for session in [ann.client, other] { expect session.get("/tariffs").status() == 401 }
      expect try_login("ann", "ann password").status() == 401
      again = Member { ..ann, client: as_user("ann").with_login(try_login("ann", new)) }
      expect again.due("2026-01") == "4.80"
      for session in [staff, bo.client] { expect session.get("/tariffs").status() == 200 }
      expect meter.post(two_kw(day_ends)).status() == 200
    }
  })
}

test "only staff reset a password, never that of current staff, and a refusal changes nothing"
    with scenarios {
  with_server(() => {
    OneDay { staff, ann, meter } = one_day()
    (bo, new) = (sign_up("bo"), "a newer password")
    start(["STAFF_NAME=dee", "STAFF_PASSWORD=dee password"])
    people: List<(Str, TestClient)> = [
      ("ann", ann.client),
      ("bo", bo.client),
      ("clerk", staff),
      ("dee", log_in("dee")),
    ]

    for weak in ["x", "password", "x".repeat(4097)] {
      expect reset_password(staff, ann.path, weak).status() == 400
    }

    expect staff.post("{ann.path}/password", `{"password":"clerk password"}`).status() == 400
    expect reset_password(staff, "/members/nobody", new).status() == 404
    for name in ["clerk", "dee"] {
      expect reset_password(staff, path_of(name), new).status() == 403
    }

    expect reset_password(ann.client, ann.path, new, own: "ann password").status() == 403
    expect reset_password(bo.client, ann.path, new, own: "bo password").status() == 403
    for outsider in [meter.client, anonymous()] {
      expect reset_password(outsider, ann.path, new).status() == 401
    }

    for (name, session) in people {
      expect session.get("/tariffs").status() == 200
      expect try_login(name, new).status() == 401
        and try_login(name, "{name} password").status() == 200
    }

    expect meter.post(two_kw(day_ends)).status() == 200
  })
}

test "staff confirm their own password for a reset just as for a key" with scenarios {
  (waited, own, is_allowed) = each(
    (9m, "", true),
    (11m, "", false),
    (11m, `"password":"not the clerk's",`, false),
    (11m, `"password":"clerk password",`, true),
  )
  with_server(() => {
    OneDay { staff, ann, meter } = one_day()
    wait(waited)
    body = "\{{own}\"new_password\":\"a newer password\"}"
    (reset, key) = (staff.post("{ann.path}/password", body), staff.post("{meter.path}/key", body))
    if is_allowed {
      expect reset.status() == 204 and key.status() == 201
    } else {
      expect reset.status() == key.status() and reset.body == key.body and reset.status() >= 400
    }

    expect ann.client.get("/tariffs").status() == if is_allowed { 401 } else { 200 }
  })
}

test "a reset checks the caller's own password, then the new one, and then the member"
    with scenarios {
  with_server(() => {
    (staff, own_path, nobody) = (log_in("clerk"), path_of("clerk"), "/members/nobody")
    for (path, refusal) in [(nobody, 404), (own_path[..], 403)] {
      expect reset_password(staff, path, "x").status() == 400
      expect reset_password(staff, path, "a newer password").status() == refusal
    }

    wait(11m)
    refused = reset_password(staff, nobody, "x", own: "not the clerk's")
    expect refused.status() == 403 and refused.text_at("error") == "bad_password"
  })
}

test "a leaver can't reset a password, and staff can reset theirs" with scenarios {
  with_server(() => {
    OneDay { staff: clerk, ann, .. } = one_day()
    start(["STAFF_NAME=dee", "STAFF_PASSWORD=dee password", "FORMER_STAFF=clerk"])
    expect reset_password(clerk, ann.path, "a newer password").status() == 403
    expect reset_password(log_in("dee"), path_of("clerk"), "a newer password", own: "dee password")
        .status()
      == 204
    expect clerk.get("/tariffs").status() == 401 and ann.due("2026-01") == "4.80"
  })
}

test "whoever uses the old password during a reset is left with no way in" with scenarios {
  with_server(() => {
    (ann, staff) = (sign_up("ann"), log_in("clerk"))
    replies = simulate(only: [], () => tasks.map_index(3, i => match i {
      0 => reset_password(staff, ann.path, "a newer password")
      1 => try_login("ann", "ann password")
      else => change_password(ann.client, "ann password", "a thief's password")
    }))

    expect replies[0].status() == 204
    for reply in replies[1..] {
      if reply.status() == 200 {
        expect as_user("ann").with_login(reply).get("/tariffs").status() == 401
      }
    }

    expect try_login("ann", "a newer password").status() == 200
  })
}

test "someone who leaves the staff is an ordinary member for good" with scenarios {
  with_server(() => {
    OneDay { staff: clerk, ann, meter } = one_day()
    statement = "{ann.path}/statements/2026-01"
    (from, to) = ("2027-01-04T10:00:00Z", "2027-01-04T14:00:00Z")
    _ = meter.post([(from, 1000), (to, 1000)])
    expect settle(clerk, meter, from, to).status() == 201
    resending = clerk.with_header("idempotency-key", "k")
    expect put_calendar(resending, "flat", "2026-02-01", evenings).status() == 200

    for restart in [
      ["STAFF_NAME=dee", "STAFF_PASSWORD=dee password", "FORMER_STAFF=clerk"],
      ["STAFF_NAME=clerk", "STAFF_PASSWORD=clerk password", "FORMER_STAFF="],
    ] {
      power_loss()
      start(restart.map(setting => copy setting))
      for leaver in [clerk, resending, log_in("clerk")] {
        expect leaver.get(statement).status() == 404
        expect put_calendar(leaver, "flat", "2026-02-01", evenings).status() == 403
        expect leaver.get("/tariffs").status() == 200
      }

      dee = log_in("dee")
      expect dee.get(statement).status() == 200
      expect put_calendar(dee, "flat", "2026-02-01", evenings).status() == 200
      expect statuses_of(ann.gaps(meter, "2027-01")) == ["open", "settled", "silent"]
      expect meter.post(two_kw("2026-01-11T00:15:00Z")).status() == 200
    }
  })
}

test "naming someone who isn't staff as a leaver changes nothing" with scenarios {
  name = each("ann", "nobody", "", "not a name!")
  with_server(() => {
    OneDay { staff, ann, .. } = one_day()
    start(["FORMER_STAFF={name}"])
    expect staff.get("/members").status() == 200 and ann.amount("2026-01") == "4.80"
  })
}

test "someone who's named as both new staff and a leaver isn't staff" with scenarios {
  with_server(() => {
    start(["STAFF_NAME=dee", "STAFF_PASSWORD=dee password", "FORMER_STAFF=Dee"])
    expect log_in("dee").get("/members").status() == 403
  })
}

test "whatever fails as it starts, the server never serves a leaver as staff" with scenarios {
  with_server(() => {
    clerk = log_in("clerk")
    reply = simulate(() => {
      start(["FORMER_STAFF=clerk"])
      clerk.get("/members")
    })

    expect reply.end is not :status(200)
    expect clerk.get("/members").status() == 403
  })
}
