// The routes for members' meters, their keys and the end of their service.
import error
import json { Json }
import time { Timestamp }
import server/account as passwords
import server/api_keys
import server/http { Created, MaybeStaff, Reply, Request, Response, Staff }
import server/members
import server/verbs { Verbs }
import ./access
import ./accounts
import ./energy { GapLimit }
import ./state { database, Label, Meter }
import ./units { Instant, instant, is_in_future }

pub fn add_routes(edit router: http.Router<Text>) {
  router.write("POST /members/:member/meters", register)
  router.read("GET /members/:member/meters", list)
  router.with(members.slow, group => group.write("POST /meters/:meter/key", issue_key))
  router.write("DELETE /meters/:meter/key", revoke_key)
  router.write("PUT /meters/:meter/end", set_end)
  router.write("DELETE /meters/:meter/end", remove_end)
}

data NewMeter is Json { label: Label, gap_limit_seconds: GapLimit = 900 }
data MeterView { id: Text, label: Text, gap_limit_seconds: Int, ends: Timestamp? }
MeterView is Json { writes_null = true }

fn view(id: Str, meter: Meter) -> MeterView {
  MeterView {
    id,
    label: meter.label,
    gap_limit_seconds: meter.gap_limit,
    ends: meter.ends.map(instant),
  }
}

fn register(staff: Staff<Text>, request: Request, member: Str, new: NewMeter) -> Response {
  database.write(request, staff, (state, tx) => {
    _ = error.found(tx.members.get(member))
    id = tx.new_id()
    meter = Meter { member_id: member, label: new.label, gap_limit: new.gap_limit_seconds }
    state.meters.insert(id, meter)
    Created(view(id, meter)).respond()
  })
}

data MeterList is Json { meters: List<MeterView> }

fn list(who: MaybeStaff<Text>, request: Request, member: Str) -> MeterList {
  account = access.account(who, member)
  database.read(request, state => {
    MeterList { meters: account.meters(state).map(((id, meter)) => view(id, meter)) }
  })
}

data KeyView is Json { meter: Text }

// The library adds the key's text to the reply, as "key". A key outlasts the session that made it,
// so ten minutes after logging in, staff have to send their password.
fn issue_key(staff: Staff<Text>, request: Request, meter: Str) -> Response {
  api_keys.create(
    request,
    http.caller_of_staff(staff),
    passwords.password_if_sent(request),
    "meter key",
    database,
    password_grace: accounts.password_grace,
    (state, tx, new_key) => {
      if not state.meters.has(meter) { fail error.not_found() }
      for key in api_keys.list(tx.members, :team(meter)) {
        if key.id != new_key.id { api_keys.revoke(edit tx, :team(meter), key.id) }
      }

      Created(KeyView { meter }).respond()
    },
    rights: :team(meter),
    prefix: "meter_",
  )
}

fn revoke_key(staff: Staff<Text>, request: Request, meter: Str) -> Response {
  database.write(request, staff, (state, tx) => {
    if not state.meters.has(meter) { fail error.not_found() }
    api_keys.revoke_team_keys(edit tx, meter)
    http.empty(204)
  })
}

data End is Json { at: Instant }

fn set_end(staff: Staff<Text>, request: Request, meter: Str, end: End) -> Response {
  database.write(request, staff, (state, tx) => {
    ended = Meter { ..error.found(state.meters.get(meter)), ends: end.at.moment().seconds() }
    if is_in_future(end.at, tx.now) {
      fail error.bad_request("the end is in the future", code: "future_end")
    }

    state.meters.put(meter, ended)
    http.json_of(200, view(meter, ended))
  })
}

fn remove_end(staff: Staff<Text>, request: Request, meter: Str) -> Response {
  database.write(request, staff, (state, _) => {
    found = error.found(state.meters.get(meter))
    if found.ends is none { fail error.not_found() }
    state.meters.put(meter, Meter { ..found, ends: none })
    http.empty(204)
  })
}
