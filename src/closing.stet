// The route that closes a month, which freezes every member's statement for it.
import error
import json { Json }
import tasks
import time { YearMonth }
import zone { Zone }
import server/http { Created, Reply, Request, Response, Staff }
import server/verbs { Verbs }
import ./access
import ./drafts { Draft, Drafts, Unpriced }
import ./energy { Second }
import ./limits
import ./reports
import ./state { database, State }
import ./statement_data { Statement }
import ./timeline { month_span }

pub fn add_routes(edit router: http.Router<Text>) {
  // A close may have to read every closed month again, as after a change of time zone. Any limit on
  // its CPU time would stop it within minutes. Its reads share their core, and only its change
  // holds up other writes. The store gives that 10 seconds at most if any are waiting.
  options = http.Options { time_limit: 1h * limits.hours, memory: limits.memory }
  router.any_cpu(unlimited => {
    unlimited.with(options, group => group.write("POST /months/:month/close", close))
  })
}

table Refusal    | code: error.Sentence | message: error.Sentence {
  already_closed | "already_closed"     | "that month is already closed"
  not_ended      | "not_ended"          | "that month hasn't ended"
  out_of_order   | "out_of_order"       | "only the month after the last closed one can be closed"
}

fn refusal_of(state: State, month: YearMonth, local_zone: Zone, now: Second) -> Refusal? {
  if state.closings.has(month) { return :already_closed }
  span = month_span(month, local_zone) else return :not_ended
  if now < span.to { return :not_ended }
  if state.last_closed() is none or state.follows_last_closed(month) { none } else { :out_of_order }
}

fn save(edit state: State, month: YearMonth, closed: Moment, drafts: [Frozen<Draft>]) {
  // Nothing is saved under any other month.
  claim state.issued.has_same_origin((old state).issued)
  claim every key: (Text, YearMonth) {
    key.1 == month or identical(state.issued.row(key), (old state).issued.row(key))
  }

  state.closings.insert(month, closed)
  for draft in drafts {
    if draft.statement is some(statement) {
      state.issued.insert((draft.member_id, month), Statement { ..statement, closed })
    }

    for (covered, current) in draft.changed_months + [(month, draft.fingerprint)] {
      match current {
        some(fingerprint) => state.fingerprints.put((draft.member_id, covered), fingerprint)
        none => state.fingerprints.remove((draft.member_id, covered))
      }
    }
  }
}

// An error's message is logged, so this one is built here to keep the member's name out of the log.
fn response_for(unpriced: Unpriced) -> Response {
  Unpriced { member, member_id, month } = unpriced
  body = json.object()
    .put("error", "unpriced")
    .put("message", "{member} has no tariff or no calendar for {month}")
    .put("member", member)
    .put("member_id", member_id)
    .put("month", month)
  http.json(409, body.finish())
}

data Closed is Json { month: YearMonth, closed: Moment }

fn close(staff: Staff<Text>, request: Request, month: YearMonth) -> Response {
  local_zone = reports.local_zone()
  ready = prepare(staff, request, month) catch Unpriced(unpriced) { return response_for(unpriced) }
  database.write(request, staff, (state, tx) => {
    now = tx.now.seconds()
    if refusal_of(state, month, local_zone, now) is some(refusal) {
      fail error.conflict(refusal.message, code: refusal.code)
    }

    holders = access.billed_holders(staff, state, tx.members)
    current = ready.updated(state, holders, local_zone, now) catch Unpriced(unpriced) {
      return response_for(unpriced)
    }

    save(edit state, month, tx.now, current.list())
    Created(Closed { month, closed: tx.now }).respond()
  })
}

// The second pass catches up with whatever changed during the first, which may be long. A refusal
// is left to the write, since a repeat of a close that succeeded should get the first reply.
fn prepare(staff: Staff<Text>, request: Request, month: YearMonth) -> Drafts {
  var ready = Drafts(month)
  for _ in 0..2 {
    (members, now) = (database.members(), reports.now())
    ready = database.read(request, state => {
      if refusal_of(state, month, reports.local_zone(), now) is not none { return Drafts(month) }
      ready.updated(state, access.billed_holders(staff, state, members), reports.local_zone(), now)
    }) catch error.Error(failure) {
      if tasks.deadline_left() > 0s { fail failure }
      fail limits.refusal(limits.hours, "hours of work")
    }
  }

  ready
}
