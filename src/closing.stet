// The route that closes a month, which freezes every member's statement for it.
import error
import json { Json }
import time { YearMonth }
import zone { Zone }
import server/http { Created, Reply, Request, Response, Staff }
import server/verbs { Verbs }
import ./access { Holder }
import ./corrections
import ./energy { Second }
import ./fingerprints
import ./ledger
import ./reports
import ./state { database, Fingerprint, State }
import ./statement_data { Statement }
import ./statements
import ./timeline { month_span }

pub fn add_routes(edit router: http.Router<Text>) {
  router.with(reports.options, group => group.write("POST /months/:month/close", close))
}

table Refusal    | code: error.Sentence | message: error.Sentence {
  already_closed | "already_closed"     | "that month is already closed"
  not_ended      | "not_ended"          | "that month hasn't ended"
  out_of_order   | "out_of_order"       | "only the month after the last closed one can be closed"
}

fn refusal_of(state: State, month: YearMonth, local_zone: Zone, now: Second) -> Refusal? {
  if state.closings.has(month) { return :already_closed }
  span = month_span(month, local_zone) else return :not_ended
  if now < span.to { return :not_ended }
  if state.last_closed() is none or state.follows_last_closed(month) { none } else { :out_of_order }
}

// A month that lacks a tariff or a calendar, though the member has something to pay for it.
data Unpriced { member: Text, member_id: Text, month: YearMonth }

// What a close saves for one member. It has no statement if they have none and need none.
data Draft { member_id: Text, statement: Statement?, fingerprints: List<(YearMonth, Fingerprint?)> }

fn draft_for(
  state: State,
  holder: Holder,
  month: YearMonth,
  local_zone: Zone,
  now: Second,
) -> Draft {
  (name, member_id) = (holder.name, holder.account.member_id)
  review = corrections.review(state, holder, local_zone, now)
  if review.unpriced.first() is some(oldest) {
    fail Unpriced { member: name, member_id, month: oldest }
  }

  priced = statements.if_priced(state, holder, month, local_zone, now)
  if priced is none
      and (not review.corrections.is_empty()
        or statements.has_anything_to_price(state, holder.account, month, local_zone, now)) {
    fail Unpriced { member: name, member_id, month }
  }

  own = fingerprints.of_month(state, member_id, holder.account.meters(state), month, local_zone)
  Draft {
    member_id,
    statement: priced.map(it => ledger.with_corrections(it, review.corrections)),
    fingerprints: review.changed + [(month, own)],
  }
}

fn save(edit state: State, month: YearMonth, closed: Moment, drafts: [Draft]) {
  state.closings.insert(month, closed)
  for draft in drafts {
    if draft.statement is some(statement) {
      state.issued.insert((draft.member_id, month), Statement { ..statement, closed })
    }

    for (covered, current) in draft.fingerprints {
      match current {
        some(fingerprint) => state.fingerprints.put((draft.member_id, covered), fingerprint)
        none => state.fingerprints.remove((draft.member_id, covered))
      }
    }
  }
}

// An error's message is logged, so this one is built here to keep the member's name out of the log.
fn Unpriced.response(self) -> Response {
  body = json.object()
    .put("error", "unpriced")
    .put("message", "{@member} has no tariff or no calendar for {@month}")
    .put("member", @member)
    .put("member_id", @member_id)
    .put("month", @month)
  http.json(409, body.finish())
}

data Closed is Json { month: YearMonth, closed: Moment }

fn close(staff: Staff<Text>, request: Request, month: YearMonth) -> Response {
  local_zone = reports.local_zone()
  database.write(request, staff, (state, tx) => {
    now = tx.now.seconds()
    if refusal_of(state, month, local_zone, now) is some(refusal) {
      fail error.conflict(refusal.message, code: refusal.code)
    }

    holders = access.all_holders(staff, tx.members)
    drafts = holders.map(
      holder => draft_for(state, holder, month, local_zone, now)
    ) catch Unpriced(unpriced) {
      return unpriced.response()
    }

    save(edit state, month, tx.now, drafts)
    Created(Closed { month, closed: tx.now }).respond()
  })
}
