// What a member owes for a month, counting corrections. Until the month is closed, that's worked
// out from the readings each time that it's asked for.
import time { YearMonth }
import zone { Zone }
import ./access { Holder }
import ./corrections
import ./energy { Second }
import ./ledger
import ./schedules { NoPrice }
import ./state { State }
import ./statement_data { Correction, Statement }
import ./statements { has_anything_to_price, statement }

// What a member has for a month. `not_issued` means that it was closed without their statement.
pub type Standing = stated(Statement) | no_price(NoPrice) | not_issued

// Gives the statement that was frozen, if the month is closed, or else the one that it would get
// now.
pub fn standing(
  state: State,
  holder: Holder,
  month: YearMonth,
  local_zone: Zone,
  now: Second,
) -> Standing {
  if state.closings.has(month) {
    return :stated(state.issued.get((holder.account.member_id, month)) else return :not_issued)
  }

  open = statement(
    state, holder.account, holder.name, month, local_zone, now,
  ) catch NoPrice(reason) {
    return :no_price(reason)
  }

  :stated(ledger.with_corrections(open, corrections_in(state, holder, month, local_zone, now)))
}

// The corrections that an open month carries.
fn corrections_in(
  state: State,
  holder: Holder,
  month: YearMonth,
  local_zone: Zone,
  now: Second,
) -> List<Correction> {
  if not state.follows_last_closed(month) { return [] }
  corrections.review(state, holder, local_zone, now).corrections
}

// Whether the member has energy, a charge or a correction in an open month. If it can't be priced,
// they then get an `unpriced` row, and it can't be closed.
//
// A caller that has the month's corrections passes them as `known`, to save reading any month
// again.
pub fn owes_for(
  state: State,
  holder: Holder,
  month: YearMonth,
  local_zone: Zone,
  now: Second,
  known: [Correction]? = none,
) -> Bool {
  if known is some(listed) and not listed.is_empty() { return true }
  has_anything_to_price(state, holder.account, month, local_zone, now)
    or (known is none and not corrections_in(state, holder, month, local_zone, now).is_empty())
}
