// What a member owes for a month, counting corrections. Until the month is closed, that's worked
// out from the readings each time that it's asked for.
import error
import time { YearMonth }
import zone { Zone }
import ./access { Holder }
import ./corrections
import ./energy { Second }
import ./ledger
import ./state { State }
import ./statement_data { Statement }
import ./statements { has_anything_to_price, statement }

// The statement that was frozen, if the month is closed, or else the one that it would get now.
pub fn shown_to(
  state: State,
  holder: Holder,
  month: YearMonth,
  local_zone: Zone,
  now: Second,
) -> Statement {
  if state.closings.has(month) {
    return state.issued.get((holder.account.member_id, month))
      else fail error.conflict("that month was closed without this statement", code: "not_issued")
  }

  open = statement(state, holder.account, holder.name, month, local_zone, now)
  if not state.follows_last_closed(month) { return open }
  ledger.with_corrections(open, corrections.review(state, holder, local_zone, now).corrections)
}

// Whether the month is open, and the member has energy, a charge or a correction in it.
pub fn owes_for_open_month(
  state: State,
  holder: Holder,
  month: YearMonth,
  local_zone: Zone,
  now: Second,
) -> Bool {
  if state.closings.has(month) { return false }
  has_anything_to_price(state, holder.account, month, local_zone, now)
    or (state.follows_last_closed(month)
      and not corrections.review(state, holder, local_zone, now).corrections.is_empty())
}
