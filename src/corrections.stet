// Works out a member's closed months again, to find what has changed since they were billed.
import time { YearMonth }
import zone { Zone }
import ./access { Holder }
import ./energy { Second }
import ./ledger { Cost, billed_for, own_cost }
import ./state { State }
import ./statement_data { Correction }
import ./statements

// `unpriced` has the closed months that need a tariff or a calendar, and lack one. Both lists begin
// with the oldest.
pub data Review { corrections: List<Correction>, unpriced: List<YearMonth> }

pub fn review(state: State, holder: Holder, local_zone: Zone, now: Second) -> Review {
  issued = state.issued.all().under(holder.account.member_id).values()
  var costs = List<(YearMonth, Cost)>(), unpriced = List<YearMonth>()
  for month in state.closings.all().keys() {
    if statements.if_priced(state, holder, month, local_zone, now) is some(restated) {
      costs.push((month, own_cost(restated)))
    } else if billed_for(issued, month) != (Cost {})
        or statements.has_anything_to_price(state, holder.account, month, local_zone, now) {
      unpriced.push(month)
    }
  }

  Review { corrections: ledger.corrections(issued, costs), unpriced }
}
