// Works out again those of a member's closed months that have changed since the last close.
import time { YearMonth }
import zone { Zone }
import ./access { Account, Holder }
import ./energy { Second }
import ./fingerprints
import ./ledger { Cost, billed_for, own_cost }
import ./state { Fingerprint, State }
import ./statement_data { Correction }
import ./statements

// Each list begins with the oldest month.
pub data Review {
  corrections: List<Correction>,
  unpriced: List<YearMonth>,                 // those that need a tariff or a calendar, and lack one
  changed: List<(YearMonth, Fingerprint?)>,  // the new fingerprints, which a close saves
}

fn changed_months(
  state: State,
  account: Account,
  local_zone: Zone,
) -> List<(YearMonth, Fingerprint?)> {
  meters = account.meters(state)
  var changed = List<(YearMonth, Fingerprint?)>()
  for month in state.closings.all().keys() {
    current = fingerprints.of_month(state, account.member_id, meters, month, local_zone)
    if current != state.fingerprints.get((account.member_id, month)) {
      changed.push((month, current))
    }
  }

  changed
}

pub fn review(state: State, holder: Holder, local_zone: Zone, now: Second) -> Review {
  changed = changed_months(state, holder.account, local_zone)
  issued = state.issued.all().under(holder.account.member_id).values()
  var costs = List<(YearMonth, Cost)>(), unpriced = List<YearMonth>()
  for (month, _) in changed {
    if statements.if_priced(state, holder, month, local_zone, now) is some(restated) {
      costs.push((month, own_cost(restated)))
    } else if billed_for(issued, month) != (Cost {})
        or statements.has_anything_to_price(state, holder.account, month, local_zone, now) {
      unpriced.push(month)
    }
  }

  Review { corrections: ledger.corrections(issued, costs), unpriced, changed }
}
