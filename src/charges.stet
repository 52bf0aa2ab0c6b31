// What staff have agreed to charge for gaps.
import ./bill { Money }
import ./gaps { settled_gaps }
import ./history
import ./series { Gap }
import ./state { Meter, State }
import ./timeline { Span }

pub data ChargedGap { meter_id: Text, label: Text, gap: Gap, amount: Money }

// Returns the charges for these meters' gaps whose last second is in the span.
pub fn charged_gaps(state: State, meters: [(Text, Meter)], span: Span) -> List<ChargedGap> {
  var charged = List<ChargedGap>()
  for (id, meter) in meters {
    for gap in settled_gaps(state, id, span) {
      settlement = state.settlements.get((id, gap.from, gap.to)) else panic("it was just listed")
      if gap.to <= span.to and settlement.amount > 0 and history.has_gap(state, id, meter, gap) {
        charged.push(ChargedGap {
          meter_id: id,
          label: meter.label,
          gap,
          amount: settlement.amount,
        })
      }
    }
  }

  charged.sorted_by(charge => (charge.gap.from, charge.meter_id[..]))
}
