// What staff have agreed to charge for gaps.
import ./bill { Money }
import ./gaps { settled_gaps }
import ./history { is_stored_gap, metered }
import ./series { Gap }
import ./state { Meter, State }
import ./timeline { Span }

pub data ChargedGap { meter_id: Text, label: Text, gap: Gap, amount: Money }

// Whether this is one of the meter's gaps, settled for an amount, whose last second is in the span.
pub spec fn is_charged(
  state: State,
  id: Str,
  meter: Meter,
  span: Span,
  charge: ChargedGap,
) -> Bool {
  charge.meter_id == id
    and charge.label == meter.label
    and is_stored_gap(state, id, meter, charge.gap)
    and state.settlements.row((id, charge.gap.from, charge.gap.to)) is some(settlement)
    and settlement.amount == charge.amount
    and charge.amount > 0
    and span.from <= charge.gap.to - 1 < span.to
}

// Whether the list has each of these meters' charges once, and nothing else.
pub spec fn are_charged(
  state: State,
  meters: [(Text, Meter)],
  span: Span,
  listed: [ChargedGap],
) -> Bool {
  listed.all_distinct(charge => (charge.meter_id, charge.gap)) and every charge: ChargedGap {
    listed.has(charge) == any (id, meter) in meters { is_charged(state, id, meter, span, charge) }
  }
}

// While a gap is charged for, none of its seconds has any energy to bill, in any month.
pub proof fn charged_time_has_no_energy(
  state: State,
  id: Str,
  meter: Meter,
  span: Span,
  charge: ChargedGap,
  at: Int,
) {
  require is_charged(state, id, meter, span, charge), charge.gap.from <= at < charge.gap.to
  claim metered(state, id, meter, at) == 0
}

pub fn charged_gaps(state: State, meters: [(Text, Meter)], span: Span) -> List<ChargedGap> {
  claim if meters.all_distinct(((id, _)) => id) { are_charged(state, meters, span, result) }

  var charged = List<ChargedGap>()
  for done, (id, meter) in meters {
    invariant if meters.all_distinct(((each_id, _)) => each_id) {
      charged.all_distinct(charge => (charge.meter_id, charge.gap))
    }

    invariant every charge: ChargedGap {
      charged.has(charge)
        == any i in 0..done { is_charged(state, meters[i].0, meters[i].1, span, charge) }
    }

    charged.append(charged_gaps_of(state, id, meter, span))
  }

  charged.sorted_by(charge => (charge.gap.from, charge.meter_id[..]))
}

fn charged_gaps_of(state: State, id: Str, meter: Meter, span: Span) -> List<ChargedGap> {
  claim result.all_distinct(charge => charge.gap)
  claim every charge: ChargedGap {
    result.has(charge) == is_charged(state, id, meter, span, charge)
  }

  var charged = List<ChargedGap>()
  settled = settled_gaps(state, id, span)
  for done, gap in settled {
    invariant every charge: ChargedGap {
      charged.has(charge)
        == (is_charged(state, id, meter, span, charge)
          and any i in 0..done { settled[i] == charge.gap })
    }

    settlement = state.settlements.get((id, gap.from, gap.to)) else panic("it was just listed")
    if gap.to <= span.to and settlement.amount > 0 and history.has_gap(state, id, meter, gap) {
      charged.push(ChargedGap { meter_id: id, label: meter.label, gap, amount: settlement.amount })
    }
  }

  charged
}
