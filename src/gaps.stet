// Works out a meter's gap list, from its readings, its end of service and its settlements.
import ./energy { Second }
import ./history { is_silence, is_stored_gap }
import ./series { Gap }
import ./state { Meter, Settlement, State }
import ./timeline { Span }

// `superseded` means that it was settled, and then a late reading, a discard or the meter's end
// changed it. It's no longer a gap, but stays listed until staff withdraw the settlement. `silent`
// is the time since the meter's last reading.
pub type Status = open | settled | superseded | silent

pub data Listed { gap: Gap, status: Status, settlement: Settlement? }

spec fn is_true(state: State, meter_id: Str, meter: Meter, now: Int, listed: Listed) -> Bool {
  settlement = state.settlements.row((meter_id, listed.gap.from, listed.gap.to))
  is_gap = is_stored_gap(state, meter_id, meter, listed.gap)
  match listed.status {
    :open => is_gap and settlement is none and listed.settlement is none
    :settled => is_gap and settlement is not none and listed.settlement == settlement
    :superseded => not is_gap and settlement is not none and listed.settlement == settlement
    :silent => is_silence(state, meter_id, meter, now, listed.gap) and listed.settlement is none
  }
}

// Returns a meter's gaps and superseded settlements that reach into the span, in order of time, and
// then any silence.
pub fn gaps_in(state: State, meter_id: Str, meter: Meter, span: Span, now: Second) -> List<Listed> {
  claim every gap: Gap {
    if gap.reaches(span)
        and (is_stored_gap(state, meter_id, meter, gap)
          or state.settlements.row((meter_id, gap.from, gap.to)) is not none) {
      any listed in result { listed.gap == gap and listed.status is not :silent }
    }
  }

  claim every gap: Gap {
    if gap.reaches(span) and is_silence(state, meter_id, meter, now, gap) {
      any listed in result { listed.gap == gap and listed.status is :silent }
    }
  }

  claim every listed in result {
    listed.gap.reaches(span) and is_true(state, meter_id, meter, now, listed)
  }

  // For one second, a silence can have the same two ends as a superseded settlement.
  claim result.all_distinct(listed => (listed.gap, listed.status is :silent))

  gaps = history.series(state, meter_id, meter, span).gaps(span)
  prove every gap: Gap {
    gaps.has(gap) == (is_stored_gap(state, meter_id, meter, gap) and gap.reaches(span))
  }

  current = Set.of(gaps)
  former = settled_gaps(state, meter_id, span).filter(gap => not current.has(gap))
  prove every gap: Gap {
    former.has(gap)
      == (gap.reaches(span)
        and not is_stored_gap(state, meter_id, meter, gap)
        and state.settlements.row((meter_id, gap.from, gap.to)) is not none)
  }

  prove former.all_distinct(gap => gap)
  both = gaps + former
  spec unsorted = both
  all_gaps = both.sorted_by(gap => (gap.from, gap.to))
  prove every gap: Gap { all_gaps.has(gap) == unsorted.has(gap) }
  var entries = all_gaps.map(gap => {
    settlement = state.settlements.get((meter_id, gap.from, gap.to))
    Listed { gap, status: status_of(current.has(gap), settlement is not none), settlement }
  })

  if history.silence(state, meter_id, meter, span, now) is some(gap) {
    entries.push(Listed { gap, status: :silent, settlement: none })
  }

  entries
}

table status_of(is_gap: Bool, is_settled: Bool) -> Status {
  false | _     => :superseded
  true  | true  => :settled
  true  | false => :open
}

pub fn settled_gaps(state: State, meter_id: Str, span: Span) -> List<Gap> {
  claim every gap: Gap {
    result.has(gap)
      == (gap.reaches(span) and state.settlements.row((meter_id, gap.from, gap.to)) is not none)
  }

  claim result.all_distinct(gap => gap)

  keys = state.settlements.all().under(meter_id).keys()
  ever = keys.map(((_, from, to)) => Gap { from, to })
  prove every gap: Gap { ever.has(gap) == keys.has((meter_id, gap.from, gap.to)) }
  prove ever.all_distinct(gap => gap)
  ever.filter(gap => span.seconds_shared_with(gap.from, gap.to) > 0)
}

// Whether the meter's gap list for the span has a superseded settlement. This reads only the
// readings at the start of each settlement, however many the span has.
pub fn has_superseded(state: State, meter_id: Str, meter: Meter, span: Span) -> Bool {
  claim result == any gap: Gap {
    gap.reaches(span)
      and state.settlements.row((meter_id, gap.from, gap.to)) is not none
      and not is_stored_gap(state, meter_id, meter, gap)
  }

  settled = settled_gaps(state, meter_id, span)
  for done, gap in settled {
    invariant every i in 0..done { is_stored_gap(state, meter_id, meter, settled[i]) }

    if not history.has_gap(state, meter_id, meter, gap) { return true }
  }

  false
}
