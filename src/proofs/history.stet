// Why the readings around a span give the same energy and gaps there as a meter's whole history.
part of history

// Whether these are the meter's stored readings, leaving out only those that lie beyond a reading
// at or outside one of the span's ends.
spec fn covers(state: State, meter_id: Str, readings: [Reading], span: Span) -> Bool {
  (every reading in readings { power_at(state, meter_id, reading.at) == reading.power })
    and every at: Second {
      if power_at(state, meter_id, at) is not none {
        any reading in readings {
          at == reading.at or at < reading.at <= span.from or span.to <= reading.at < at
        }
      }
    }
}

spec fn stays_near(readings: [Reading], span: Span) -> Bool {
  every i in 1..readings.size { readings[i - 1].at < span.to and span.from < readings[i].at }
}

proof fn are_consecutive(state: State, meter_id: Str, found: Series, span: Span, i: Int) {
  require covers(state, meter_id, found.readings, span), stays_near(found.readings, span)
  require 1 <= i < found.readings.size
  claim every at: Second {
    if found.readings[i - 1].at < at < found.readings[i].at {
      power_at(state, meter_id, at) is none
    }
  }

  // A stored reading between them would be in the list, and so out of order.
  readings_are_sorted(found)
}

proof fn bills_as_stored(
  state: State,
  meter_id: Str,
  meter: Meter,
  found: Series,
  span: Span,
  at: Int,
) {
  require covers(state, meter_id, found.readings, span), stays_near(found.readings, span)
  require found.gap_limit == meter.gap_limit, found.ends == meter.ends, span.from <= at < span.to
  claim found.billable(at, at + 1) == metered(state, meter_id, meter, at)

  readings_are_sorted(found)
  bills_one_second(found, found.readings.size, at)
  if found.readings.find_where(reading => at < reading.at) is some(i) {
    if i > 0 { are_consecutive(state, meter_id, found, span, i) }
  }
}
