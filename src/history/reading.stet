// Finds the readings that count for billing, which leaves out those that were discarded.
part of history

// Returns a meter's readings in the span, with the nearest one on each side, so that an interval or
// a gap that crosses either end is whole.
pub fn series(state: State, meter_id: Str, meter: Meter, span: Span) -> Series {
  claim every at in span.from..span.to {
    result.billable(at, at + 1) == metered(state, meter_id, meter, at)
  }

  claim every gap: Gap {
    if gap.reaches(span) {
      result.is_gap(gap) == is_stored_gap(state, meter_id, meter, gap)
    }
  }

  found = read_around(state, meter_id, meter, span)
  prove every at in span.from..span.to {
    found.billable(at, at + 1) == metered(state, meter_id, meter, at)
  } by {
    bills_as_stored(state, meter_id, meter, found, span, at)
  }

  found
}

fn read_around(state: State, meter_id: Str, meter: Meter, span: Span) -> Series {
  claim result.gap_limit == meter.gap_limit and result.ends == meter.ends
  claim covers(state, meter_id, result.readings, span)
  claim stays_near(result.readings, span)

  start = last_by(state, meter_id, span.from)?.at else span.from
  var readings = List<Reading>()
  for row in state.readings.all().under(meter_id).from((meter_id, start)) {
    invariant every reading in readings {
      start <= reading.at < span.to and power_at(state, meter_id, reading.at) == reading.power
    }

    invariant every at: Second {
      if start <= at and power_at(state, meter_id, at) is not none {
        _rest.rows_left().get((meter_id, at)) is not none
          or any reading in readings { reading.at == at }
      }
    }

    reading = reading_of(row.key().1, row.value()) else continue
    readings.push(reading)
    if reading.at >= span.to { break }
  }

  found = Series { readings, gap_limit: meter.gap_limit, ends: meter.ends }
  prove every reading in found.readings {
    start <= reading.at and power_at(state, meter_id, reading.at) == reading.power
  }

  prove every at: Second {
    if start <= at and power_at(state, meter_id, at) is not none {
      any reading in found.readings { at == reading.at or span.to <= reading.at < at }
    }
  }

  found
}

// The meter's last reading at or before a time.
pub fn last_by(state: State, meter_id: Str, at: Second) -> Reading? {
  claim if result is some(last) {
    last.at <= at and power_at(state, meter_id, last.at) == last.power
  }

  claim every other: Second {
    if other <= at and power_at(state, meter_id, other) is not none {
      result is some(last) and other <= last.at
    }
  }

  // One row is nearly always enough, and a walk that has no limit is slower to start.
  var until = at
  loop {
    // All the rows so far were discarded.
    invariant until <= at and every other: Second {
      if until < other <= at { power_at(state, meter_id, other) is none }
    }

    earlier = state.readings.all().under(meter_id).through((meter_id, until)).reversed()
    ((_, time), reported) = try earlier.limit(1).to_list().first()
    if reading_of(time, reported) is some(reading) { return reading }
    until = time - 1
  }
}

// The meter's first reading at or after a time.
pub fn first_from(state: State, meter_id: Str, at: Second) -> Reading? {
  claim if result is some(first) {
    at <= first.at and power_at(state, meter_id, first.at) == first.power
  }

  claim every other: Second {
    if at <= other and power_at(state, meter_id, other) is not none {
      result is some(first) and first.at <= other
    }
  }

  var from = at
  loop {
    // All the rows so far were discarded.
    invariant at <= from and every other: Second {
      if at <= other < from { power_at(state, meter_id, other) is none }
    }

    later = state.readings.all().under(meter_id).from((meter_id, from))
    ((_, time), reported) = try later.limit(1).to_list().first()
    if reading_of(time, reported) is some(reading) { return reading }
    from = time + 1
  }
}

fn reading_of(at: Second, reported: Reported) -> Reading? {
  if reported.is_discarded { none } else { Reading { at, power: reported.lowest } }
}

// Returns the time from the meter's last reading until now, if that's over its limit and reaches
// into the span. Unlike other gaps it keeps growing, so it can't be settled.
pub fn silence(state: State, meter_id: Str, meter: Meter, span: Span, now: Second) -> Gap? {
  claim every gap: Gap {
    (result == gap) == (is_silence(state, meter_id, meter, now, gap) and gap.reaches(span))
  }

  if meter.ends is not none { return none }
  from = try last_by(state, meter_id, last_second)?.at
  if now - from <= meter.gap_limit or span.seconds_shared_with(from, now) == 0 { return none }
  Gap { from, to: now }
}

// Whether the meter has a gap with just these ends. The staff's list asks this for every
// settlement, so it reads only the reading at the gap's start, and the next one.
pub fn has_gap(state: State, meter_id: Str, meter: Meter, gap: Gap) -> Bool {
  claim result == is_stored_gap(state, meter_id, meter, gap)

  reported = state.readings.get((meter_id, gap.from)) else return false
  first = reading_of(gap.from, reported) else return false
  next = first_from(state, meter_id, first.at + 1)
  gap_after(first.at, next?.at, meter.gap_limit, meter.ends) == gap
}
