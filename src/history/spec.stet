// What the stored rows mean, in the terms that claims use. None of this runs, and it mustn't call
// the code that it checks.
part of history

// The power that's billed for an instant, which is the lowest that the meter has reported for it,
// unless that was discarded. In claims, a "stored reading" is an instant that has such a power.
pub spec fn power_at(state: State, meter_id: Str, at: Second) -> Milliwatts? {
  reported = try state.readings.row((meter_id, at))
  if reported.is_discarded { none } else { reported.lowest }
}

spec fn is_discarded(state: State, meter_id: Str, at: Second) -> Bool {
  state.readings.row((meter_id, at))?.is_discarded == true
}

// The meter's last stored reading at or before a time.
pub spec fn reading_by(state: State, meter_id: Str, at: Int) -> Reading? {
  decreases at + 62_200_000_001
  claim if result is some(found) {
    found.at <= at and power_at(state, meter_id, found.at) == found.power
  }

  claim every other: Second {
    if other <= at and power_at(state, meter_id, other) is not none {
      result is some(found) and other <= found.at
    }
  }

  if at < -62_200_000_000 { return none }
  if Second.of(at) is some(second) and power_at(state, meter_id, second) is some(power) {
    return Reading { at: second, power }
  }

  reading_by(state, meter_id, at - 1)
}

// The meter's first stored reading at or after a time.
pub spec fn reading_from(state: State, meter_id: Str, at: Int) -> Reading? {
  decreases 253_500_000_001 - at
  claim if result is some(found) {
    at <= found.at and power_at(state, meter_id, found.at) == found.power
  }

  claim every other: Second {
    if at <= other and power_at(state, meter_id, other) is not none {
      result is some(found) and found.at <= other
    }
  }

  if at > 253_500_000_000 { return none }
  if Second.of(at) is some(second) and power_at(state, meter_id, second) is some(power) {
    return Reading { at: second, power }
  }

  reading_from(state, meter_id, at + 1)
}

// The energy to bill for the second that starts at `at`, going by the stored readings alone.
pub spec fn metered(state: State, meter_id: Str, meter: Meter, at: Int) -> Int {
  if meter.ends is some(end) and end <= at { return 0 }
  first = reading_by(state, meter_id, at) else return 0
  last = reading_from(state, meter_id, at + 1) else return 0
  if last.at - first.at > meter.gap_limit { 0 } else { area(first, last, at, at + 1) }
}

// Whether the second is charged for at the power between two readings that are within the limit.
spec fn is_billed(state: State, meter_id: Str, meter: Meter, at: Int) -> Bool {
  reading_by(state, meter_id, at) is some(first)
    and reading_from(state, meter_id, at + 1) is some(last)
    and last.at - first.at <= meter.gap_limit
    and metered(state, meter_id, meter, at) == area(first, last, at, at + 1)
}

// Whether the gap starts at a stored reading, and the next one or the end of service makes it a
// gap.
pub spec fn is_stored_gap(state: State, meter_id: Str, meter: Meter, gap: Gap) -> Bool {
  power_at(state, meter_id, gap.from) is not none
    and gap.fits(reading_from(state, meter_id, gap.from + 1)?.at, meter.gap_limit, meter.ends)
}

// Whether the gap runs from the meter's last stored reading until now, and is over the limit. A
// meter that has an end is never silent.
pub spec fn is_silence(state: State, meter_id: Str, meter: Meter, now: Int, gap: Gap) -> Bool {
  meter.ends is none
    and gap.to == now
    and gap.to - gap.from > meter.gap_limit
    and power_at(state, meter_id, gap.from) is not none
    and every at: Second {
      if gap.from < at { power_at(state, meter_id, at) is none }
    }
}

// Whether the second that starts at `at` is inside a gap, or the meter is silent then.
pub spec fn is_unbilled(state: State, meter_id: Str, meter: Meter, now: Int, at: Int) -> Bool {
  any gap: Gap {
    gap.from <= at < gap.to
      and (is_stored_gap(state, meter_id, meter, gap)
        or is_silence(state, meter_id, meter, now, gap))
  }
}

// Whether each instant's power is now the lowest of what it was and what the meter has posted for
// it, apart from those that were discarded, which still are.
pub spec fn has_recorded(before: State, after: State, meter_id: Str, posted: [Reading]) -> Bool {
  (every reading in posted {
    is_discarded(before, meter_id, reading.at)
      or is_at_most(after, meter_id, reading.at, reading.power)
  })
    and every at: Second {
      is_discarded(after, meter_id, at) == is_discarded(before, meter_id, at)
        and (if power_at(before, meter_id, at) is some(was) {
          is_at_most(after, meter_id, at, was)
        })
        and (power_at(after, meter_id, at) == power_at(before, meter_id, at)
          or any reading in posted {
            reading.at == at and power_at(after, meter_id, at) == reading.power
          })
    }
}

pub spec fn is_at_most(state: State, meter_id: Str, at: Second, power: Int) -> Bool {
  power_at(state, meter_id, at) is some(stored) and stored <= power
}

// Whether this instant is now discarded, and every other one of every meter is as it was.
pub spec fn has_discarded(before: State, after: State, meter_id: Str, faulty: Second) -> Bool {
  is_discarded(after, meter_id, faulty) and every key: (Text, Second) {
    (key.0 == meter_id and key.1 == faulty) or after.readings.row(key) == before.readings.row(key)
  }
}
