// What follows from the specification: about billed and unbilled time, then about the order in
// which readings arrive, and then about discards. None of this runs.
part of history

// No second is both charged for and reported as unbilled.
pub proof fn unbilled_time_is_free(state: State, meter_id: Str, meter: Meter, now: Int, at: Int) {
  require is_unbilled(state, meter_id, meter, now, at)
  claim metered(state, meter_id, meter, at) == 0
}

// From a meter's first reading until its end, or until now, every second is billed or shown as a
// gap, and never both. Only a last stretch that's within the limit is neither.
pub proof fn no_second_is_missed(state: State, meter_id: Str, meter: Meter, now: Second, at: Int) {
  require reading_by(state, meter_id, at) is not none, at < (meter.ends else now)
  claim not (is_billed(state, meter_id, meter, at) and is_unbilled(state, meter_id, meter, now, at))
  claim is_billed(state, meter_id, meter, at)
    or is_unbilled(state, meter_id, meter, now, at)
    or (reading_from(state, meter_id, at + 1) is none
      and reading_by(state, meter_id, at) is some(last)
      and (meter.ends else now) - last.at <= meter.gap_limit)

  // If the second is in a gap, it's the one that starts at the reading before it.
  if reading_by(state, meter_id, at) is some(first) {
    next = reading_from(state, meter_id, at + 1)
    prove reading_from(state, meter_id, first.at + 1) == next
    to = next?.at else meter.ends else now
    gap = Gap { from: first.at, to: min(to, meter.ends else to) }
    prove if to - first.at > meter.gap_limit {
      is_stored_gap(state, meter_id, meter, gap) or is_silence(state, meter_id, meter, now, gap)
    }
  }
}

// Whatever a meter reports, no time from its end onwards is charged for or shown as a gap.
pub proof fn nothing_follows_the_end(state: State, meter_id: Str, meter: Meter, now: Int, at: Int) {
  require meter.ends is some(end) and end <= at
  claim metered(state, meter_id, meter, at) == 0
  claim not is_unbilled(state, meter_id, meter, now, at)
}

// A meter's energy and gaps depend on nothing in the store but its own billed powers.
pub proof fn only_own_readings_count(
  one: State,
  other: State,
  meter_id: Str,
  meter: Meter,
  now: Int,
  at: Int,
) {
  require every each_at: Second {
    power_at(one, meter_id, each_at) == power_at(other, meter_id, each_at)
  }

  claim metered(one, meter_id, meter, at) == metered(other, meter_id, meter, at)
  claim is_unbilled(one, meter_id, meter, now, at) == is_unbilled(other, meter_id, meter, now, at)

  prove reading_by(one, meter_id, at) == reading_by(other, meter_id, at)
  prove reading_from(one, meter_id, at + 1) == reading_from(other, meter_id, at + 1)
}

// Readings for one instant leave the same row in either order, and a repeat changes nothing.
// Readings for different instants have separate rows, as `record` claims.
pub proof fn order_is_ignored(before: Reported?, a: Milliwatts, b: Milliwatts) {
  claim merged(merged(before, a), b) == merged(merged(before, b), a)
  claim merged(merged(before, a), a) == merged(before, a)
}

// Two batches, one after the other, have the effect of one batch that holds both.
pub proof fn batches_join(
  start: State,
  between: State,
  end: State,
  meter_id: Str,
  first: [Reading],
  second: [Reading],
) {
  require has_recorded(start, between, meter_id, first),
    has_recorded(between, end, meter_id, second)
  claim has_recorded(start, end, meter_id, first + second)
}

// The same readings, in any order and however often each is repeated, give the same energy and the
// same gaps at every second.
pub proof fn arrival_is_ignored(
  start: State,
  one: State,
  other: State,
  meter_id: Str,
  meter: Meter,
  sent: [Reading],
  resent: [Reading],
  now: Int,
  at: Int,
) {
  require has_recorded(start, one, meter_id, sent), has_recorded(start, other, meter_id, resent)
  require every reading in sent { resent.has(reading) }
  require every reading in resent { sent.has(reading) }
  claim metered(one, meter_id, meter, at) == metered(other, meter_id, meter, at)
  claim is_unbilled(one, meter_id, meter, now, at) == is_unbilled(other, meter_id, meter, now, at)

  only_own_readings_count(one, other, meter_id, meter, now, at)
}

// After a discard, the energy and the gaps are those of a meter that never sent anything for that
// instant, at every second. That holds whatever it sent before the discard, and whatever after.
pub proof fn as_if_never_sent(
  start: State,
  before: State,
  after: State,
  end: State,
  never_sent: State,
  meter_id: Str,
  meter: Meter,
  faulty: Second,
  earlier: [Reading],
  later: [Reading],
  others: [Reading],
  now: Int,
  at: Int,
) {
  require power_at(start, meter_id, faulty) is none
  require has_recorded(start, before, meter_id, earlier)
  require has_discarded(before, after, meter_id, faulty)
  require has_recorded(after, end, meter_id, later)
  require has_recorded(start, never_sent, meter_id, others)
  require every reading: Reading {
    others.has(reading) == (reading.at != faulty and (earlier.has(reading) or later.has(reading)))
  }

  claim metered(end, meter_id, meter, at) == metered(never_sent, meter_id, meter, at)
  claim is_unbilled(end, meter_id, meter, now, at)
    == is_unbilled(never_sent, meter_id, meter, now, at)

  only_own_readings_count(end, never_sent, meter_id, meter, now, at)
}

// A discard leaves every other meter with the same energy, the same gaps and the same silence.
pub proof fn discard_spares_other_meters(
  before: State,
  after: State,
  meter_id: Str,
  faulty: Second,
  other_id: Str,
  other: Meter,
  now: Int,
  at: Int,
  gap: Gap,
) {
  require has_discarded(before, after, meter_id, faulty), other_id != meter_id
  claim metered(after, other_id, other, at) == metered(before, other_id, other, at)
  claim is_stored_gap(after, other_id, other, gap) == is_stored_gap(before, other_id, other, gap)
  claim is_silence(after, other_id, other, now, gap)
    == is_silence(before, other_id, other, now, gap)

  only_own_readings_count(before, after, other_id, other, now, at)
}
