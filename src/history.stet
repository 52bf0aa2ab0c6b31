// Keeps what each meter has reported, in a form that doesn't depend on the order it came in.
import error
import json { Json }
import zone { Zone }
import ./energy { Milliwatts, Reading, Second, area, last_second }
import ./revisions
import ./series { Gap, Series, bills_one_second, is_in_order }
import ./state { Meter, Reported, State }
import ./timeline { Span }

part proofs/history

fn merged(before: Reported?, power: Milliwatts) -> Reported {
  known = before else return Reported { lowest: power, highest: power }
  Reported { ..known, lowest: min(known.lowest, power), highest: max(known.highest, power) }
}

// Readings for one instant leave the same row in either order, and a repeat changes nothing.
// Readings for different instants have separate rows, as `record` claims.
pub proof fn order_is_ignored(before: Reported?, a: Milliwatts, b: Milliwatts) {
  claim merged(merged(before, a), b) == merged(merged(before, b), a)
  claim merged(merged(before, a), a) == merged(before, a)
}

// `conflicting` means that the meter has reported more than one power for that instant. So does
// `lowered`, when this one lowers the power that's billed.
type Outcome = added | repeated | lowered | conflicting

fn record(edit state: State, meter_id: Str, reading: Reading) -> Outcome {
  claim state.readings.row((meter_id, reading.at))
    == merged((old state).readings.row((meter_id, reading.at)), reading.power)
  claim state.readings.differs_only_at((old state).readings, (meter_id, reading.at))

  before = state.readings.get((meter_id, reading.at))
  after = merged(before, reading.power)
  if before != after { state.readings.put((meter_id, reading.at), after) }
  known = before else return :added
  if after.lowest < known.lowest and not known.is_discarded { return :lowered }
  if after.lowest == after.highest { :repeated } else { :conflicting }
}

pub data Receipt is Json { added: Int, repeated: Int, conflicting: Int }

pub fn record_all(
  edit state: State,
  meter_id: Str,
  posted: [Reading],
  local_zone: Zone,
) -> Receipt {
  claim has_recorded(old state, state, meter_id, posted)
  claim result.added + result.repeated + result.conflicting == posted.size
  claim state.readings.has_same_origin((old state).readings)
  claim every key: (Text, Second) {
    key.0 == meter_id or identical(state.readings.row(key), (old state).readings.row(key))
  }

  var receipt = Receipt { added: 0, repeated: 0, conflicting: 0 }, changed = List<Second>()
  for reading in posted {
    outcome = record(edit state, meter_id, reading)
    if outcome is :added | :lowered { changed.push(reading.at) }
    match outcome {
      :added => receipt.added += 1
      :repeated => receipt.repeated += 1
      :lowered | :conflicting => receipt.conflicting += 1
    }
  }

  revisions.count_changes(edit state, meter_id, changed, local_zone)
  receipt
}

pub fn discard(edit state: State, meter_id: Str, at: Second, local_zone: Zone) {
  claim succeeds == (power_at(old state, meter_id, at) is not none)
  claim if succeeds { has_discarded(old state, state, meter_id, at) }
  claim if fails { identical(state, old state) }
  claim identical(state, State {
    ..old state,
    readings: state.readings,
    revisions: state.revisions,
  })

  reported = error.found(state.readings.get((meter_id, at)))
  if reported.is_discarded { fail error.not_found() }
  state.readings.put((meter_id, at), Reported { ..reported, is_discarded: true })
  revisions.count_changes(edit state, meter_id, [at], local_zone)
}

// The power that's billed for an instant, which is the lowest that the meter has reported for it,
// unless that was discarded. Below, a "stored reading" is an instant that has such a power.
pub spec fn power_at(state: State, meter_id: Str, at: Second) -> Milliwatts? {
  reported = try state.readings.row((meter_id, at))
  if reported.is_discarded { none } else { reported.lowest }
}

spec fn is_discarded(state: State, meter_id: Str, at: Second) -> Bool {
  state.readings.row((meter_id, at))?.is_discarded == true
}

// Whether each instant's power is now the lowest of what it was and what the meter has posted for
// it, apart from those that were discarded, which still are.
pub spec fn has_recorded(before: State, after: State, meter_id: Str, posted: [Reading]) -> Bool {
  (every reading in posted {
    is_discarded(before, meter_id, reading.at)
      or is_at_most(after, meter_id, reading.at, reading.power)
  })
    and every at: Second {
      is_discarded(after, meter_id, at) == is_discarded(before, meter_id, at)
        and (if power_at(before, meter_id, at) is some(was) {
          is_at_most(after, meter_id, at, was)
        })
        and (power_at(after, meter_id, at) == power_at(before, meter_id, at)
          or any reading in posted {
            reading.at == at and power_at(after, meter_id, at) == reading.power
          })
    }
}

pub spec fn is_at_most(state: State, meter_id: Str, at: Second, power: Int) -> Bool {
  power_at(state, meter_id, at) is some(stored) and stored <= power
}

// Two batches, one after the other, have the effect of one batch that holds both.
pub proof fn batches_join(
  start: State,
  between: State,
  end: State,
  meter_id: Str,
  first: [Reading],
  second: [Reading],
) {
  require has_recorded(start, between, meter_id, first),
    has_recorded(between, end, meter_id, second)
  claim has_recorded(start, end, meter_id, first + second)
}

// The same readings, in any order and however often each is repeated, give the same energy and the
// same gaps at every second.
pub proof fn arrival_is_ignored(
  start: State,
  one: State,
  other: State,
  meter_id: Str,
  meter: Meter,
  sent: [Reading],
  resent: [Reading],
  now: Int,
  at: Int,
) {
  require has_recorded(start, one, meter_id, sent), has_recorded(start, other, meter_id, resent)
  require every reading in sent { resent.has(reading) }
  require every reading in resent { sent.has(reading) }
  claim metered(one, meter_id, meter, at) == metered(other, meter_id, meter, at)
  claim is_unbilled(one, meter_id, meter, now, at) == is_unbilled(other, meter_id, meter, now, at)

  only_own_readings_count(one, other, meter_id, meter, now, at)
}

// Whether this instant is now discarded, and every other one of every meter is as it was.
pub spec fn has_discarded(before: State, after: State, meter_id: Str, faulty: Second) -> Bool {
  is_discarded(after, meter_id, faulty) and every key: (Text, Second) {
    (key.0 == meter_id and key.1 == faulty) or after.readings.row(key) == before.readings.row(key)
  }
}

// After a discard, the energy and the gaps are those of a meter that never sent anything for that
// instant, at every second. That holds whatever it sent before the discard, and whatever after.
pub proof fn as_if_never_sent(
  start: State,
  before: State,
  after: State,
  end: State,
  never_sent: State,
  meter_id: Str,
  meter: Meter,
  faulty: Second,
  earlier: [Reading],
  later: [Reading],
  others: [Reading],
  now: Int,
  at: Int,
) {
  require power_at(start, meter_id, faulty) is none
  require has_recorded(start, before, meter_id, earlier)
  require has_discarded(before, after, meter_id, faulty)
  require has_recorded(after, end, meter_id, later)
  require has_recorded(start, never_sent, meter_id, others)
  require every reading: Reading {
    others.has(reading) == (reading.at != faulty and (earlier.has(reading) or later.has(reading)))
  }

  claim metered(end, meter_id, meter, at) == metered(never_sent, meter_id, meter, at)
  claim is_unbilled(end, meter_id, meter, now, at)
    == is_unbilled(never_sent, meter_id, meter, now, at)

  only_own_readings_count(end, never_sent, meter_id, meter, now, at)
}

// A discard leaves every other meter with the same energy, the same gaps and the same silence.
pub proof fn discard_spares_other_meters(
  before: State,
  after: State,
  meter_id: Str,
  faulty: Second,
  other_id: Str,
  other: Meter,
  now: Int,
  at: Int,
  gap: Gap,
) {
  require has_discarded(before, after, meter_id, faulty), other_id != meter_id
  claim metered(after, other_id, other, at) == metered(before, other_id, other, at)
  claim is_stored_gap(after, other_id, other, gap) == is_stored_gap(before, other_id, other, gap)
  claim is_silence(after, other_id, other, now, gap)
    == is_silence(before, other_id, other, now, gap)

  only_own_readings_count(before, after, other_id, other, now, at)
}

// A meter's energy and gaps depend on nothing in the store but its own billed powers.
pub proof fn only_own_readings_count(
  one: State,
  other: State,
  meter_id: Str,
  meter: Meter,
  now: Int,
  at: Int,
) {
  require every each_at: Second {
    power_at(one, meter_id, each_at) == power_at(other, meter_id, each_at)
  }

  claim metered(one, meter_id, meter, at) == metered(other, meter_id, meter, at)
  claim is_unbilled(one, meter_id, meter, now, at) == is_unbilled(other, meter_id, meter, now, at)

  prove reading_by(one, meter_id, at) == reading_by(other, meter_id, at)
  prove reading_from(one, meter_id, at + 1) == reading_from(other, meter_id, at + 1)
}

// The meter's last stored reading at or before a time.
pub spec fn reading_by(state: State, meter_id: Str, at: Int) -> Reading? {
  decreases at + 62_200_000_001
  claim if result is some(found) {
    found.at <= at and power_at(state, meter_id, found.at) == found.power
  }

  claim every other: Second {
    if other <= at and power_at(state, meter_id, other) is not none {
      result is some(found) and other <= found.at
    }
  }

  if at < -62_200_000_000 { return none }
  if Second.of(at) is some(second) and power_at(state, meter_id, second) is some(power) {
    return Reading { at: second, power }
  }

  reading_by(state, meter_id, at - 1)
}

// The meter's first stored reading at or after a time.
pub spec fn reading_from(state: State, meter_id: Str, at: Int) -> Reading? {
  decreases 253_500_000_001 - at
  claim if result is some(found) {
    at <= found.at and power_at(state, meter_id, found.at) == found.power
  }

  claim every other: Second {
    if at <= other and power_at(state, meter_id, other) is not none {
      result is some(found) and found.at <= other
    }
  }

  if at > 253_500_000_000 { return none }
  if Second.of(at) is some(second) and power_at(state, meter_id, second) is some(power) {
    return Reading { at: second, power }
  }

  reading_from(state, meter_id, at + 1)
}

// The energy to bill for the second that starts at `at`, going by the stored readings alone.
pub spec fn metered(state: State, meter_id: Str, meter: Meter, at: Int) -> Int {
  if meter.ends is some(end) and end <= at { return 0 }
  first = reading_by(state, meter_id, at) else return 0
  last = reading_from(state, meter_id, at + 1) else return 0
  if last.at - first.at > meter.gap_limit { 0 } else { area(first, last, at, at + 1) }
}

// Whether the gap starts at a stored reading, and the next one or the end of service makes it a
// gap.
pub spec fn is_stored_gap(state: State, meter_id: Str, meter: Meter, gap: Gap) -> Bool {
  power_at(state, meter_id, gap.from) is not none
    and gap.fits(reading_from(state, meter_id, gap.from + 1)?.at, meter.gap_limit, meter.ends)
}

// Whether the gap runs from the meter's last stored reading until now, and is over the limit. A
// meter that has an end is never silent.
pub spec fn is_silence(state: State, meter_id: Str, meter: Meter, now: Int, gap: Gap) -> Bool {
  meter.ends is none
    and gap.to == now
    and gap.to - gap.from > meter.gap_limit
    and power_at(state, meter_id, gap.from) is not none
    and every at: Second {
      if gap.from < at { power_at(state, meter_id, at) is none }
    }
}

// Whether the second that starts at `at` is inside a gap, or the meter is silent then.
pub spec fn is_unbilled(state: State, meter_id: Str, meter: Meter, now: Int, at: Int) -> Bool {
  any gap: Gap {
    gap.from <= at < gap.to
      and (is_stored_gap(state, meter_id, meter, gap)
        or is_silence(state, meter_id, meter, now, gap))
  }
}

// No second is both charged for and reported as unbilled.
pub proof fn unbilled_time_is_free(state: State, meter_id: Str, meter: Meter, now: Int, at: Int) {
  require is_unbilled(state, meter_id, meter, now, at)
  claim metered(state, meter_id, meter, at) == 0
}

// Whether the second is charged for at the power between two readings that are within the limit.
spec fn is_billed(state: State, meter_id: Str, meter: Meter, at: Int) -> Bool {
  reading_by(state, meter_id, at) is some(first)
    and reading_from(state, meter_id, at + 1) is some(last)
    and last.at - first.at <= meter.gap_limit
    and metered(state, meter_id, meter, at) == area(first, last, at, at + 1)
}

// From a meter's first reading until its end, or until now, every second is billed or shown as a
// gap, and never both. Only a last stretch that's within the limit is neither.
pub proof fn no_second_is_missed(state: State, meter_id: Str, meter: Meter, now: Second, at: Int) {
  require reading_by(state, meter_id, at) is not none, at < (meter.ends else now)
  claim not (is_billed(state, meter_id, meter, at) and is_unbilled(state, meter_id, meter, now, at))
  claim is_billed(state, meter_id, meter, at)
    or is_unbilled(state, meter_id, meter, now, at)
    or (reading_from(state, meter_id, at + 1) is none
      and reading_by(state, meter_id, at) is some(last)
      and (meter.ends else now) - last.at <= meter.gap_limit)

  // If the second is in a gap, it's the one that starts at the reading before it.
  if reading_by(state, meter_id, at) is some(first) {
    next = reading_from(state, meter_id, at + 1)
    prove reading_from(state, meter_id, first.at + 1) == next
    to = next?.at else meter.ends else now
    gap = Gap { from: first.at, to: min(to, meter.ends else to) }
    prove if to - first.at > meter.gap_limit {
      is_stored_gap(state, meter_id, meter, gap) or is_silence(state, meter_id, meter, now, gap)
    }
  }
}

// Whatever a meter reports, no time from its end onwards is charged for or shown as a gap.
pub proof fn nothing_follows_the_end(state: State, meter_id: Str, meter: Meter, now: Int, at: Int) {
  require meter.ends is some(end) and end <= at
  claim metered(state, meter_id, meter, at) == 0
  claim not is_unbilled(state, meter_id, meter, now, at)
}

// Returns a meter's readings in the span, with the nearest one on each side, so that an interval or
// a gap that crosses either end is whole.
pub fn series(state: State, meter_id: Str, meter: Meter, span: Span) -> Series {
  claim every at in span.from..span.to {
    result.billable(at, at + 1) == metered(state, meter_id, meter, at)
  }

  claim every gap: Gap {
    if gap.reaches(span) {
      result.is_gap(gap) == is_stored_gap(state, meter_id, meter, gap)
    }
  }

  found = read_around(state, meter_id, meter, span)
  prove every at in span.from..span.to {
    found.billable(at, at + 1) == metered(state, meter_id, meter, at)
  } by {
    bills_as_stored(state, meter_id, meter, found, span, at)
  }

  found
}

fn read_around(state: State, meter_id: Str, meter: Meter, span: Span) -> Series {
  claim result.gap_limit == meter.gap_limit and result.ends == meter.ends
  claim covers(state, meter_id, result.readings, span)
  claim stays_near(result.readings, span)

  start = last_by(state, meter_id, span.from)?.at else span.from
  var readings = List<Reading>()
  for row in state.readings.all().under(meter_id).from((meter_id, start)) {
    invariant every reading in readings {
      start <= reading.at < span.to and power_at(state, meter_id, reading.at) == reading.power
    }

    invariant every at: Second {
      if start <= at and power_at(state, meter_id, at) is not none {
        _rest.rows_left().get((meter_id, at)) is not none
          or any reading in readings { reading.at == at }
      }
    }

    reading = reading_of(row.key().1, row.value()) else continue
    readings.push(reading)
    if reading.at >= span.to { break }
  }

  found = Series { readings, gap_limit: meter.gap_limit, ends: meter.ends }
  prove every reading in found.readings {
    start <= reading.at and power_at(state, meter_id, reading.at) == reading.power
  }

  prove every at: Second {
    if start <= at and power_at(state, meter_id, at) is not none {
      any reading in found.readings { at == reading.at or span.to <= reading.at < at }
    }
  }

  found
}

// The meter's last reading at or before a time.
pub fn last_by(state: State, meter_id: Str, at: Second) -> Reading? {
  claim if result is some(last) {
    last.at <= at and power_at(state, meter_id, last.at) == last.power
  }

  claim every other: Second {
    if other <= at and power_at(state, meter_id, other) is not none {
      result is some(last) and other <= last.at
    }
  }

  // One row is nearly always enough, and a walk that has no limit is slower to start.
  var until = at
  loop {
    // All the rows so far were discarded.
    invariant until <= at and every other: Second {
      if until < other <= at { power_at(state, meter_id, other) is none }
    }

    earlier = state.readings.all().under(meter_id).through((meter_id, until)).reversed()
    ((_, time), reported) = try earlier.limit(1).to_list().first()
    if reading_of(time, reported) is some(reading) { return reading }
    until = time - 1
  }
}

// The meter's first reading at or after a time.
pub fn first_from(state: State, meter_id: Str, at: Second) -> Reading? {
  claim if result is some(first) {
    at <= first.at and power_at(state, meter_id, first.at) == first.power
  }

  claim every other: Second {
    if at <= other and power_at(state, meter_id, other) is not none {
      result is some(first) and first.at <= other
    }
  }

  var from = at
  loop {
    // All the rows so far were discarded.
    invariant at <= from and every other: Second {
      if at <= other < from { power_at(state, meter_id, other) is none }
    }

    later = state.readings.all().under(meter_id).from((meter_id, from))
    ((_, time), reported) = try later.limit(1).to_list().first()
    if reading_of(time, reported) is some(reading) { return reading }
    from = time + 1
  }
}

fn reading_of(at: Second, reported: Reported) -> Reading? {
  if reported.is_discarded { none } else { Reading { at, power: reported.lowest } }
}

// Returns the time from the meter's last reading until now, if that's over its limit and reaches
// into the span. Unlike other gaps it keeps growing, so it can't be settled.
pub fn silence(state: State, meter_id: Str, meter: Meter, span: Span, now: Second) -> Gap? {
  claim every gap: Gap {
    (result == gap) == (is_silence(state, meter_id, meter, now, gap) and gap.reaches(span))
  }

  if meter.ends is not none { return none }
  from = try last_by(state, meter_id, last_second)?.at
  if now - from <= meter.gap_limit or span.seconds_shared_with(from, now) == 0 { return none }
  Gap { from, to: now }
}

pub fn has_gap(state: State, meter_id: Str, meter: Meter, gap: Gap) -> Bool {
  claim result == is_stored_gap(state, meter_id, meter, gap)

  // The staff's list asks this for every settlement, so it reads just the gap's two ends.
  first = reading_of(gap.from, state.readings.get((meter_id, gap.from)) else return false)
    else return false
  next = first_from(state, meter_id, gap.from + 1)
  prove next == reading_from(state, meter_id, gap.from + 1)
  readings: List<Reading> = if next is some(last) { [first, last] } else { [first] }
  ends = Series { readings, gap_limit: meter.gap_limit, ends: meter.ends }
  ends.gaps(Span { from: gap.from, to: gap.from + 1 }) == [gap]
}
