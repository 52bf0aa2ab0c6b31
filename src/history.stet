// Keeps what each meter has reported, in a form that doesn't depend on the order it came in.
import ./energy { Milliwatts, Reading }
import ./series { Gap, Series }
import ./state { Meter, Reported, State }
import ./timeline { Span }

fn merged(before: Reported?, power: Milliwatts) -> Reported {
  known = before else return Reported { lowest: power, highest: power }
  Reported { lowest: min(known.lowest, power), highest: max(known.highest, power) }
}

// Readings for one instant leave the same row in either order, and a repeat changes nothing.
// Readings for different instants have separate rows, as `record` claims.
pub proof fn order_is_ignored(before: Reported?, a: Milliwatts, b: Milliwatts) {
  claim merged(merged(before, a), b) == merged(merged(before, b), a)
  claim merged(merged(before, a), a) == merged(before, a)
}

// `conflicting` means that the meter has reported more than one power for that instant.
pub type Outcome = added | repeated | conflicting

pub fn record(edit state: State, meter_id: Str, reading: Reading) -> Outcome {
  claim state.readings.row((meter_id, reading.at))
    == merged((old state).readings.row((meter_id, reading.at)), reading.power)
  claim state.readings.differs_only_at((old state).readings, (meter_id, reading.at))

  before = state.readings.get((meter_id, reading.at))
  after = merged(before, reading.power)
  if before != after { state.readings.put((meter_id, reading.at), after) }
  if before is none { return :added }
  if after.lowest == after.highest { :repeated } else { :conflicting }
}

// Returns a meter's readings in the span, with the nearest one on each side, so that an interval or
// a gap that crosses either end is whole.
pub fn series(state: State, meter_id: Str, meter: Meter, span: Span) -> Series {
  earlier = state.readings.all().under(meter_id).through((meter_id, span.from))
  start = earlier.reversed().limit(1).keys().first()?.1 else span.from

  var readings = List<Reading>()
  for row in state.readings.all().under(meter_id).from((meter_id, start)) {
    at = row.key().1
    readings.push(Reading { at, power: row.value().lowest })
    if at >= span.to { break }
  }

  Series { readings, gap_limit: meter.gap_limit }
}

pub fn has_gap(state: State, meter_id: Str, meter: Meter, gap: Gap) -> Bool {
  first_second = Span { from: gap.from, to: gap.from + 1 }
  series(state, meter_id, meter, first_second).gaps() == [gap]
}
