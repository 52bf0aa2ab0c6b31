// Keeps what each meter has reported, in a form that doesn't depend on the order it came in.
import ./energy { Milliwatts, Reading }
import ./state { Reported, State }

fn merged(before: Reported?, power: Milliwatts) -> Reported {
  known = before else return Reported { lowest: power, highest: power }
  Reported { lowest: min(known.lowest, power), highest: max(known.highest, power) }
}

// Readings for one instant leave the same row in either order, and a repeat changes nothing.
// Readings for different instants have separate rows, as `record` claims.
pub proof fn order_is_ignored(before: Reported?, a: Milliwatts, b: Milliwatts) {
  claim merged(merged(before, a), b) == merged(merged(before, b), a)
  claim merged(merged(before, a), a) == merged(before, a)
}

// `conflicting` means that the meter has reported more than one power for that instant.
pub type Outcome = added | repeated | conflicting

pub fn record(edit state: State, meter_id: Str, reading: Reading) -> Outcome {
  claim state.readings.row((meter_id, reading.at))
    == merged((old state).readings.row((meter_id, reading.at)), reading.power)
  claim state.readings.differs_only_at((old state).readings, (meter_id, reading.at))

  before = state.readings.get((meter_id, reading.at))
  after = merged(before, reading.power)
  if before != after { state.readings.put((meter_id, reading.at), after) }
  if before is none { return :added }
  if after.lowest == after.highest { :repeated } else { :conflicting }
}
