// Saves what a meter reports, and what staff discard.
part of history

pub data Receipt is Json { added: Int, repeated: Int, conflicting: Int }

pub fn record_all(
  edit state: State,
  meter_id: Str,
  posted: [Reading],
  local_zone: Zone,
) -> Receipt {
  claim has_recorded(old state, state, meter_id, posted)
  claim result.added + result.repeated + result.conflicting == posted.size
  claim state.readings.has_same_origin((old state).readings)
  claim every key: (Text, Second) {
    key.0 == meter_id or identical(state.readings.row(key), (old state).readings.row(key))
  }

  var receipt = Receipt { added: 0, repeated: 0, conflicting: 0 }, changed = List<Second>()
  for reading in posted {
    outcome = record(edit state, meter_id, reading)
    if outcome is :added | :lowered { changed.push(reading.at) }
    match outcome {
      :added => receipt.added += 1
      :repeated => receipt.repeated += 1
      :lowered | :conflicting => receipt.conflicting += 1
    }
  }

  revisions.count_changes(edit state, meter_id, changed, local_zone)
  receipt
}

// `conflicting` means that the meter has reported more than one power for that instant. So does
// `lowered`, when this one lowers the power that's billed.
type Outcome = added | repeated | lowered | conflicting

fn record(edit state: State, meter_id: Str, reading: Reading) -> Outcome {
  claim state.readings.row((meter_id, reading.at))
    == merged((old state).readings.row((meter_id, reading.at)), reading.power)
  claim state.readings.differs_only_at((old state).readings, (meter_id, reading.at))

  before = state.readings.get((meter_id, reading.at))
  after = merged(before, reading.power)
  if before != after { state.readings.put((meter_id, reading.at), after) }
  known = before else return :added
  if after.lowest < known.lowest and not known.is_discarded { return :lowered }
  if after.lowest == after.highest { :repeated } else { :conflicting }
}

fn merged(before: Reported?, power: Milliwatts) -> Reported {
  known = before else return Reported { lowest: power, highest: power }
  Reported { ..known, lowest: min(known.lowest, power), highest: max(known.highest, power) }
}

pub fn discard(edit state: State, meter_id: Str, at: Second, local_zone: Zone) {
  claim succeeds == (power_at(old state, meter_id, at) is not none)
  claim if succeeds { has_discarded(old state, state, meter_id, at) }
  claim if fails { identical(state, old state) }
  claim identical(state, State {
    ..old state,
    readings: state.readings,
    revisions: state.revisions,
  })

  reported = error.found(state.readings.get((meter_id, at)))
  if reported.is_discarded { fail error.not_found() }
  state.readings.put((meter_id, at), Reported { ..reported, is_discarded: true })
  revisions.count_changes(edit state, meter_id, [at], local_zone)
}
