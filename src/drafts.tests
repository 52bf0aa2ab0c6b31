import tzdata
import ./access
import ./state { Reported }

const january = YearMonth { year: 2026, month: 1 }
const january_starts = 1_767_225_600  // in UTC
const now = january_starts + 400 * 86_400

fn utc() -> Zone { tzdata.load("UTC") else panic("it's a zone") }

// The message with which January's close is refused, if it is.
fn refusal(state: State, members: Int) -> Text? {
  holders = List.filled_by(members, i => access.holder("{i}", "member {i}"))
  _ = Drafts(january).updated(state, holders, utc(), now) catch error.Error(failure) {
    return failure.public_message()
  }

  none
}

fn over(limit: Str) -> Text { "a close may have at most {limit}, so nothing was saved" }

fn meter_of(member: Int) -> Meter { Meter { member_id: "{member}", label: "A", gap_limit: 60 } }

test "a close may have 50,000 members" {
  expect refusal(State {}, members: 50_000) is none
  expect refusal(State {}, members: 50_001) == over("50000 members who have a tariff or a meter")
}

test "a close may have 100,000 meters" {
  var state = State {}
  for i in 0..100_000 { state.meters.insert("{i}", meter_of(i / 20)) }
  expect refusal(state, members: 5000) is none
  state.meters.insert("extra", meter_of(5000))
  expect refusal(state, members: 5001) == over("100000 meters")
}

test "a close may have 500,000 changes to closed months" {
  set_time_limit(120s)
  var state = State {}
  for back in 1..=500 {
    month = january.plus_months(-back) else panic("it's a month")
    state.closings.insert(month, Moment.epoch())
    for member in 0..1000 { state.fingerprints.insert(("{member}", month), [0; 32]) }
  }

  expect refusal(state, members: 1001) is none
  state.fingerprints.insert(("1000", YearMonth { year: 2025, month: 12 }), [0; 32])
  expect refusal(state, members: 1001) == over("500000 changes to members' closed months")
}

test "a close may have 250,000 charges" {
  set_time_limit(120s)
  var state = State {}
  state.calendars.insert(("flat", january.first_day()), Calendar { base_price: 1, windows: [] })
  for member in 0..=10 {
    state.enrollments.insert(("{member}", january), "flat")
    state.meters.insert("{member}", meter_of(member))
    for i in 0..=if member < 10 { 25_000 } else { 1 } {
      at: Second = january_starts + 100 * i
      state.readings.insert(("{member}", at), Reported { lowest: 0, highest: 0 })
      agreed = Settlement { note: "agreed", by: "", at: Moment.epoch(), amount: 1 }
      state.settlements.insert(("{member}", at - 100, at), agreed)
    }
  }

  expect refusal(state, members: 10) is none
  expect refusal(state, members: 11) == over("250000 charges")
}
