import tzdata
import ./calendar { Calendar }
import ./energy { Reading }
import ./history
import ./state { Meter }
import ./statement_data { Correction }

const january = YearMonth { year: 2026, month: 1 }
const february = YearMonth { year: 2026, month: 2 }
const day_starts = 1_768_003_200  // 10 January 2026, in UTC
const now = day_starts + 400 * 86_400
const anns_meter = Meter { member_id: "ann", label: "A", gap_limit: 900 }

fn utc() -> Zone { tzdata.load("UTC") else panic("it's a zone") }

// Ann pays 0.10, and has used 2,000 W all through that day.
fn one_day() -> State {
  var state = State {}
  state.calendars.insert(("flat", january.first_day()), Calendar { base_price: 0.10, windows: [] })
  state.enrollments.insert(("ann", january), "flat")
  state.meters.insert("A", anns_meter)
  readings = List.filled_by(97, i => Reading { at: day_starts + 900 * i, power: 2_000_000 })
  _ = history.record_all(edit state, "A", readings, utc())
  state
}

fn brought_up_to_date(drafts: Drafts, state: State) -> Drafts {
  drafts.updated(state, [access.holder("ann", "ann")], utc(), now)
}

// Saves the drafts as the route's last step does, and returns Ann's statement.
fn finish(edit state: State, month: YearMonth, ready: Drafts) -> Statement {
  save(edit state, month, Moment.from_seconds(now), brought_up_to_date(ready, state).list())
  state.issued.get(("ann", month)) else panic("she has a tariff")
}

// Ann's own rows end up just as they were, so only the last closed month shows the change.
test "a close corrects a month that was closed while it was being worked out" {
  var state = one_day()
  ready = brought_up_to_date(Drafts(february), state)

  state.meters.put("A", Meter { ..anns_meter, ends: day_starts + 12 * 3600 })
  expect finish(edit state, january, Drafts(january)).due == 2.40
  state.meters.put("A", anns_meter)

  closed = finish(edit state, february, ready)
  expect closed.corrections
    == [Correction { month: january, milliwatt_seconds: 86_400_000_000, amount: 2.40 }]
  expect closed.due == 2.40
}
