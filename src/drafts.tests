import random { Rng }
import sim
import time { Date }
import tzdata
import ./access
import ./calendar { Calendar, PerKwh }
import ./state { Reported, Settlement }

const january = YearMonth { year: 2026, month: 1 }
const january_starts = 1_767_225_600  // in UTC
const now = january_starts + 400 * 86_400

fn utc() -> Zone { tzdata.load("UTC") else panic("it's a zone") }

// The message with which January's close is refused, if it is.
fn refusal(state: State, members: Int) -> Text? {
  holders = List.filled_by(members, i => access.holder("{i}", "member {i}"))
  _ = Drafts(january).updated(state, holders, utc(), now) catch error.Error(failure) {
    return failure.public_message()
  }

  none
}

fn over(limit: Str) -> Text { "a close may have at most {limit}, so nothing was saved" }

fn meter_of(member: Int) -> Meter { Meter { member_id: "{member}", label: "A", gap_limit: 60 } }

test "a close may have 50,000 members" {
  expect refusal(State {}, members: 50_000) is none
  expect refusal(State {}, members: 50_001) == over("50000 members who have a tariff or a meter")
}

test "a close may have 100,000 meters" {
  var state = State {}
  for i in 0..100_000 { state.meters.insert("{i}", meter_of(i / 20)) }
  expect refusal(state, members: 5000) is none
  state.meters.insert("extra", meter_of(5000))
  expect refusal(state, members: 5001) == over("100000 meters")
}

test "a close may have 500,000 changes to closed months" {
  set_time_limit(120s)
  var state = State {}
  for back in 1..=500 {
    month = january.plus_months(-back) else panic("it's a month")
    state.closings.insert(month, Moment.epoch())
    for member in 0..1000 { state.fingerprints.insert(("{member}", month), [0; 32]) }
  }

  expect refusal(state, members: 1001) is none
  state.fingerprints.insert(("1000", YearMonth { year: 2025, month: 12 }), [0; 32])
  expect refusal(state, members: 1001) == over("500000 changes to members' closed months")
}

test "a close may have 250,000 charges" {
  set_time_limit(120s)
  var state = State {}
  state.calendars.insert(("flat", january.first_day()), Calendar { base_price: 1, windows: [] })
  for member in 0..=10 {
    state.enrollments.insert(("{member}", january), "flat")
    state.meters.insert("{member}", meter_of(member))
    for i in 0..=if member < 10 { 25_000 } else { 1 } {
      at: Second = january_starts + 100 * i
      state.readings.insert(("{member}", at), Reported { lowest: 0, highest: 0 })
      agreed = Settlement { note: "agreed", by: "", at: Moment.epoch(), amount: 1 }
      state.settlements.insert(("{member}", at - 100, at), agreed)
    }
  }

  expect refusal(state, members: 10) is none
  expect refusal(state, members: 11) == over("250000 charges")
}

fn month_of(text: Str) -> YearMonth { YearMonth.parse(text) else panic("it's a month") }
fn date_of(text: Str) -> Date { Date.parse(text) else panic("it's a date") }

fn flat(price: Int) -> Calendar {
  Calendar { base_price: PerKwh.units(price * 100_000), windows: [] }
}

const tariffs: List<Text> = ["a", "b", "unused"]
const months: List<Text> = ["2025-11", "2025-12", "2026-01"]

// These lie before, in and after those months, and on either side of their ends.
const dates: List<Text> = [
  "2021-06-01", "2025-10-31", "2025-11-01", "2025-11-02", "2025-11-30", "2025-12-01", "2025-12-31",
  "2026-01-01", "2026-01-31", "2026-02-01",
]

fn pick(edit rng: Rng, texts: [Text]) -> Text { rng.choice(texts) else panic("there are some") }

// November and December are closed. Two members have energy in each month, and move between
// tariffs.
fn draw_state(edit rng: Rng) -> State {
  var state = State {}
  for month in months[..2] { state.closings.insert(month_of(month), Moment.epoch()) }
  for tariff in tariffs {
    state.calendars.insert((tariff, date_of("2020-01-01")), flat(1))
  }

  for _ in 0..8 {
    state.calendars.put((pick(edit rng, tariffs), date_of(pick(edit rng, dates))), flat(2))
  }

  for member in 0..2 {
    state.meters.insert("{member}", meter_of(member))
    state.enrollments.insert(("{member}", month_of("2020-01")), pick(edit rng, tariffs[..2]))
    state.enrollments.insert(
      ("{member}", month_of(pick(edit rng, months))),
      pick(edit rng, tariffs[..2]),
    )
    state.enrollments.insert(("{member}", month_of("2026-02")), "unused")
    for date in dates {
      at: Second = date_of(date).start_of_day().seconds()
      for later in [0, 60] {
        state.readings.insert(("{member}", at + later), Reported {
          lowest: 60_000_000,
          highest: 60_000_000,
        })
      }
    }
  }

  state
}

// The calendars that price some day of those months for the member, found a day at a time.
fn in_force(state: State, member: Int) -> Map<(Text, Date), Calendar> {
  (enrollments, calendars) = (state.enrollments.all().to_list(), state.calendars.all().to_list())
  var found = Map<(Text, Date), Calendar>()
  for day in date_of("2025-11-01").through(date_of("2026-01-31")) {
    (_, tariff) = enrollments.last_where(
      ((key, _)) => key.0 == "{member}" and key.1.first_day() <= day
    ) else panic("they have a tariff")
    (key, calendar) = calendars.last_where(((key, _)) => key.0 == tariff and key.1 <= day)
      else panic("it has a calendar")
    found[key] = calendar
  }

  found
}

// A draft that's reused keeps the name that it was first worked out under.
fn Drafts.under_name(self, name: Str, state: State) -> Drafts {
  @updated(state, List.filled_by(2, i => access.holder("{i}", name)), utc(), now)
}

test "a close keeps nothing of a calendar that prices none of its months" (seed: sim.Seed) {
  var rng = random.new(seed)
  state = draw_state(edit rng)
  var bare = copy state
  used = [0, 1].map(member => in_force(state, member))
  for key in state.calendars.all().keys() {
    if not used.any(calendars => calendars.has(key)) { bare.calendars.remove(key) }
  }

  expect Drafts(january).under_name("x", state) == Drafts(january).under_name("x", bare)
}

test "an edit to a calendar during a close redoes just the members whom it prices" (
  seed: sim.Seed,
) {
  set_time_limit(120s)
  var rng = random.new(seed), state = draw_state(edit rng)
  first = Drafts(january).under_name("first", state)
  var drafts = copy first
  for step in 0..6 {
    before = copy state
    key = (pick(edit rng, tariffs), date_of(pick(edit rng, dates)))
    if rng.chance(0.3) {
      state.calendars.remove(key)
    } else {
      state.calendars.put(key, flat(rng.between(2, 4)))
    }

    state.note_calendar_edits(before)
    drafts = drafts.under_name("step {step}", state)
    for member, draft in drafts.list() {
      name = draft.statement?.member else panic("they have a tariff")
      expect (name == "step {step}") == (in_force(state, member) != in_force(before, member))
      afresh = draft_for(state, access.holder("{member}", name), january, utc(), now)
      expect draft.value == afresh
    }
  }

  // The same edits, all between two passes.
  expect first.under_name("first", state).list()
    == Drafts(january).under_name("first", state).list()
}
