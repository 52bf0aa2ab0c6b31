import random { Rng }
import sim
import tzdata
import ./bill { Bill, Money }
import ./calendar { Window }
import ./energy { Milliwatts }
import ./state { Settlement }
import ./timeline { Timeline }
import ./usage { Usage }

const march = YearMonth { year: 2026, month: 3 }
const march_starts = 1_772_323_200  // in UTC
const april_starts = march_starts + 31 * 86_400

fn load(name: Str) -> Zone { tzdata.load(name) else panic("it's a zone") }

fn date(month: Int, day: Int) -> Date { Date { year: 2026, month, day } }

// Its price is dearer in the hour before midnight.
fn calendar_at(price: u8) -> Calendar {
  window = json.decode<Window>(
    `{"name":"late","days":["mon","tue","sat"],"from":"23:00","to":"00:00","price":900}`
  ) catch _ {
    panic("it's a window")
  }

  Calendar { base_price: calendar.PerKwh.units(Int(price) * 100_000), windows: [window] }
}

// Ann has the meter "m", and is on the tariff "home".
fn new_state() -> State {
  var state = State {}
  state.meters.insert("m", Meter { member_id: "ann", label: "house", gap_limit: 3600 })
  state.calendars.insert(("home", date(1, 1)), calendar_at(1))
  state.enrollments.insert(("ann", date(1, 1).year_month()), "home")
  state
}

fn post(edit state: State, at: Second, power: Milliwatts, local_zone: Zone) {
  _ = history.record_all(edit state, "m", [Reading { at, power }], local_zone)
}

fn discard(edit state: State, at: Second, local_zone: Zone) {
  history.discard(edit state, "m", at, local_zone)
}

fn of_march(state: State, local_zone: Zone) -> Fingerprint? {
  of_month(state, "ann", state.meters.all().to_list(), march, local_zone)
}

test "what can't reach a month leaves its fingerprint as it was" {
  local_zone = load(each("UTC", "America/New_York", "Asia/Kathmandu"))
  span = month_span(march, local_zone) else panic("it has a span")
  var state = new_state()
  for at in [span.from - 5, span.from + 5, span.from + 9, span.to - 5, span.to] {
    post(edit state, at, 1000, local_zone)
  }

  discard(edit state, span.from + 9, local_zone)
  before = of_march(state, local_zone)

  for at in [span.from - 7, span.from - 6, span.to + 1, span.to + 2] {
    post(edit state, at, 1000, local_zone)
  }

  for at in [span.from - 7, span.to + 2] { discard(edit state, at, local_zone) }
  post(edit state, span.from + 9, 999, local_zone)
  for power in [1000, 1001, 1001] { post(edit state, span.from + 5, power, local_zone) }
  _ = state.meters.update("m", meter => { meter.ends = span.to + 900 })
  state.meters.insert("new", Meter { member_id: "ann", label: "barn", gap_limit: 900 })
  _ = history.record_all(edit state, "new", [Reading { at: span.to, power: 1 }], local_zone)
  state.calendars.insert(("home", date(4, 1)), calendar_at(2))
  state.enrollments.insert(("ann", date(4, 1).year_month()), "other")
  expect before is not none and of_march(state, local_zone) == before
}

test "a reading that's posted under another time zone still changes its month's fingerprint" {
  (utc, other) = (load("UTC"), load(each("America/New_York", "Asia/Tokyo")))
  var state = new_state()
  for at in [march_starts - 900, march_starts + 900, april_starts - 900, april_starts + 900] {
    before = of_march(state, utc)
    post(edit state, at, 1000, other)
    expect of_march(state, utc) != before
  }
}

test "a fingerprint follows the clock, even if the month has the same two ends" {
  var state = new_state()
  utc = load("UTC")
  post(edit state, march_starts + 900, 1000, utc)
  (ahead, level) = (zone.Offset { seconds: 3600, name: "A" }, zone.Offset { seconds: 0, name: "B" })
  day = Moment.from_seconds(march_starts + 86_400)
  shifted = Zone.from_changes(level, [(day, ahead), (day + 48h, level)])
  expect month_span(march, shifted) == month_span(march, utc)
  expect of_march(state, shifted) != of_march(state, utc)
}

// March's energy, its price if it has one, and its charges, from all of the readings.
fn cost_of_march(state: State, local_zone: Zone) -> (Int, Money?, Money) {
  span = month_span(march, local_zone) else panic("it has a span")
  schedule = some(schedule_of(state, "home", march, local_zone)) catch _ { none }
  var usage = Usage(schedule.map(it => Timeline(it, span)) else Timeline.uncut(span))
  meters = state.meters.all().to_list()
  for (id, meter) in meters { usage.add_meter(history.series(state, id, meter, span)) }
  bill = Bill(usage)
  (
    bill.energy,
    schedule.map(_ => bill.amount),
    charged_gaps(state, meters, span).sum(it => it.amount),
  )
}

// Near one of March's ends, and often on it, a second off, or a gap limit away.
fn draw_time(edit rng: Rng) -> Second {
  [march_starts, april_starts][rng.below(2)]
    + rng.between(-4, 4) * 1800
    + [0, 0, 1, -1][rng.below(4)]
}

test "a month costs the same whenever its fingerprint is the same" (seed: sim.Seed) {
  zones = ["UTC", "Africa/Lagos", "Europe/London"].map(load)
  var rng = random.new(seed), state = new_state(), which = 0
  around = Span { from: march_starts - 86_400, to: april_starts + 86_400 }
  var costs = Map<Fingerprint, (Int, Money?, Money)>()
  for _ in 0..36 {
    day = [date(1, 1), date(3, 1), date(3, 31)][rng.below(3)]
    match rng.below(19) {
      0 => which = rng.below(3)
      1 => state.calendars.put(("home", day), calendar_at(u8(rng.below(3))))
      2 => state.calendars.remove(("home", day))
      3..=4 => {
        ends = if rng.chance(0.5) { some(draw_time(edit rng)) } else { none }
        _ = state.meters.update("m", meter => { meter.ends = ends })
      }
      5..=6 => {
        gap = rng.choice(
          history.series(state, "m", state.meters.get("m") else continue, around).gaps(around)
        ) else continue
        amount = Money.units(rng.below(3))
        state.settlements.put(("m", gap.from, gap.to), Settlement {
          note: "agreed",
          by: "",
          at: Moment.epoch(),
          amount,
        })
      }
      7..=9 => {
        left = history.series(state, "m", state.meters.get("m") else continue, around).readings
        discard(edit state, rng.choice(left)?.at else continue, zones[which])
      }
      else => post(edit state, draw_time(edit rng), rng.below(1_000_000), zones[which])
    }

    cost = cost_of_march(state, zones[which])
    match of_march(state, zones[which]) {
      some(fingerprint) => expect costs.get_or_insert(fingerprint, cost) == cost
      none => expect cost.0 == 0 and cost.2 == 0
    }
  }
}
