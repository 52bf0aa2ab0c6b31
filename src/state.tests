// These tests break each rule in `State.rules` on purpose. The routes never do, so nothing else
// would notice if a rule were weakened or removed.
import ./statement_data { Total }

const anns_meter = Meter { member_id: "ann", label: "house", gap_limit: 900 }
const waived = Settlement { note: "waived", by: "someone", at: Moment.epoch() }
const revised = Revised { earliest: 0, latest: 1000, count: 2 }
const steady = Reported { lowest: 5, highest: 5 }
const discarded = Reported { ..steady, is_discarded: true }
const day = time.date(Moment.epoch())
const january = YearMonth { year: 1970, month: 1 }
const february = YearMonth { year: 1970, month: 2 }

fn blank_statement(month: YearMonth) -> Statement {
  Statement {
    member: "bo",
    month,
    time_zone: "UTC",
    tariff: "old",
    lines: [],
    total: Total { milliwatt_seconds: 0, kwh: 0, amount: 0 },
    unbilled: [],
    charges: [],
    due: 0,
  }
}

// Returns whether the rules let someone in this role make an edit, when Ann has the meter "m",
// with one reading and one settled gap, Bo is on the tariff "old", and January is closed with a
// statement for Bo.
fn is_allowed(role: Int, make_edit: fn(edit State)) -> Bool {
  var before = State {}
  before.meters.insert("m", anns_meter)
  before.readings.insert(("m", 0), steady)
  before.settlements.insert(("m", 0, 1000), waived)
  before.calendars.insert(("old", day), Calendar { base_price: 2, windows: [] })
  before.enrollments.insert(("bo", day.year_month()), "old")
  before.revisions.insert(("m", 0), revised)
  before.closings.insert(january, Moment.epoch())
  before.issued.insert(("bo", january), blank_statement(january))
  var after = copy before, tx = saved_state.fake_tx("someone", Moment.epoch(), role)
  make_edit(edit after)
  saved_state.run_rules(before, after, edit tx)
  tx.broken_rule is none
}

test "only staff register meters" {
  expect is_allowed(staff_role, state => state.meters.insert("new", anns_meter))
  expect not is_allowed(0, state => state.meters.insert("new", anns_meter))
}

test "only staff end a meter's service" {
  role = each(0, staff_role)
  expect is_allowed(role, state => state.meters.put("m", Meter { ..anns_meter, ends: 5 }))
    == (role == staff_role)
}

test "a meter keeps its member, its label and its gap limit" {
  changed = each(
    Meter { ..anns_meter, member_id: "bo" },
    Meter { ..anns_meter, label: "barn" },
    Meter { ..anns_meter, gap_limit: 901 },
  )
  expect not is_allowed(staff_role, state => state.meters.put("m", changed))
  expect not is_allowed(staff_role, state => state.meters.put("m", Meter { ..changed, ends: 5 }))
  expect not is_allowed(staff_role, state => state.meters.remove("m"))
}

test "a member has at most 20 meters" {
  expect is_allowed(staff_role, state => for i in 1..20 { state.meters.insert("{i}", anns_meter) })
  expect not is_allowed(staff_role, state => {
    for i in 1..21 { state.meters.insert("{i}", anns_meter) }
  })
}

test "only staff edit calendars" {
  role = each(0, staff_role)
  flat = Calendar { base_price: 1, windows: [] }
  expect is_allowed(role, state => state.calendars.put(("home", day), flat)) == (role == staff_role)
  expect is_allowed(role, state => state.calendars.put(("old", day), flat)) == (role == staff_role)
  expect is_allowed(role, state => state.calendars.remove(("old", day))) == (role == staff_role)
}

test "only staff choose a member's tariff" {
  role = each(0, staff_role)
  expect is_allowed(role, state => state.enrollments.put(("ann", day.year_month()), "home"))
    == (role == staff_role)

  bos = ("bo", day.year_month())
  expect is_allowed(role, state => state.enrollments.put(bos, "home")) == (role == staff_role)
  expect is_allowed(role, state => state.enrollments.remove(bos)) == (role == staff_role)
}

test "only staff settle gaps" {
  role = each(0, staff_role)
  expect is_allowed(role, state => state.settlements.insert(("m", 1000, 2000), waived))
    == (role == staff_role)
}

test "only staff withdraw a settlement" {
  role = each(0, staff_role)
  expect is_allowed(role, state => state.settlements.remove(("m", 0, 1000))) == (role == staff_role)
}

test "a settlement is never changed" {
  changed = each(Settlement { ..waived, note: "charged" }, Settlement { ..waived, amount: 5 })
  expect not is_allowed(staff_role, state => state.settlements.put(("m", 0, 1000), changed))
}

test "only staff close a month" {
  role = each(0, staff_role)
  expect is_allowed(role, state => {
    state.closings.insert(february, Moment.epoch())
    state.issued.insert(("bo", february), blank_statement(february))
  }) == (role == staff_role)
}

test "a month is never reopened" {
  expect not is_allowed(staff_role, state => state.closings.remove(january))
  expect not is_allowed(staff_role, state => state.closings.put(january, Moment.epoch() + 1s))
}

test "a statement is only saved as its month closes" {
  altered = Statement { ..blank_statement(january), due: 1 }
  key: (Text, YearMonth) = each(("bo", january), ("ann", january), ("bo", february))
  expect not is_allowed(staff_role, state => state.issued.put(key, altered))
  expect not is_allowed(staff_role, state => state.issued.remove(("bo", january)))
}

test "a count of revisions only grows" {
  expect is_allowed(0, state => state.revisions.put(("m", 0), Revised { ..revised, count: 3 }))
  less = each(
    Revised { ..revised, earliest: 1 },
    Revised { ..revised, latest: 999 },
    Revised { ..revised, count: 1 },
  )
  expect not is_allowed(staff_role, state => state.revisions.put(("m", 0), less))
  expect not is_allowed(staff_role, state => state.revisions.remove(("m", 0)))
}

test "fingerprints only change as a month closes" {
  closes = each(false, true)
  expect is_allowed(staff_role, state => {
    if closes { state.closings.insert(february, Moment.epoch()) }
    state.fingerprints.put(("bo", january), [0; 32])
  }) == closes
}

// Returns the first rule that a caller with the staff role breaks by this edit, when the meter "m"
// has one reading, and one that was discarded.
fn rule_broken_by(caller_id: Str, make_edit: fn(edit State)) -> Text? {
  var before = State {}
  before.readings.insert(("m", 0), steady)
  before.readings.insert(("m", 9), discarded)
  var after = copy before, tx = saved_state.fake_tx(caller_id, Moment.epoch(), staff_role)
  make_edit(edit after)
  saved_state.run_rules(before, after, edit tx)
  (tx.broken_rule?.text()).map(line => copy Str(line))
}

test "only a meter's own key adds to its readings" {
  // The first of these adds an instant, and the second lowers one.
  (at, lowest) = each((1, 5), (0, 4))
  caller_id = each("someone", "key:another", "m")
  expect rule_broken_by(caller_id, state => state.readings.put(("m", at), Reported {
    lowest,
    highest: 5,
  })) == "only a meter's own key adds to its readings"
}

test "a reading is never removed or replaced" {
  rule = "a reading is never removed or replaced"
  power = each(4, 6)
  other = Reported { lowest: power, highest: power }
  expect rule_broken_by("someone", state => state.readings.put(("m", 0), other)) == rule
  expect rule_broken_by("someone", state => state.readings.remove(("m", 0))) == rule
}

test "only staff discard a reading" {
  role = each(0, staff_role)
  expect is_allowed(role, state => state.readings.put(("m", 0), discarded)) == (role == staff_role)
}

test "a discard can't add an instant or a power" {
  (at, lowest, highest) = each((1, 5, 5), (0, 4, 5), (0, 5, 6))
  row = Reported { lowest, highest, is_discarded: true }
  expect rule_broken_by("someone", state => state.readings.put(("m", at), row))
    == "only a meter's own key adds to its readings"
}

test "a discarded reading never comes back" {
  expect rule_broken_by("someone", state => state.readings.put(("m", 9), steady))
    == "a discarded reading never comes back"
}
