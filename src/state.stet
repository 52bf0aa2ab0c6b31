// The stored data, and the rules that every change to it follows.
import time { Date, YearMonth }
import server/api_keys
import server/saved_state { Tx }
import server/store
import ./bill { Money }
import ./calendar { Calendar }
import ./energy { GapLimit, Milliwatts, Second }
import ./statement_data { Statement }

pub const staff_role = 1
pub const max_meters_per_member = 20

// A gap list repeats the label on every row, and has to fit in memory.
pub type Label = Text where 1 <= it.size <= 100

const tariff_letters = ascii_set("abcdefghijklmnopqrstuvwxyz0123456789-_")

pub type TariffName = Text
  where 1 <= it.size <= 60 and it.bytes.all(letter => tariff_letters.has(letter)),
    "must be 1 to 60 lower-case letters, digits, - or _"

// Each meter has a gap limit of its own, which is fixed. If it could be raised, time that had been
// flagged as a gap, and perhaps settled, would be billed after all. `ends` is the end of its
// service, which is all that can change.
pub data Meter { member_id: Text, label: Label, gap_limit: GapLimit, ends: Second? = none }

pub data MeterIndexes { member: store.Index<Text> }

pub MeterIndexes is store.Indexes<Text, Meter> {
  fn add_keys(edit self, _id: Text, meter: Meter) { @member.add(meter.member_id) }
}

// The powers that a meter has reported for one instant, which are normally the same. Once staff
// discard them they count for nothing, but the row stays, so that a resend can't bring them back.
pub data Reported { lowest: Milliwatts, highest: Milliwatts, is_discarded: Bool = false }
  where lowest <= highest

// How many times a meter's billed power has changed, at instants between these two.
pub data Revised { earliest: Second, latest: Second, count: Int }

pub type Fingerprint = [u8; 32]

pub type Note = Text where 1 <= it.char_count() <= 1000

pub type AgreedAmount = Money where 0 <= it <= 1_000_000

// How a gap was dealt with, when, and the id of the staff member who recorded that.
pub data Settlement { note: Note, by: Text, at: Moment, amount: AgreedAmount = 0 }

pub type State {
  pub meters: store.Table<Text, Meter, store.InMemory, MeterIndexes> = store.Table(),

  // By meter and time. These grow without end, so they're kept on disk.
  pub readings: store.Table<(Text, Second), Reported, store.OnDisk> = store.Table(),

  // By meter, and the start of the local month. Whatever edits `readings` has to count that here,
  // or a closed month would miss its correction.
  pub revisions: store.Table<(Text, Second), Revised> = store.Table(),

  // By meter and the gap's two ends. Gaps aren't stored, since the readings and the
  // meter's end determine them.
  pub settlements: store.Table<(Text, Second, Second), Settlement> = store.Table(),

  // By tariff, and the date on which the calendar takes effect.
  pub calendars: store.Table<(Text, Date), Calendar> = store.Table(),

  // The key of each calendar that has been set or removed since the server started, numbered from
  // 0. It tells a close what was edited while it worked, without reading any calendar.
  pub calendar_edits: store.Table<Int, (Text, Date), store.Unsaved> = store.Table(),

  // A member's tariff, by member and the first month that it applies to.
  pub enrollments: store.Table<(Text, YearMonth), TariffName> = store.Table(),

  // When each closed month was closed.
  pub closings: store.Table<YearMonth, Moment> = store.Table(),

  // The closed months' statements, by member and month.
  pub issued: store.Table<(Text, YearMonth), Statement, store.OnDisk> = store.Table(),

  // By member and closed month, as they were at the last close (see fingerprints.stet).
  pub fingerprints: store.Table<(Text, YearMonth), Fingerprint, store.OnDisk> = store.Table(),
}

pub fn State.last_closed(self) -> YearMonth? { @closings.all().reversed().limit(1).keys().first() }

pub fn State.follows_last_closed(self, month: YearMonth) -> Bool {
  @last_closed() is some(last) and last.months_until(month) == 1
}

pub fn State.note_calendar_edits(edit self, before: State) {
  var edited = List<(Text, Date)>()
  _ = @calendars.all_changes(before.calendars, (key, _, _) => {
    edited.push(key)
    true
  })

  for key in edited { @calendar_edits.put(@calendar_edits.size(), key) }
}

pub State is store.Tables

pub const database = saved_state.Database<State>.new()

pub State is saved_state.Stored {
  keeps_members = true

  fn add_to_change(before: State, edit after: State, edit _tx: Tx) {
    after.note_calendar_edits(before)
  }

  // This runs after every change, whichever route made it. If a rule is broken, nothing is saved.
  // Each `proved require` also shows that no route can break its rule, including any added later.
  fn rules(before: State, after: State, edit tx: Tx) {
    // A new table won't compile until it's listed here.
    State {
      meters,
      readings,
      revisions,
      settlements,
      calendars,
      calendar_edits: _,
      enrollments,
      closings,
      issued,
      fingerprints,
    } = after

    is_staff = tx.role >= staff_role

    kept_staff_meters = tx.keeps_rule(
      "only staff register meters or end their service",
      meters.all_changes(before.meters, (_, _, _) => is_staff),
    )
    proved require kept_staff_meters

    kept_meters_fixed = tx.keeps_rule(
      "a meter is never removed, and only its end changes",
      meters.all_changes(before.meters, (_, old_row, new_row) => {
        was = old_row else return true
        new_row is some(now) and now == Meter { ..was, ends: now.ends }
      }),
    )
    proved require kept_meters_fixed

    by_own_key = readings.all_changes(before.readings, ((meter_id, _), was, now) => {
      (was?.lowest == now?.lowest and was?.highest == now?.highest)
        or api_keys.list(tx.members, :team(meter_id)).any(key => "key:{key.id}" == tx.caller_id)
    })

    nothing_lost = readings.all_changes(before.readings, (_, old_row, new_row) => {
      was = old_row else return true
      new_row is some(now) and now.lowest <= was.lowest and was.highest <= now.highest
    })

    kept_nothing_lost = tx.keeps_rule("a reading is never removed or replaced", nothing_lost)
    proved require kept_nothing_lost
    kept_by_own_key = tx.keeps_rule("only a meter's own key adds to its readings", by_own_key)
    proved require kept_by_own_key

    kept_staff_discard = tx.keeps_rule(
      "only staff discard a reading",
      readings.all_changes(before.readings, (_, was, now) => {
        is_staff or was?.is_discarded == true or now?.is_discarded != true
      }),
    )
    proved require kept_staff_discard

    kept_discards_final = tx.keeps_rule(
      "a discarded reading never comes back",
      readings.all_changes(before.readings, (_, was, now) => {
        was?.is_discarded != true or now?.is_discarded == true
      }),
    )
    proved require kept_discards_final

    // Otherwise a month's count could come back to what it was, and hide a change.
    kept_counts_rising = tx.keeps_rule(
      "a count of revisions only grows",
      revisions.all_changes(before.revisions, (_, old_row, new_row) => {
        was = old_row else return true
        new_row is some(now)
          and now.earliest <= was.earliest
          and was.latest <= now.latest
          and was.count <= now.count
      }),
    )
    proved require kept_counts_rising

    kept_staff_settle = tx.keeps_rule(
      "only staff settle gaps or withdraw settlements",
      settlements.all_changes(before.settlements, (_, _, _) => is_staff),
    )
    proved require kept_staff_settle

    kept_settlements_fixed = tx.keeps_rule(
      "a settlement is never changed",
      settlements.all_changes(before.settlements, (_, was, now) => was is none or now is none),
    )
    proved require kept_settlements_fixed

    kept_staff_calendars = tx.keeps_rule(
      "only staff edit calendars",
      calendars.all_changes(before.calendars, (_, _, _) => is_staff),
    )
    proved require kept_staff_calendars

    kept_staff_enrollments = tx.keeps_rule(
      "only staff choose a member's tariff",
      enrollments.all_changes(before.enrollments, (_, _, _) => is_staff),
    )
    proved require kept_staff_enrollments

    kept_staff_close = tx.keeps_rule(
      "only staff close a month",
      closings.all_changes(before.closings, (_, _, _) => is_staff),
    )
    proved require kept_staff_close

    kept_no_reopening =
      tx.keeps_rule("a month is never reopened", closings.all_old_rows(before.closings, _ => false))
    proved require kept_no_reopening

    // So once a month is closed, none of its statements can be added, changed or removed.
    kept_issued_fixed = tx.keeps_rule(
      "a statement is only saved as its month closes",
      issued.all_changes(before.issued, ((_, month), _, _) => {
        closings.has(month) and not before.closings.has(month)
      }),
    )
    proved require kept_issued_fixed

    // A fingerprint says that a month has been billed in full, which only a close can make true.
    kept_fingerprints = tx.keeps_rule(
      "fingerprints only change as a month closes",
      fingerprints.all_changes(
        before.fingerprints,
        (_, _, _) => closings.size() > before.closings.size(),
      ),
    )
    proved require kept_fingerprints

    // This check is itself what refuses a meter too many, so there's nothing to prove of the route.
    has_room = meters.all_new_values(
      before.meters,
      meter => meter.member_id,
      id => meters.count_by(it => it.member, id) <= max_meters_per_member,
    )
    tx.guard_rule(
      "a member has a limited number of meters",
      has_room,
      message: "This member has too many meters.",
    )
  }
}
