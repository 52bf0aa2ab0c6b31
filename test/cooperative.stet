// Fills the built server with many members and calendars, for the scripts that close large months.
import exec
import json { Json }
import tasks
import time { Date }
import web
import ./built { put }

pub type Money = Decimal(2)

data Line { window: Text }
pub data Correction { month: Text, amount: Money }
pub data Statement { lines: List<Line>, corrections: List<Correction>, due: Money }
pub Statement is Json

pub fn statement(staff: web.Client, member_id: Str, month: Str) -> Statement {
  staff.get_json<Statement>("/members/{member_id}/statements/{month}")
}

// Enough calls to keep the server busy.
pub const at_once = 16

// One address may only sign up so many, until the server is restarted.
const sign_ups_per_start = 500

// Signs up this many members, and returns their ids.
pub fn join_many(edit server: exec.Child, count: Int) -> List<Text> {
  var ids = List<Text>()
  for names in List.filled_by(count, i => "member{i}").chunks(sign_ups_per_start) {
    built.restart(edit server)
    ids.append(tasks.map(names, max_tasks: at_once, name => built.join(name)))
  }

  ids
}

pub fn enroll(staff: web.Client, member_ids: [Text], tariff: Str, month: Str) {
  body = json.object().put("tariff", tariff).finish()
  _ = tasks.map(member_ids, max_tasks: at_once, id => {
    put(staff, "/members/{id}/tariffs/{month}", body)
  })
}

// A calendar with a window for each name, one after another from midnight, on every day of the
// week.
pub fn calendar(names: [Text], minutes: Int, price: Money) -> Text {
  windows = List.filled_by(names.size, i => {
    json.object()
      .put("name", names[i])
      .put("days", ["mon", "tue", "wed", "thu", "fri", "sat", "sun"])
      .put("from", clock_at(i * minutes))
      .put("to", clock_at((i + 1) * minutes))
      .put("price", price)
      .finish()
  })

  "\{\"base_price\":{price},\"windows\":[{windows.join(",")}]}"
}

fn clock_at(minute: Int) -> Text {
  "{(minute / 60 % 24).zero_pad(2)}:{(minute % 60).zero_pad(2)}"
}

pub fn quarter_hourly(price: Money) -> Text {
  calendar(List.filled_by(96, i => clock_at(15 * i)), 15, price)
}

// Gives the tariff a calendar for each of these days.
pub fn put_daily(
  staff: web.Client,
  tariff: Str,
  first: Str,
  last: Str,
  on: concurrent fn(Date) -> Text,
) {
  days = date(first).through(date(last))
  _ = tasks.map(days, max_tasks: at_once, day => {
    put(staff, "/tariffs/{tariff}/calendars/{day}", on(day))
  })
}

fn date(text: Str) -> Date { Date.parse(text) else panic("it's a date") }

// Puts this many new members on "spot", whose windows cost 0.11 on the 1st of January and February
// 2026, 0.12 on the 2nd, and so on. Returns their ids.
pub fn add_spot_members(edit server: exec.Child, staff: web.Client, count: Int) -> List<Text> {
  put_daily(
    staff,
    "spot",
    "2026-01-01",
    "2026-02-28",
    day => quarter_hourly(Money.units(10 + day.day)),
  )
  ids = join_many(edit server, count)
  enroll(staff, ids, "spot", "2026-01")
  ids
}

pub const start_of_2026 = 1_767_225_600  // in UTC

// Gives the member a meter that has read 2,000 W all through 10 January 2026.
pub fn use_one_day(staff: web.Client, member_id: Str) {
  meter = built.issue_key(staff, built.register(staff, member_id, "A", 900))
  built.report(meter, start_of_2026 + 9 * 86_400, 900, 97, 2000)
}

// Ann pays 0.10 from December 2025, so her January comes to 4.80. Returns her id.
pub fn add_ann(staff: web.Client) -> Text {
  ann = built.join("ann")
  put(staff, "/tariffs/flat/calendars/2025-12-01", `{"base_price":0.10,"windows":[]}`)
  enroll(staff, [ann], "flat", "2025-12")
  use_one_day(staff, ann)
  ann
}

// Gives the tariff a calendar for each of January's first `days` days, each with a price of its
// own, in which these names share the whole day. So a statement has a line for each name and day.
pub fn put_lines(staff: web.Client, tariff: Str, names: [Text], days: Int) {
  windows = List.filled_by(160, i => names[i % names.size])
  put_daily(staff, tariff, "2026-01-01", "2026-01-{days.zero_pad(2)}", day => {
    calendar(windows, 9, Money.units(10_000_000 - day.day))
  })
}

// How many rows the download of all members has, apart from its header.
pub fn rows_downloaded(staff: web.Client, month: Str) -> Int {
  download = staff.request("/statements/{month}/csv", web.Request { max_body: 4 << 30 })
  download.full_body().count(byte => byte == '\n') - 1
}

data Refusal is Json { error: Text, message: Text }

// Checks that closing the month is refused for this limit, and that the refusal says so.
pub fn check_refusal(staff: web.Client, month: Str, limit: Str) {
  :response(response) = staff.send("/months/{month}/close", web.Request { method: "POST" })
    else panic("the close got no response")
  message = "a close may have at most {limit}, so nothing was saved"
  if response.status != 413
      or json.decode<Refusal>(response.body) != (Refusal { error: "over_limit", message }) {
    panic("the refusal doesn't name the limit")
  }
}

// Adds tariffs that nobody is on, each with a quarter-hourly calendar for every day of 2021 to
// 2025.
pub fn add_old_tariffs(staff: web.Client, count: Int) {
  body = quarter_hourly(0.10)
  for i in 0..count {
    put_daily(staff, "old{i}", "2021-01-01", "2025-12-31", _ => body)
  }
}
