// The steps that scenes share. Times are written in full, as in 2026-01-10T12:00:00Z, and so are
// dates and months. A step that returns a Reply leaves it to the scene to check that.
import csv
import json
import time
import server/scenarios { Reply, TestClient, anonymous, as_user, wait }

// ## Signing in

// A member who is signed in, and the path that their routes begin with.
pub data Member { client: TestClient, path: Text }

pub fn sign_up(name: Str) -> Member {
  joined = anonymous().post("/join", "name={name}&password={name}+password", :form)
  Member { client: as_user(name).with_login(joined), path: "/members/{joined.text_at("id")}" }
}

pub fn log_in(name: Str) -> TestClient {
  as_user(name).with_login(try_login(name, "{name} password"))
}

pub fn try_login(name: Str, password: Str) -> Reply {
  anonymous().post("/login", json.object().put("name", name).put("password", password).finish())
}

pub fn change_password(client: TestClient, current: Str, new: Str) -> Reply {
  client.post("/password", json.object().put("password", current).put("new_password", new).finish())
}

// Sets the same password again, which shows the tests that find routes by themselves how it's done.
pub fn Member.after_password_change(self, name: Str) -> Member {
  changed = change_password(@client, "{name} password", "{name} password")
  Member { ..self, client: as_user(name).with_login(changed) }
}

// ## Tariffs

pub fn put_calendar(client: TestClient, tariff: Str, starts: Str, calendar: Str) -> Reply {
  client.put("/tariffs/{tariff}/calendars/{starts}", calendar)
}

// Puts the member on a tariff from that month.
pub fn put_tariff(client: TestClient, member: Member, month: Str, tariff: Str) -> Reply {
  client.put("{member.path}/tariffs/{month}", json.object().put("tariff", tariff).finish())
}

// A calendar that has one price at all times.
pub fn flat(price: Str) -> Text { "\{\"base_price\":{price},\"windows\":[]}" }

// A calendar that costs 0.40 on weekday evenings, and otherwise 0.10.
pub const evenings = `{"base_price":0.10,"windows":[{"name":"evening","from":"17:00","to":"21:00",`
  + `"days":["mon","tue","wed","thu","fri"],"price":0.40}]}`

pub const weekdays = ["mon", "tue", "wed", "thu", "fri", "sat", "sun"]

pub fn clock_at(minute: Int) -> Text {
  "{(minute / 60 % 24).zero_pad(2)}:{(minute % 60).zero_pad(2)}"
}

// ## Meters and their readings

// A meter that has a key, and the path that its routes begin with.
pub data Device { client: TestClient, path: Text }

pub fn Device.id(self) -> Str { @path.trim_prefix("/meters/") }

pub fn with_new_key(staff: TestClient, path: Str) -> Device {
  key = staff.post("{path}/key", `{"password":"clerk password"}`).text_at("key")
  Device { client: as_user("meter").with_header("authorization", "Bearer {key}"), path }
}

pub fn install(
  staff: TestClient,
  member: Member,
  label: Str = "house",
  gap_limit: Int = 3600,
) -> Device {
  body = json.object().put("label", label).put("gap_limit_seconds", gap_limit).finish()
  with_new_key(staff, "/meters/{staff.post("{member.path}/meters", body).text_at("id")}")
}

pub fn end_service(client: TestClient, meter: Device, at: Str) -> Reply {
  client.put("{meter.path}/end", json.object().put("at", at).finish())
}

// It's wider than the server's type, so that a scene can send a power that's refused.
pub type Watts = Decimal(3)

// Posts a batch of readings, each a time and a power.
pub fn Device.post(self, readings: [(Text, Watts)]) -> Reply {
  items = readings.map(((at, watts)) => {
    json.object().put("at", at).raw("watts", watts.text().without_trailing_zeros()).finish_raw()
  })

  @client.post("/readings", json.object().put("readings", items).finish())
}

// Readings of 2,000 W, a quarter of an hour apart.
pub fn two_kw(from: Str, count: Int = 1) -> List<(Text, Watts)> {
  first = time.parse(from) else panic("it's a time")
  List.filled_by(count, i => ("{first + 15m * i}", 2000))
}

// The readings for one kilowatt-hour on the morning of that date.
pub fn one_kwh(day: Str) -> List<(Text, Watts)> {
  [("{day}T10:00:00Z", 1000), ("{day}T11:00:00Z", 1000)]
}

pub fn discard(client: TestClient, meter: Device, at: Str) -> Reply {
  client.post("{meter.path}/readings/discard", json.object().put("at", at).finish())
}

// ## Gaps

// `amount` goes into the JSON as it's written, and is left out if it's none.
pub fn settle(
  client: TestClient,
  meter: Device,
  from: Str,
  to: Str,
  amount: Str? = none,
  note: Str = "agreed",
) -> Reply {
  var body = json.object().put("from", from).put("to", to).put("note", note)
  if amount is some(number) { body = body.raw("amount", number) }
  client.post("{meter.path}/settlements", body.finish())
}

pub fn withdraw(client: TestClient, meter: Device, from: Str, to: Str) -> Reply {
  body = json.object().put("from", from).put("to", to)
  client.post("{meter.path}/settlements/withdraw", body.finish())
}

// A meter's gap list, with each entry's status, start and length.
pub fn Member.gaps(self, meter: Device, month: Str) -> List<Text> {
  shown = @client.get("{meter.path}/gaps/{month}")
  List.filled_by(shown.int_at("gaps.size"), i => {
    ["status", "from", "seconds"].map(name => shown.text_at("gaps.{i}.{name}")).join(" ")
  })
}

// The status of each of these entries from `Member.gaps`.
pub fn statuses_of(gaps: [Text]) -> List<Text> { gaps.map(gap => copy gap.cut(' ').0) }

// How `Member.gaps` shows a silence.
pub fn silent(from: Str, now: Moment) -> Text {
  "silent {from} {(now - (time.parse(from) else panic("it's a time"))).seconds()}"
}

// Each meter on the staff's list, as its counts of open, superseded and silent gaps, and then its
// closed months.
pub fn staff_list(staff: TestClient, month: Str) -> List<Text> {
  shown = staff.get("/gaps/{month}")
  List.filled_by(shown.int_at("meters.size"), i => {
    names = ["open", "superseded", "silent", "closed_months"]
    names.map(name => shown.json_at("meters.{i}.{name}")).join(" ")
  })
}

// ## Statements

pub fn Member.statement(self, month: Str) -> Reply { @client.get("{@path}/statements/{month}") }

pub fn Member.download(self, month: Str) -> Reply { @client.get("{@path}/statements/{month}/csv") }

pub fn rows_of(download: Reply) -> List<Text> {
  expect download.header("content-type") == "text/csv; charset=utf-8"
  csv.rows(download.body.trim_prefix("\u{feff}"), ',').map(cells => cells.join("|"))
}

pub fn Member.amount(self, month: Str) -> Text { @statement(month).json_at("total.amount") }

pub fn Member.due(self, month: Str) -> Text { @statement(month).json_at("due") }

pub fn Member.cents_due(self, month: Str) -> Int {
  @due(month).replace(".", "").to_int() else panic("it's a number")
}

pub fn figures_at(shown: Reply, path: Str) -> Text {
  ["milliwatt_seconds", "kwh", "amount"].map(name => shown.json_at("{path}.{name}")).join("|")
}

// What a statement has as unbilled, with an item such as "A: 1 for 900 s" for each meter.
pub fn Member.unbilled(self, month: Str) -> List<Text> {
  shown = @statement(month)
  List.filled_by(shown.int_at("unbilled.size"), i => {
    (gaps, seconds) = (shown.int_at("unbilled.{i}.gaps"), shown.int_at("unbilled.{i}.seconds"))
    "{shown.text_at("unbilled.{i}.label")}: {gaps} for {seconds} s"
  })
}

// A statement's corrections, each as its month, its milliwatt-seconds and its amount.
pub fn Member.corrections(self, month: Str) -> List<Text> {
  shown = @statement(month)
  List.filled_by(shown.int_at("corrections.size"), i => {
    numbers = ["milliwatt_seconds", "amount"].map(name => shown.json_at("corrections.{i}.{name}"))
    "{shown.text_at("corrections.{i}.month")} {numbers.join(" ")}"
  })
}

// Writes a count of small units, such as cents, as a number with that many decimals.
pub fn decimal(units: Int, places: Int) -> Text {
  if units < 0 { return "-{decimal(-units, places)}" }
  "{units / 10.pow(places)}.{(units % 10.pow(places)).zero_pad(places)}"
}

// ## Closing

pub fn close(client: TestClient, month: Str) -> Reply { client.post("/months/{month}/close", "") }

pub fn close_all(staff: TestClient, months: [Str]) {
  for month in months { expect close(staff, month).status() == 201 }
}

// The code of a refusal that gets 409.
pub fn conflict(reply: Reply) -> Text {
  expect reply.status() == 409
  reply.text_at("error")
}

// The member and the month that a refusal to close names.
pub fn unpriced(reply: Reply) -> Text {
  expect conflict(reply) == "unpriced"
  "{reply.text_at("member")} {reply.text_at("month")}"
}

// ## Where a scene starts

// Signs up a member who pays 0.40 on weekday evenings and otherwise 0.10, from January 2027.
pub fn enrolled(staff: TestClient, name: Str) -> Member {
  member = sign_up(name)
  _ = put_calendar(staff, "home", "2027-01-01", evenings)
  expect put_tariff(staff, member, "2027-01", "home").status() == 200
  member
}

// Ann pays 0.10 from December 2025. Her meter has a limit of 900 seconds, and has read 2,000 W all
// through 10 January 2026, and nothing since.
pub data OneDay { staff: TestClient, ann: Member, meter: Device }

pub fn one_day() -> OneDay {
  (staff, ann) = (log_in("clerk"), sign_up("ann"))
  _ = put_calendar(staff, "flat", "2025-12-01", flat("0.10"))
  expect put_tariff(staff, ann, "2025-12", "flat").status() == 200
  meter = install(staff, ann, "A", 900)
  expect meter.post(two_kw(day_starts, count: 97)).status() == 200
  OneDay { staff, ann, meter }
}

// The first and the last of the readings that `one_day` posts.
pub const day_starts = "2026-01-10T00:00:00Z"
pub const day_ends = "2026-01-11T00:00:00Z"

// One of the readings that `one_day` posts, and a time between that one and the next.
pub const noon = "2026-01-10T12:00:00Z"
pub const five_past = "2026-01-10T12:05:00Z"

// Waits for a second to begin, and returns it. The next few requests are made during that second.
pub fn next_second() -> Moment {
  next = Moment.from_seconds(Clock.now().seconds() + 1)
  wait(next - Clock.now() + 1ms)  // A wait is rounded down to a millisecond.
  next
}
