// Checks the built server, for what a simulation can't show: real sockets and files, and size.
import exec
import json { Json }
import web
import ./built { close, put }
import ./cooperative

data Total { milliwatt_seconds: Int }
data Unbilled { gaps: Int }
data Statement is Json { total: Total, unbilled: List<Unbilled>, corrections: List<Total> }

const start_of_december = 1_764_547_200  // 2025, in UTC
const month_seconds = 31 * 86_400

// Registers a meter, and has it report a megawatt every `step` seconds, all through December.
// Returns its id.
fn report_month(staff: web.Client, member_id: Str, step: Int) -> Text {
  id = built.register(staff, member_id, "mill", 60)
  count = month_seconds / step + 1
  built.report(built.issue_key(staff, id), start_of_december, step, count, 1_000_000)
  id
}

// The shortest of three tries, so that a busy machine doesn't count.
fn time_to_get(staff: web.Client, path: Url) -> Duration {
  tries = List.filled_by(3, _ => {
    began = Clock.monotonic()
    _ = staff.get(path)
    Clock.monotonic() - began
  })

  tries.min() else panic("there are three")
}

// Closes December, in which the busiest meter has ended a day early, and then removes that end.
// `while_open` is how long December's statement took before.
fn check_closing(staff: web.Client, member_id: Str, busiest: Str, while_open: Duration) {
  close(staff, "2025-12")
  january: Url = "/members/{member_id}/statements/2026-01"
  if time_to_get(staff, january) > while_open / 2 { panic("an unchanged month was read again") }

  _ = staff.request("/meters/{busiest}/end", web.Request { method: "DELETE" })
  close(staff, "2026-01")
  last_day = Total { milliwatt_seconds: 1_000_000_000 * 86_400 }
  if staff.get_json<Statement>(january).corrections != [last_day] { panic("wrong correction") }
  if time_to_get(staff, "/statements/2026-02/csv") > while_open / 2 {
    panic("a corrected month was read again")
  }
}

// Supersedes a settlement in December, which February's list has to show without reading December.
fn check_closed_months(staff: web.Client, gappy: Str, while_open: Duration) {
  gap = `{"from":"2025-12-01T00:00:00Z","to":"2025-12-01T00:01:01Z","note":"waived"}`
  _ = staff.post("/meters/{gappy}/settlements", :json(gap))
  _ = staff.post("/meters/{gappy}/readings/discard", :json(`{"at":"2025-12-01T00:00:00Z"}`))
  if not staff.get("/gaps/2026-02").text().contains(`"closed_months":["2025-12"]`) {
    panic("a closed month wasn't listed")
  }

  if time_to_get(staff, "/gaps/2026-02") > while_open / 10 {
    panic("the staff's list read a closed month")
  }
}

// Discards the reading that ends the busiest meter's December, which takes off its last second.
fn check_discarding(staff: web.Client, member_id: Str, busiest: Str) {
  request = web.Request { method: "POST", body: :json(`{"at":"2026-01-01T00:00:00Z"}`) }
  _ = staff.request("/meters/{busiest}/readings/discard", request)
  february = staff.get_json<Statement>("/members/{member_id}/statements/2026-02")
  if february.corrections != [Total { milliwatt_seconds: -1_000_000_000 }] { panic("wrong refund") }
}

fn main() {
  var server = built.start()
  (ann, staff) = (built.join("ann"), built.log_in("clerk"))

  // The calendar has as many windows as it may, at the highest price.
  names = List.filled_by(200, i => "window {i}")
  put(staff, "/tariffs/home/calendars/2025-12-01", cooperative.calendar(names, 7, 100_000))
  put(staff, "/members/{ann}/tariffs/2025-12", `{"tariff":"home"}`)

  // One meter has as many readings as a month can hold, and the other has as many gaps. That one's
  // last reading is 12 seconds before January, so its silence counts as one more.
  busiest = report_month(staff, ann, 1)
  gappy = report_month(staff, ann, 61)
  gaps = month_seconds / 61 + 1

  // The readings are really on the disk.
  _ = exec.stop(server, :kill, 0s)
  server = built.start()
  statement = staff.get_json<Statement>("/members/{ann}/statements/2025-12")
  if statement.total.milliwatt_seconds != 1_000_000_000 * month_seconds { panic("wrong energy") }
  if statement.unbilled != [Unbilled { gaps }] { panic("wrong gaps") }

  gap_rows = staff.get("/members/{ann}/gaps/2025-12/csv").body.count(byte => byte == '\n')
  if gap_rows != 1 + gaps { panic("wrong gap list") }

  put(staff, "/meters/{busiest}/end", `{"at":"2025-12-31T00:00:00Z"}`)
  began = Clock.monotonic()
  ended = staff.get_json<Statement>("/members/{ann}/statements/2025-12")
  if ended.total.milliwatt_seconds != 1_000_000_000 * 30 * 86_400 { panic("billed past the end") }
  while_open = Clock.monotonic() - began
  check_closing(staff, ann, busiest, while_open)
  check_closed_months(staff, gappy, while_open)
  check_discarding(staff, ann, busiest)
  built.stop(server)
}
