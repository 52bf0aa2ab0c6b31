// Closes a month that's at all of README.md's limits at once, with the widest rows, while a meter
// keeps posting. It takes about 15 minutes. Run it as `stet test --scripts` would: in an empty
// folder, with a build's path in PROGRAM, a free port in PORT and that port's address in URL.
import json
import tasks
import time { Timestamp }
import web
import ../test/built { close, report }
import ../test/cooperative { at_once, start_of_2026 }

const day = 86_400
const megawatt = 1_000_000

fn install(staff: web.Client, member_id: Str, gap_limit: Int) -> (Text, web.Client) {
  id = built.register(staff, member_id, "m".repeat(100), gap_limit)
  (id, built.issue_key(staff, id))
}

// The meter has energy on every line of January, and a gap or a silence. One reading in each of the
// ten months before it changes those too.
fn add_meter(staff: web.Client, member_id: Str) {
  (_, meter) = install(staff, member_id, day)
  report(meter, start_of_2026 - 295 * day, 30 * day, 10, megawatt)
  report(meter, start_of_2026, day, 2, megawatt)
}

// The meter has 25,000 gaps in January, and each is charged for.
fn add_charged_meter(staff: web.Client, member_id: Str) {
  (id, meter) = install(staff, member_id, 60)
  report(meter, start_of_2026, 100, 25_001, megawatt)
  _ = tasks.map_index(25_000, max_tasks: at_once, i => {
    (from, to) = (gap_end(i), gap_end(i + 1))
    body =
      json.object().put("from", from).put("to", to).put("note", "agreed").put("amount", 1_000_000)
    _ = staff.post("/meters/{id}/settlements", :json(body.finish()))
  })
}

fn gap_end(index: Int) -> Timestamp {
  Timestamp.of(Moment.from_seconds(start_of_2026 + 100 * index))
}

// Posts a reading for a later month ten times a second, until January is closed. Returns the
// longest that one had to wait.
fn keep_posting(staff: web.Client, meter: web.Client, member_id: Str) -> Duration {
  var longest = 0s, at = start_of_2026 + 60 * day
  while not staff.get("/members/{member_id}/statements/2026-01").text().ends_with(`Z"}`) {
    began = Clock.monotonic()
    report(meter, at, 1, 1, megawatt)
    longest = max(longest, Clock.monotonic() - began)
    at += 1
    _ = tasks.sleep(100ms)
  }

  longest
}

fn main() {
  var server = built.start()
  staff = built.log_in("clerk")
  for month in 3..=12 { close(staff, "2025-{month.zero_pad(2)}") }

  // Each member has 100 lines, whose names are as long as can count just once.
  tariff = "t".repeat(60)
  cooperative.put_lines(staff, tariff, List.filled_by(100, i => i.zero_pad(30)), 1)
  members = cooperative.join_many(edit server, 50_000)
  cooperative.enroll(staff, members, tariff, "2026-01")

  // Staff who have just logged in can issue keys without their password. The last 11 meters are for
  // the charges, which are all on one statement, and for posting during the close.
  for owners in (members + members[11..]).chunks(20_000) {
    fresh = built.log_in("clerk")
    _ = tasks.map(owners, max_tasks: at_once, id => add_meter(fresh, id))
  }

  for _ in 0..10 { add_charged_meter(built.log_in("clerk"), members[0]) }
  (_, live) = install(built.log_in("clerk"), members[1], day)
  report(live, start_of_2026 + 59 * day, 1, 1, megawatt)

  began = Clock.monotonic()
  (_, waited) =
    tasks.all(() => close(staff, "2026-01"), () => keep_posting(staff, live, members[1]))
  Console.print("The close took {Clock.monotonic() - began}, and a meter waited {waited} at most.")

  // Each member has a `total` and a `due` row, and each meter but the live one is `unbilled`.
  built.restart(edit server)
  rows = 5_000_000 + 2 * 50_000 + 99_999 + 250_000
  if cooperative.rows_downloaded(staff, "2026-01") != rows { panic("wrong download") }
  built.stop(server)
}
