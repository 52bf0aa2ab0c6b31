// Closes a month that has as many statement lines as a close may, with the longest names, after
// one more line has been refused. slow/largest_close.stet reaches all of the limits at once.
import web
import ./built { close, put }
import ./cooperative

// It has 60 characters of four bytes, so its line counts as eight.
fn longest_name(number: Int) -> Text {
  var name = "\u{1f50c}".repeat(59)
  name.push_char(Char.of(u32(0x1f600 + number)) else panic("it's a character"))
  name
}

fn main() {
  var server = built.start()
  staff = built.log_in("clerk")

  // 200 members have 125 names at 25 prices, which counts as 5,000,000 lines.
  cooperative.put_lines(staff, "wide", List.filled_by(125, longest_name), 25)
  members = cooperative.join_many(edit server, 200)
  cooperative.enroll(staff, members, "wide", "2026-01")

  extra = built.join("extra")
  put(staff, "/tariffs/flat/calendars/2026-01-01", `{"base_price":0.10,"windows":[]}`)
  cooperative.enroll(staff, [extra], "flat", "2026-01")
  cooperative.check_refusal(staff, "2026-01", "5000000 statement lines")

  _ = staff.request("/members/{extra}/tariffs/2026-01", web.Request { method: "DELETE" })
  close(staff, "2026-01")
  built.restart(edit server)
  if cooperative.rows_downloaded(staff, "2026-01") != 200 * (3125 + 2) { panic("wrong download") }
  built.stop(server)
}
