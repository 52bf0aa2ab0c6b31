// Closes a month for 500 members on quarter-hourly prices, beside 7,304 old calendars.
import ./built { close }
import ./cooperative

fn main() {
  var server = built.start()
  staff = built.log_in("clerk")
  _ = cooperative.add_ann(staff)
  _ = cooperative.add_spot_members(edit server, staff, 500)
  cooperative.add_old_tariffs(staff, 4)
  close(staff, "2026-01")
  built.stop(server)
}
