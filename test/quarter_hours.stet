// Closes and corrects a month for 900 members whose price changes every quarter of an hour.
import ./built { close, put }
import ./cooperative { Correction, statement }

fn main() {
  var server = built.start()
  staff = built.log_in("clerk")
  ann = cooperative.add_ann(staff)
  members = cooperative.add_spot_members(edit server, staff, 900)
  cooperative.use_one_day(staff, members[0])

  close(staff, "2026-01")
  if statement(staff, ann, "2026-01").due != 4.80 { panic("Ann has the wrong amount due") }
  for i, id in members {
    january = statement(staff, id, "2026-01")
    if january.lines.size != 2976 { panic("wrong number of lines") }
    if january.due != if i == 0 { 9.60 } else { 0 } { panic("wrong amount due") }
  }

  put(staff, "/tariffs/spot/calendars/2026-01-10", cooperative.quarter_hourly(0.30))
  close(staff, "2026-02")
  corrections = statement(staff, members[0], "2026-02").corrections
  if corrections != [Correction { month: "2026-01", amount: 4.80 }] { panic("wrong correction") }
  built.stop(server)
}
