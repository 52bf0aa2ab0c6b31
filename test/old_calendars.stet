// Closes two months beside 12,782 old calendars. The server has enough memory to store those, and
// not for a close to copy them.
import exec
import ./built { close }
import ./cooperative { statement }

fn main() {
  server = built.start([exec.EnvVar { name: "STET_MEMORY", value: "1G" }])
  staff = built.log_in("clerk")
  ann = cooperative.add_ann(staff)
  cooperative.add_old_tariffs(staff, 7)

  close(staff, "2026-01")
  if statement(staff, ann, "2026-01").due != 4.80 { panic("wrong amount due") }
  close(staff, "2026-02")
  built.stop(server)
}
