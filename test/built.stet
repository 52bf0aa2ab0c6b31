// Starts the built server and calls it, for the scripts. Each runs in an empty folder, with the
// program's path in PROGRAM and its address in URL.
import exec
import json { Json }
import settings
import web

data Session is Json { id: Text, token: Text }
data NewMeter is Json { id: Text }
data NewKey is Json { key: Text }

// Starts the server, and waits until it says that it's ready.
pub fn start(extra: List<exec.EnvVar> = []) -> exec.Child {
  program = settings.program("PROGRAM") else panic("PROGRAM isn't set")
  options = exec.Start {
    output: :pipe,
    error: :inherit,
    overrides: exec.any_environment(),
    settings: [
      exec.EnvVar { name: "TIME_ZONE", value: "UTC" },
      exec.EnvVar { name: "STAFF_NAME", value: "clerk" },
      exec.EnvVar { name: "STAFF_PASSWORD", value: "a long password" },
    ] + extra,
  }

  :started(server) = exec.start(program, options) else panic("the server didn't start")
  if Exec.stream(server, :output)?.next() is none { panic("the server didn't start") }
  server
}

pub fn stop(server: exec.Child) {
  if exec.stop(server, :term, 10s) is not :exited(0) { panic("the server didn't stop cleanly") }
}

pub fn restart(edit server: exec.Child) {
  stop(server)
  server = start()
}

fn url() -> Url { settings.url("URL") else panic("URL isn't set") }

fn guest() -> web.Client { web.Client { site: web.site(url()), timeout: 1h } }

fn signed_in(token: Str) -> web.Client {
  web.Client { ..guest(), auth: web.bearer_from_secret(copy token, url()) }
}

fn credentials(name: Str) -> Text {
  json.object().put("name", name).put("password", "a long password").finish()
}

// Returns the new member's id.
pub fn join(name: Str) -> Text { guest().post_json<Session>("/join", credentials(name)).id }

pub fn log_in(name: Str) -> web.Client {
  signed_in(guest().post_json<Session>("/login", credentials(name)).token)
}

pub fn put(staff: web.Client, path: Url, body: Str) {
  _ = staff.request(path, web.Request { method: "PUT", body: :json(body) })
}

// Returns the new meter's id.
pub fn register(staff: web.Client, member_id: Str, label: Str, gap_limit: Int) -> Text {
  body = json.object().put("label", label).put("gap_limit_seconds", gap_limit).finish()
  staff.post_json<NewMeter>("/members/{member_id}/meters", body).id
}

// Returns a client that posts as the meter.
pub fn issue_key(staff: web.Client, meter_id: Str) -> web.Client {
  signed_in(staff.post_json<NewKey>("/meters/{meter_id}/key", "\{}").key)
}

data Reading { at: Moment, watts: Int }
data Batch is Json { readings: List<Reading> }
data Receipt is Json { added: Int }

const largest_batch = 10_000

// Posts `count` new readings of one power, `step` seconds apart.
pub fn report(meter: web.Client, from: Int, step: Int, count: Int, watts: Int) {
  times = List.filled_by(count, i => from + i * step)
  for batch in times.chunks(largest_batch) {
    readings = batch.map(at => Reading { at: Moment.from_seconds(at), watts })
    receipt = meter.post_json<Receipt>("/readings", json.encode(Batch { readings }))
    if receipt.added != batch.size { panic("some readings weren't added") }
  }
}

pub fn close(staff: web.Client, month: Str) {
  _ = staff.request("/months/{month}/close", web.Request { method: "POST" })
}
