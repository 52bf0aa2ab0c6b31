// The routes by which meters post their readings, people look at them, and staff discard them.
import error
import json { Json }
import time { Timestamp }
import server/http { MaybeStaff, Request, Response, SignedIn, Staff }
import server/verbs { Verbs }
import ./access
import ./energy { Reading }
import ./history
import ./paging { Paging }
import ./reports
import ./state { database, Reported }
import ./units { Instant, Watts, instant, is_in_future, watts }

pub fn add_routes(edit router: http.Router<Text>) {
  router.read("GET /meters/:meter/readings", list)
  router.write("POST /meters/:meter/readings/discard", discard)

  // Only a meter's key works here, and it works nowhere else. The largest batch takes about 1.1 MB,
  // if it's indented.
  for_meters = http.Options { caller_kinds: ["team_key"], max_body: 2 << 20, slow: :finish }
  router.with(for_meters, group => group.write("POST /readings", post))
}

data NewReading is Json { at: Instant, watts: Watts }
type NewReadings = List<NewReading> where it.size <= 10_000
data Batch is Json { readings: NewReadings }

fn post(caller: SignedIn<Text>, request: Request, batch: Batch) -> Response {
  local_zone = reports.local_zone()
  database.write(request, caller, (state, tx) => {
    meter_id = access.calling_meter(tx, caller)
    if batch.readings.find_where(new => is_in_future(new.at, tx.now)) is some(index) {
      fail error.bad_request("readings[{index}] is in the future", code: "future_reading")
    }

    posted =
      batch.readings.map(new => Reading { at: new.at.moment().seconds(), power: new.watts.units })
    http.json_of(200, history.record_all(edit state, meter_id, posted, local_zone))
  })
}

data Faulty is Json { at: Instant }

// A meter that doesn't exist has no readings, so it gets the same 404.
fn discard(staff: Staff<Text>, request: Request, meter: Str, faulty: Faulty) -> Response {
  local_zone = reports.local_zone()
  database.write(request, staff, (state, _) => {
    history.discard(edit state, meter, faulty.at.moment().seconds(), local_zone)
    http.empty(204)
  })
}

// `watts` is what's billed. `highest_watts` is there only if the meter contradicted itself, and
// `discarded` only if staff have thrown the reading out, so that it isn't billed at all.
data ReadingView is Json { at: Timestamp, watts: Watts, highest_watts: Watts?, discarded: Bool? }
data ReadingList is Json { readings: List<ReadingView>, next: Text? }
data Since is http.Query { since: Instant? }

fn list(
  who: MaybeStaff<Text>,
  request: Request,
  meter: Str,
  wanted: Since,
  paging: Paging,
) -> ReadingList {
  database.read(request, state => {
    _ = access.meter(state, who, meter)
    since = wanted.since?.moment().seconds() else 0
    rows = state.readings.all().under(meter).from((meter, since))
    page = rows.page(paging.cursor, paging.limit, ((_, at), reported) => {
      Reported { lowest, highest, is_discarded } = reported
      highest_watts = if highest > lowest { some(watts(highest)) } else { none }
      discarded = if is_discarded { some(true) } else { none }
      ReadingView { at: instant(at), watts: watts(lowest), highest_watts, discarded }
    })

    ReadingList { readings: page.items, next: page.next }
  })
}
