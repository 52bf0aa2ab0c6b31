// The largest body that each route accepts.
import json
import server/scenarios
import ../main { with_server }
import ./steps { clock_at, install, log_in, put_calendar, sign_up, weekdays }

// A calendar whose windows have this name, and are open for seven minutes each, every day.
fn calendar_with(count: Int, name: Str) -> Text {
  windows = List.filled_by(count, i => {
    "\{\"name\":\"{name}\",\"days\":{json.encode(weekdays.map(day => copy day))},"
      + "\"from\":\"{clock_at(7 * i)}:00\",\"to\":\"{clock_at(7 * i + 7)}:00\",\"price\":99999.99999}"
  })

  "\{\"base_price\":99999.99999,\"windows\":[{windows.join(",")}]}"
}

// A batch of readings a second apart, with times to the nanosecond and the widest power.
fn batch_with(count: Int) -> Text {
  readings = List.filled_by(count, i => {
    at = "2027-01-04T{clock_at(i / 60)}:{(i % 60).zero_pad(2)}.000000000+01:00"
    "\{\"at\":\"{at}\",\"watts\":999999.999}"
  })

  "\{\"readings\":[{readings.join(",")}]}"
}

test "a calendar of 200 windows is accepted when it's indented" with scenarios {
  with_server(() => {
    body = json.pretty(calendar_with(200, "weekday evening"), "    ")
    expect put_calendar(log_in("clerk"), "home", "2027-01-01", body).status() == 200
  })
}

test "a batch of 10,000 readings is accepted when it's indented" with scenarios {
  with_server(() => {
    meter = install(log_in("clerk"), sign_up("ann"))
    expect meter.client.post("/readings", json.pretty(batch_with(10_000), "    ")).status() == 200
  })
}

// Clients lay JSON out in different ways, and many escape whatever isn't ASCII. Each body here is
// at its limits, as the 400 for one more shows, so raising a limit means trying its new size here.
test "the largest body that a route allows is accepted, however its JSON is written"
    with scenarios {
  indent = each("", "\t", "    ")
  letter = each("w", "\u{665a}", `\ud83d\udd0c`)
  with_server(() => {
    (ann, staff) = (sign_up("ann"), log_in("clerk"))
    meter = install(staff, ann)
    (from, to) = ("2027-01-05T10:00:00Z", "2027-01-05T14:00:00Z")
    _ = meter.post([(from, 1), (to, 1)])

    for (extra, saved, created) in [(1, 400, 400), (0, 200, 201)] {
      for calendar in [
        calendar_with(200 + extra, letter.repeat(60)),
        calendar_with(200, letter.repeat(60 + extra)),
      ] {
        expect put_calendar(staff, "home", "2027-01-01", laid_out(calendar, indent)).status()
          == saved
      }

      batch = batch_with(10_000 + extra)
      expect meter.client.post("/readings", laid_out(batch, indent)).status() == saved

      note = letter.repeat(1000 + extra)
      settlement = "\{\"from\":\"{from}\",\"to\":\"{to}\",\"note\":\"{note}\"}"
      expect staff.post("{meter.path}/settlements", laid_out(settlement, indent)).status()
        == created
    }
  })
}

// Puts each value on a line of its own, ending in CR LF, unless there's no indent.
fn laid_out(body: Str, indent: Str) -> Text {
  if indent.is_empty() { body } else { json.pretty(body, indent).replace("\n", "\r\n") }
}
