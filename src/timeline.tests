import json
import tzdata

fn berlin() -> Zone { tzdata.load("Europe/Berlin") else panic("that's a zone") }

fn at(text: Str) -> Second { (time.parse(text) else panic("that's a time")).seconds() }

fn with_window(day: Str, from: Str, to: Str) -> Calendar {
  window = json.object().put("name", "peak").put("days", [day]).put("from", from).put("to", to)
  json.decode<Calendar>("\{\"base_price\":1,\"windows\":[{window.put("price", 2).finish()}]}")
}

// Returns the times at which the rate changes on a day of UTC, for a tariff in Berlin.
fn changes_on(day: Str, opening: Calendar, changes: [(Date, Calendar)] = []) -> List<Text> {
  from = at("{day}T00:00:00Z")
  schedule = Schedule { local_zone: berlin(), opening, changes: copy changes }
  periods = Timeline(schedule, Span { from, to: from + 86_400 }).periods
  periods[1..].map(period => zone.format("%H:%M", Moment.from_seconds(period.from)))
}

test "a month runs between local midnights" {
  expect month_span(YearMonth { year: 2027, month: 3 }, berlin())
    == Span { from: at("2027-02-28T23:00:00Z"), to: at("2027-03-31T22:00:00Z") }
}

test "every month starts where the one before ends" (month: YearMonth) {
  span = month_span(month, berlin()) else return
  next = month_span(month.plus_months(1) else return, berlin()) else return
  expect span.to == next.from
}

test "a window follows the local clock in winter and summer" {
  evenings = with_window("mon", "17:00", "21:00")
  expect changes_on("2027-01-04", evenings) == ["16:00", "20:00"]
  expect changes_on("2027-07-05", evenings) == ["15:00", "19:00"]
}

test "a window in the hour that's skipped doesn't apply" {
  expect changes_on("2027-03-28", with_window("sun", "02:15", "02:45")).is_empty()
  expect changes_on("2027-03-28", with_window("sun", "02:30", "04:00")) == ["01:00", "02:00"]
}

test "a window in the hour that's repeated applies twice" {
  expect changes_on("2027-10-31", with_window("sun", "02:15", "02:45"))
    == ["00:15", "00:45", "01:15", "01:45"]
}

test "a new calendar takes over at local midnight, even inside a window" {
  tuesday = Date { year: 2027, month: 1, day: 5 }
  (nights, flat) = (with_window("mon", "22:00", "06:00"), Calendar { base_price: 3, windows: [] })
  expect changes_on("2027-01-04", nights, [(tuesday, flat)]) == ["21:00", "23:00"]
}
