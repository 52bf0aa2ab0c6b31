// Compares the server with ../model.tests, after random changes to both.
import json
import random { Rng }
import sim
import time
import server/scenarios { TestClient }
import ../main { in_zone }
import ../model { Books, Month }
import ./steps {
  Device, Member, Watts, clock_at, close, conflict, decimal, discard, end_service, evenings,
  figures_at, install, log_in, next_second, put_calendar, put_tariff, rows_of, settle, sign_up,
  unpriced, weekdays, withdraw,
}

// The model's days on which calendars start and readings gather. They're at the ends of both
// months, and around the night on which the clocks go back.
const busy_days = [-1, 0, 1, 24, 25, 30, 31, 32, 60, 61]

fn pick<T: Copy>(edit rng: Rng, items: [T]) -> T { items[rng.below(items.size)] }

fn date_of(day: Int) -> time.Date { time.date(model.moment(model.midnight(day) + 12 * 3600)) }

fn timestamp(at: Int) -> Text { "{time.Timestamp.of(model.moment(at))}" }

// Its windows lie between 22:00 and 04:00, where the readings are. Names and prices often repeat.
fn draw_calendar(edit rng: Rng) -> model.Calendar {
  prices = [0, 10_000, 31_415, 987_654_321]
  var windows = List<model.Window>(), from = 22 * 60
  for _ in 0..rng.below(4) {
    from += pick(edit rng, [0, 1, 30])
    minutes = pick(edit rng, [1, 59, 90, 120])
    windows.push(model.Window {
      name: pick(edit rng, ["night", "late", "base"]),
      days: rng.sample([0, 1, 2, 3, 4, 5, 6], rng.between(3, 7)),
      from: from % 1440,
      minutes,
      price: pick(edit rng, prices),
    })

    from += minutes
  }

  model.Calendar { base_price: pick(edit rng, prices), windows }
}

fn calendar_json(calendar: model.Calendar) -> Text {
  windows = calendar.windows.map(window => {
    (from, to) = (clock_at(window.from), clock_at(window.from + window.minutes))
    "\{\"name\":\"{window.name}\",\"days\":{json.encode(window.days.map(day => copy weekdays[day]))},"
      + "\"from\":\"{from}\",\"to\":\"{to}\",\"price\":{decimal(window.price, 5)}}"
  })

  "\{\"base_price\":{decimal(calendar.base_price, 5)},\"windows\":[{windows.join(",")}]}"
}

// A batch in no order, on a grid around a midnight, so that readings conflict, fall on boundaries,
// and are exactly a gap limit apart or a second more.
fn draw_reports(edit rng: Rng) -> List<(Int, Int)> {
  midnight = model.midnight(pick(edit rng, busy_days))
  List.filled_by(rng.between(1, 12), _ => {
    at = midnight + rng.between(-5, 13) * 900 + pick(edit rng, [0, 0, 0, 1, 437])
    (at, rng.below(pick(edit rng, [3, 5_000_000, 1_000_000_001])))
  })
}

// The model's times and milliwatts, as a meter posts them.
fn as_readings(reports: [(Int, Int)]) -> List<(Text, Watts)> {
  reports.map(((at, power)) => (timestamp(at), Watts.units(power)))
}

// A member on the server, and the model's books for them.
data Household { member: Member, devices: List<Device>, books: Books }

fn move_in(staff: TestClient, name: Str) -> Household {
  member = sign_up(name)
  meters = [900, 3600].map(gap_limit => model.Meter { label: "{name} {gap_limit}", gap_limit })
  devices = meters.map(meter => install(staff, member, meter.label, meter.gap_limit))
  Household { member, devices, books: Books { meters } }
}

// Makes one random change, on the server and in the books.
fn Household.change(edit self, staff: TestClient, edit rng: Rng) {
  tariff: Text = pick(edit rng, ["home", "home", "home2"])
  day = if rng.chance(0.3) { pick(edit rng, [-400, -30]) } else { pick(edit rng, busy_days) }
  first_day = pick(edit rng, [-365, -30, 0, 31, 61])
  month = "{date_of(first_day).year_month()}"
  match rng.below(24) {
    0..=3 => {
      calendar = draw_calendar(edit rng)
      expect put_calendar(staff, tariff, "{date_of(day)}", calendar_json(calendar)).status() == 200
      @books.calendars[(tariff, day)] = calendar
    }
    4 => {
      existed = @books.calendars.swap_remove((tariff, day)) is not none
      expect staff.delete("/tariffs/{tariff}/calendars/{date_of(day)}").status()
        == if existed { 204 } else { 404 }
    }
    5..=6 => {
      exists = @books.calendars.keys().any(((name, _)) => name == tariff)
      expect put_tariff(staff, @member, month, tariff).status() == if exists { 200 } else { 409 }
      if exists { @books.enrollments[first_day] = tariff }
    }
    7 => {
      existed = @books.enrollments.swap_remove(first_day) is not none
      expect staff.delete("{@member.path}/tariffs/{month}").status()
        == if existed { 204 } else { 404 }
    }
    8..=10 => @try_to_settle(staff, edit rng)
    11..=13 => @change_end(staff, edit rng)
    14 => @withdraw_one(staff, edit rng)
    15..=17 => @try_to_discard(staff, edit rng)
    else => {
      (which, reports) = (rng.below(2), draw_reports(edit rng))
      expect @devices[which].post(as_readings(reports)).status() == 200
      @books.meters[which].receive(reports)
    }
  }
}

// A new end is at a midnight or close to a reading, which is often the last one.
fn Household.change_end(edit self, staff: TestClient, edit rng: Rng) {
  which = rng.below(2)
  edit meter = @books.meters[which]
  if rng.chance(0.3) {
    expect staff.delete("{@devices[which].path}/end").status()
      == if meter.end is none { 404 } else { 204 }
    meter.end = none
    return
  }

  times = meter.reports.map(((at, _)) => at)
  near = pick(edit rng, [times.max(), rng.choice(times), none])
    else model.midnight(pick(edit rng, busy_days))
  end = near + pick(edit rng, [-1, 0, 0, 1, 450, meter.gap_limit, meter.gap_limit + 1])
  expect end_service(staff, @devices[which], timestamp(end)).status() == 200
  meter.end = end
}

// The two times are usually those of a gap or of consecutive readings, which may not have one.
fn Household.try_to_settle(edit self, staff: TestClient, edit rng: Rng) {
  which = rng.below(2)
  edit meter = @books.meters[which]
  (from, next) = rng.choice(meter.stretches() + meter.all_gaps()) else return
  to = if rng.chance(0.8) { next } else { pick(edit rng, meter.reports).0 }
  (note, cents) = ("note {rng.below(1000)}", pick(edit rng, [0, 1, 1250, 100_000_000]))
  reply = settle(staff, @devices[which], timestamp(from), timestamp(to), decimal(cents, 2), note)
  if not meter.is_gap(from, to) {
    expect reply.text_at("error") == "not_a_gap"
  } else if meter.settlements.has((from, to)) {
    expect reply.text_at("error") == "already_settled"
  } else {
    expect reply.status() == 201
    meter.settlements[(from, to)] = model.Settlement { note, cents }
  }
}

// Aims at a reading, often one at either end or of a settlement, or at one that's already gone.
// Sometimes it's a second off, and sometimes the meter then sends another value for that time.
fn Household.try_to_discard(edit self, staff: TestClient, edit rng: Rng) {
  which = rng.below(2)
  edit meter = @books.meters[which]
  times = meter.reports.map(((at, _)) => at)
  settled = meter.settlements.keys().flat_map(((from, to)) => [from, to])
  aims = [times.min(), times.max(), rng.choice(settled), rng.choice(meter.discarded), none]
  near = pick(edit rng, aims) else rng.choice(times) else return
  at = near + if rng.chance(0.1) { 1 } else { 0 }
  expect discard(staff, @devices[which], timestamp(at)).status()
    == if meter.discard(at) { 204 } else { 404 }

  if rng.chance(0.3) {
    again = [(at, rng.below(5_000_000))]
    expect @devices[which].post(as_readings(again)).status() == 200
    meter.receive(again)
  }
}

fn Household.withdraw_one(edit self, staff: TestClient, edit rng: Rng) {
  which = rng.below(2)
  (from, to) = rng.choice(@books.meters[which].settlements.keys()) else return
  expect withdraw(staff, @devices[which], timestamp(from), timestamp(to)).status() == 204
  _ = @books.meters[which].settlements.swap_remove((from, to))
}

fn Household.expect_gaps(self, staff: TestClient, month: Month) {
  now = model.time_of(next_second())
  work = staff.get("/gaps/{month.text}")
  var rows = List<Text>()
  for which, meter in @books.meters {
    (path, gaps) = (@devices[which].path, meter.gap_list(month, now))
    (id, shown) = (path.trim_prefix("/meters/"), @member.client.get("{path}/gaps/{month.text}"))
    expect shown.int_at("gaps.size") == gaps.size
    for i, gap in gaps {
      cells = "{timestamp(gap.from)}|{timestamp(gap.to)}|{gap.to - gap.from}|{gap.status}"
      fields = ["from", "to", "seconds", "status"].map(name => shown.text_at("gaps.{i}.{name}"))
      expect fields.join("|") == cells
      agreed = gap.settlement.map(it => "{it.note}|{decimal(it.cents, 2)}") else "|"
      rows.push("{id}|{meter.label}|{cells}|{agreed}")
    }

    counts = ["open", "superseded", "silent"].map(status => gaps.count(gap => gap.status == status))
    entry = json.object().put("meter", id).put("member_id", @member.path.trim_prefix("/members/"))
    closed_months = @books.closed_months(meter, month, now).map(closed => copy closed.text)
    is_listed = counts.sum() > 0 or not closed_months.is_empty()
    expect work.contains(id) == is_listed
    if is_listed {
      with_counts =
        entry.put("open", counts[0]).put("superseded", counts[1]).put("silent", counts[2])
      expect work.contains(with_counts.put("closed_months", closed_months).finish())
    }
  }

  expect rows_of(@member.client.get("{@member.path}/gaps/{month.text}/csv"))[1..] == rows
}

// The download of all members has the member's own rows, or else any `unpriced` one.
fn Household.expect_in_download(self, staff: TestClient, month: Month) {
  _ = next_second()
  rows = rows_of(staff.get("/statements/{month.text}/csv")).filter(row => row.starts_with("ann|"))
  if @books.cost(month) is not none {
    expect rows == rows_of(@member.download(month.text))[1..]
  } else if @books.has_unpriced_row(month) {
    expect rows == ["ann|{month.text}||unpriced||||||"]
  } else {
    expect rows.is_empty()
  }
}

fn Household.expect_statement(self, month: Month) {
  now = model.time_of(next_second())
  (shown, download) = (@member.statement(month.text), @member.download(month.text))
  tariff = @books.tariff(month) else {
    expect [shown, download].all(reply => reply.text_at("error") == "no_tariff")
    return
  }

  if @books.calendar(tariff, month.first_day) is none {
    expect [shown, download].all(reply => reply.text_at("error") == "no_calendar")
    return
  }

  (lines, heading) = (@books.lines(tariff, month), "ann|{month.text}|{tariff}")
  var rows = List<Text>()
  expect shown.text_at("tariff") == tariff and shown.int_at("lines.size") == lines.size
  for i, line in lines {
    (price, amounts) = (decimal(line.price, 5), figures([line]))
    expect shown.text_at("lines.{i}.window") == line.window
    expect shown.json_at("lines.{i}.price_per_kwh") == price
    expect figures_at(shown, "lines.{i}") == amounts
    rows.push("{heading}|window|{line.window}|{price}|{amounts}|")
  }

  expect figures_at(shown, "total") == figures(lines)
  rows.push("{heading}|total|||{figures(lines)}|")

  with_gaps = @books.meters.filter(meter => not meter.unbilled(month, now).is_empty())
  expect shown.int_at("unbilled.size") == with_gaps.size
  for i, meter in with_gaps {
    seconds = meter.unbilled(month, now)
    expect shown.text_at("unbilled.{i}.label") == meter.label
    expect shown.int_at("unbilled.{i}.gaps") == seconds.size
    expect shown.int_at("unbilled.{i}.seconds") == seconds.sum()
    rows.push("{heading}|unbilled|{meter.label}|||||{seconds.sum()}")
  }

  charges = @books.charges(month)
  expect shown.int_at("charges.size") == charges.size
  for i, charge in charges {
    amount = decimal(charge.cents, 2)
    expect ["label", "from", "to"].map(name => shown.text_at("charges.{i}.{name}"))
      == [charge.label, timestamp(charge.from), timestamp(charge.to)]
    expect shown.json_at("charges.{i}.amount") == amount
    rows.push("{heading}|charge|{charge.label}||||{amount}|")
  }

  corrections = @books.corrections(month)
  expect @member.corrections(month.text)
    == corrections.map(it => "{it.month.text} {it.energy} {decimal(it.cents, 2)}")
  for it in corrections {
    rows.push("{heading}|correction|{it.month.text}||{it.energy}||{decimal(it.cents, 2)}|")
  }

  own_cents = lines.sum(line => line.cents()) + charges.sum(charge => charge.cents)
  due = decimal(own_cents + corrections.sum(it => it.cents), 2)
  expect shown.json_at("due") == due
  rows.push("{heading}|due|||||{due}|")
  expect rows_of(download)[1..] == rows
}

// The milliwatt-seconds, kWh and money of some lines, as a statement writes them.
fn figures(lines: [model.Line]) -> Text {
  kwh = decimal(lines.sum(line => line.millionths_of_kwh()), 6)
  "{lines.sum(line => line.energy)}|{kwh}|{decimal(lines.sum(line => line.cents()), 2)}"
}

// Adds a member and a tariff of this name, whose rows lie next to Ann's in every table.
fn add_neighbor(staff: TestClient, name: Str, edit rng: Rng) {
  neighbor = sign_up(name)
  expect put_calendar(staff, name, "2026-10-01", evenings).status() == 200
  expect put_tariff(staff, neighbor, "2026-10", name).status() == 200
  expect install(staff, neighbor).post(as_readings(draw_reports(edit rng))).status() == 200
}

// Closes the month, after giving the member a tariff for any month that the refusals name.
fn Household.close(edit self, staff: TestClient, month: Month, edit rng: Rng) {
  loop {
    lacking = @books.unpriced(month) else break
    expect unpriced(close(staff, month.text)) == "ann {lacking.text}"
    calendar = draw_calendar(edit rng)
    _ = put_calendar(staff, "home", "{lacking.text}-01", calendar_json(calendar))
    _ = put_tariff(staff, @member, lacking.text, "home")
    @books.calendars[("home", lacking.first_day)] = calendar
    @books.enrollments[lacking.first_day] = "home"
  }

  @expect_statement(month)
  open = @member.statement(month.text)
  closed = close(staff, month.text)
  expect closed.status() == 201
  @books.close(month)
  if open.status() == 200 {
    expect @member.statement(month.text).body == open.body.replace("null", closed.json_at("closed"))
  } else {
    expect conflict(@member.statement(month.text)) == "not_issued"
  }
}

// What the member's closed statements have asked for in all.
fn Household.cents_due(self) -> Int {
  issued = @books.closed.filter(month => @member.statement(month.text).status() == 200)
  issued.sum(month => @member.cents_due(month.text))
}

test "statements and gap lists match a plain model" (seed: sim.Seed) with scenarios {
  set_time_limit(120s)
  in_zone("Europe/Berlin", () => {
    staff = log_in("clerk")
    var rng = random.new(seed)
    add_neighbor(staff, "al", edit rng)
    var ann = move_in(staff, "ann")
    add_neighbor(staff, "zoe", edit rng)

    for _ in 0..2 {
      for _ in 0..57 { ann.change(staff, edit rng) }
      for month in [Month.october, :november] {
        ann.expect_statement(month)
        ann.expect_in_download(staff, month)
        ann.expect_gaps(staff, month)
      }
    }
  })
}

test "closes and corrections match a plain model, and the dues add up" (seed: sim.Seed)
    with scenarios {
  set_time_limit(120s)
  in_zone("Europe/Berlin", () => {
    staff = log_in("clerk")
    var rng = random.new(seed), frozen = List<Text>()
    add_neighbor(staff, "al", edit rng)
    var ann = move_in(staff, "ann")
    add_neighbor(staff, "zoe", edit rng)
    for _ in 0..34 { ann.change(staff, edit rng) }

    for month in Month.all {
      ann.close(staff, month, edit rng)
      frozen.push(ann.member.statement(month.text).body)
      expect ann.cents_due() == ann.books.closed.sum(closed => ann.books.cost(closed)?.cents else 0)

      next = Month.all.get(Int(month) + 1) else break
      for count in [1, 2, 12] {
        for _ in 0..count { ann.change(staff, edit rng) }
        ann.expect_statement(next)
      }

      ann.expect_in_download(staff, next)
      for listed in [month, next] { ann.expect_gaps(staff, listed) }
    }

    expect Month.all.map(month => ann.member.statement(month.text).body) == frozen
  })
}
