// A slow, plain model of one member's bills, which scenes/against_model.tests compares with the
// server. It's written from SPEC.md and NOTES.md, and imports nothing from the program, so that no
// slip can be in both.
//
// It covers October to December 2026 in Berlin. Times are seconds, and dates are days, from the
// local midnight at which October begins. Prices are in units of 0.00001.

const start_of_october = 1_790_805_600
const clocks_go_back = 24 * 86_400 + 3 * 3600  // from 03:00 to 02:00, on 25 October
const thursday = 3                             // 1 October, counting from Monday

pub fn moment(at: Int) -> Moment { Moment.from_seconds(start_of_october + at) }
pub fn time_of(when: Moment) -> Int { when.seconds() - start_of_october }

pub fn midnight(day: Int) -> Int {
  day * 86_400 + if day > 24 { 3600 } else { 0 }
}

fn local_seconds(at: Int) -> Int {
  if at < clocks_go_back { at } else { at - 3600 }
}

pub table Month | text: Str | first_day: Int | days: Int {
  october       | "2026-10" | 0              | 31
  november      | "2026-11" | 31             | 30
  december      | "2026-12" | 61             | 31
}

fn Month.start(self) -> Int { midnight(@first_day) }
fn Month.end(self) -> Int { midnight(@first_day + @days) }

// A window opens at minute `from` on each of its days, which count from Monday.
pub data Window { name: Text, days: List<Int>, from: Int, minutes: Int, price: Int }
pub data Calendar { base_price: Int, windows: List<Window> }

pub data Settlement { note: Text, cents: Int }

pub data Meter {
  label: Text,
  gap_limit: Int,
  reports: List<(Int, Int)> = [],  // every time and power, in milliwatts, that it has posted
  settlements: Map<(Int, Int), Settlement> = Map(),  // by the ends of the gap
  end: Int? = none,  // of its service
  discarded: List<Int> = [],  // the times that staff have struck from `reports`
}

pub fn Meter.receive(edit self, reports: [(Int, Int)]) {
  @reports.extend(reports.filter(report => not @discarded.has(report.0)))
}

// Forgets all that was sent for that time. Returns false if there was nothing.
pub fn Meter.discard(edit self, at: Int) -> Bool {
  if not @reports.any(report => report.0 == at) { return false }
  @reports.retain(report => report.0 != at)
  @discarded.push(at)
  true
}

pub data Books {
  meters: List<Meter>,
  calendars: Map<(Text, Int), Calendar> = Map(),  // by tariff and first day
  enrollments: Map<Int, Text> = Map(),            // by first day
  closed: List<Month> = [],
  billed: List<Entry> = [],  // each closed statement's own month, and each of its corrections
}

pub data Entry { month: Month, energy: Int, cents: Int }

pub data Line { window: Text, price: Int, energy: Int }

pub fn Line.cents(self) -> Int { nearest(i128(@energy) * i128(@price), 3_600_000_000_000) }
pub fn Line.millionths_of_kwh(self) -> Int { nearest(i128(@energy), 3600) }

fn nearest(amount: i128, unit: i128) -> Int {
  Int(amount / unit) + if 2 * (amount % unit) >= unit { 1 } else { 0 }
}

pub fn Books.tariff(self, month: Month) -> Text? {
  latest = try @enrollments.keys().filter(day => day <= month.first_day).max()
  @enrollments[latest]
}

pub fn Books.calendar(self, tariff: Str, day: Int) -> Calendar? {
  so_far = @calendars.keys().filter(((name, starts)) => name == tariff and starts <= day)
  @calendars[try so_far.max()]
}

// The window and price for each minute of a day, by the local clock.
fn Calendar.rates_on(self, day: Int) -> List<(Text, Int)> {
  var rates: List<(Text, Int)> = List.filled(1440, ("base", @base_price))
  for window in @windows {
    for opened in day - 1..=day {
      if not window.days.has((opened + thursday) % 7) { continue }
      for elapsed in 0..window.minutes {
        minute = (opened - day) * 1440 + window.from + elapsed
        if 0 <= minute < 1440 { rates[minute] = (window.name, window.price) }
      }
    }
  }

  rates
}

// Each two consecutive times at which the meter has reported.
pub fn Meter.stretches(self) -> List<(Int, Int)> {
  times = Set.of(@reports.map(((at, _)) => at)).keys().sorted()
  List.filled_by(max(times.size - 1, 0), i => (times[i], times[i + 1]))
}

fn Meter.power(self, at: Int) -> Int {
  @reports.filter(report => report.0 == at).map(report => report.1).min() else panic("it reported")
}

fn Meter.last_time(self) -> Int? { @reports.map(((at, _)) => at).max() }

pub fn Meter.all_gaps(self) -> List<(Int, Int)> {
  var gaps = @stretches().filter(((from, to)) => to - from > @gap_limit)
  end = @end else return gaps
  gaps.retain(((from, _)) => from < end)
  for edit gap in gaps {
    if gap.1 > end { gap.1 = end }
  }

  if @last_time() is some(last) and end - last > @gap_limit { gaps.push((last, end)) }
  gaps
}

pub fn Meter.is_gap(self, from: Int, to: Int) -> Bool { @all_gaps().has((from, to)) }

fn Month.overlaps(self, from: Int, to: Int) -> Bool { from < @end() and @start() < to }

fn Meter.gaps(self, month: Month) -> List<(Int, Int)> {
  @all_gaps().filter(((from, to)) => month.overlaps(from, to))
}

// The time from its last report until now, if that's over the limit and reaches the month.
fn Meter.silence(self, month: Month, now: Int) -> (Int, Int)? {
  if @end is not none { return none }
  last = try @last_time()
  if now - last > @gap_limit and month.overlaps(last, now) { (last, now) } else { none }
}

pub data Listed { from: Int, to: Int, status: Text, settlement: Settlement? = none }

// The month's gaps, along with those that were settled and are no longer gaps, and any silence.
pub fn Meter.gap_list(self, month: Month, now: Int) -> List<Listed> {
  var ends = Set.of(@gaps(month))
  ends.extend(@settlements.keys().filter(((from, to)) => month.overlaps(from, to)))
  var listed = ends.keys().sorted().map(((from, to)) => {
    settlement = @settlements.get((from, to)) else return Listed { from, to, status: "open" }
    status: Text = if @is_gap(from, to) { "settled" } else { "superseded" }
    Listed { from, to, status, settlement }
  })

  if @silence(month, now) is some((from, to)) { listed.push(Listed { from, to, status: "silent" }) }

  listed
}

// What the staff's list for a month has as the meter's `closed_months`.
pub fn Books.closed_months(self, meter: Meter, shown_in: Month, now: Int) -> List<Month> {
  if not (@closed.last() is some(last) and last.end() == shown_in.start()) { return [] }
  @closed.filter(month => meter.gap_list(month, now).any(gap => gap.status == "superseded"))
}

// The month's seconds in each gap that a statement counts.
pub fn Meter.unbilled(self, month: Month, now: Int) -> List<Int> {
  counted = @gap_list(month, now).filter(gap => gap.status != "superseded")
  counted.map(gap => min(gap.to, month.end()) - max(gap.from, month.start()))
}

pub data Charge { label: Text, from: Int, to: Int, cents: Int }

// The sort is stable, and the meters are in the order of their ids.
pub fn Books.charges(self, month: Month) -> List<Charge> {
  var charges = List<Charge>()
  for meter in @meters {
    for (from, to), settlement in meter.settlements {
      if meter.is_gap(from, to) and settlement.cents > 0 and month.start() <= to - 1 < month.end() {
        charges.push(Charge { label: meter.label, from, to, cents: settlement.cents })
      }
    }
  }

  charges.sorted_by(charge => charge.from)
}

// Goes a second at a time, at the power halfway through that second, and carries each fraction of a
// milliwatt-second into the next. Returns the energy in each minute of the month.
fn Books.energy_by_minute(self, month: Month) -> List<Int> {
  var energy = List.filled((month.end() - month.start()) / 60, 0)
  for meter in @meters {
    for (from, to) in meter.stretches() {
      if to - from > meter.gap_limit { continue }
      (from_power, to_power) = (meter.power(from), meter.power(to))
      var carried = 0
      for at in from..min(to, meter.end else to) {
        carried += from_power * (2 * (to - at) - 1) + to_power * (2 * (at - from) + 1)
        if month.start() <= at < month.end() {
          energy[(at - month.start()) / 60] += carried / (2 * (to - from))
        }

        carried %= 2 * (to - from)
      }
    }
  }

  energy
}

// A line for each window and price, in the order that they first apply.
pub fn Books.lines(self, tariff: Str, month: Month) -> List<Line> {
  days = List.filled_by(month.days, i => {
    day = month.first_day + i
    (@calendar(tariff, day) else panic("the month has a calendar")).rates_on(day)
  })

  var energy_by_rate = Map<(Text, Int), Int>()
  for minute, energy in @energy_by_minute(month) {
    local_minute = local_seconds(month.start() + minute * 60) / 60
    rate = days[local_minute / 1440 - month.first_day][local_minute % 1440]
    energy_by_rate.get_or_insert(rate, 0) += energy
  }

  energy_by_rate.map(((window, price), energy) => Line { window, price, energy })
}

// What the month's total and charges would come to now, if it can be priced.
pub fn Books.cost(self, month: Month) -> Entry? {
  tariff = try @tariff(month)
  if @calendar(tariff, month.first_day) is none { return none }
  lines = @lines(tariff, month)
  cents = lines.sum(line => line.cents()) + @charges(month).sum(charge => charge.cents)
  Entry { month, energy: lines.sum(line => line.energy), cents }
}

fn Books.billed_for(self, month: Month) -> (Int, Int) {
  entries = @billed.filter(entry => entry.month == month)
  (entries.sum(entry => entry.energy), entries.sum(entry => entry.cents))
}

// The corrections on an open month's statement.
pub fn Books.corrections(self, shown_in: Month) -> List<Entry> {
  if not (@closed.last() is some(last) and last.end() == shown_in.start()) { return [] }
  @closed.filter_map(month => {
    (cost, (energy, cents)) = (try @cost(month), @billed_for(month))
    if cost.energy == energy and cost.cents == cents { return none }
    Entry { month, energy: cost.energy - energy, cents: cost.cents - cents }
  })
}

// Whether the download of all members has an `unpriced` row for this one.
pub fn Books.has_unpriced_row(self, month: Month) -> Bool {
  not @closed.has(month)
    and @cost(month) is none
    and (@energy_by_minute(month).sum() > 0
      or not @charges(month).is_empty()
      or not @corrections(month).is_empty())
}

// The oldest month that keeps this one from closing.
pub fn Books.unpriced(self, closing: Month) -> Month? {
  (@closed + [closing])
    .filter(month => {
      @cost(month) is none
        and (@energy_by_minute(month).sum() > 0
          or not @charges(month).is_empty()
          or not @corrections(month).is_empty()
          or @billed_for(month) != (0, 0))
    })
    .first()
}

pub fn Books.close(edit self, month: Month) {
  @billed.extend(@corrections(month))
  if @cost(month) is some(cost) { @billed.push(cost) }
  @closed.push(month)
}
