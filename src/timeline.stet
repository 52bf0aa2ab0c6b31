// Lays a tariff's calendars over real time, to find the instants at which the rate changes.
import time { Date, YearMonth }
import zone { Zone }
import ./calendar { Calendar, Rate, Weekday, minute_of_day }
import ./energy { Second }

// The time from `from` up to, but not including, `to`.
pub data Span { from: Second, to: Second } where from < to

pub fn Span.seconds_shared_with(self, from: Second, to: Second) -> Int {
  max(min(to, @to) - max(from, @from), 0)
}

// Returns the time from local midnight on the month's first day to the same in the next month, or
// none for the last month that a date can hold.
pub fn month_span(month: YearMonth, local_zone: Zone) -> Span? {
  next = try month.plus_months(1)
  Span {
    from: local_zone.start_of_day(month.first_day()).seconds(),
    to: local_zone.start_of_day(next.first_day()).seconds(),
  }
}

// A calendar, and those that replace it on later dates, in order.
pub data Schedule { local_zone: Zone, opening: Calendar, changes: List<(Date, Calendar)> }
  where every later in 0..changes.size {
    every earlier in 0..later { changes[earlier].0 < changes[later].0 }
  }

// The calendar that has most recently taken effect.
pub fn Schedule.calendar_on(self, date: Date) -> read Calendar {
  claim if every (starts, _) in @changes { date < starts } { result == @opening }
  claim every (starts, calendar) in @changes {
    if starts <= date and every (other, _) in @changes { other <= starts or date < other } {
      result == calendar
    }
  }

  match @changes.last_where(((starts, _)) => starts <= date) {
    some((_, calendar)) => calendar
    none => @opening
  }
}

// The rate in force during a minute, counted from 1970. It goes by what the local clock shows, so a
// window in an hour that's repeated applies twice, and one in an hour that's skipped doesn't apply.
pub fn Schedule.rate_in_minute(self, minute: Int) -> Rate {
  spec wall = @local_zone.to_local(Moment.from_seconds(minute * 60))
  claim any day in Weekday.all {
    Int(day) + 1 == wall.date.weekday()
      and result == @calendar_on(wall.date).rate_at(day, wall.time.hour * 60 + wall.time.minute)
  }

  local = @local_zone.to_local(Moment.from_seconds(minute * 60))
  (day, clock) = (Weekday.all[local.date.weekday() - 1], minute_of_day(local.time))
  @calendar_on(local.date).rate_at(day, clock)
}

// A stretch of time that has one rate throughout.
pub data Period { from: Second, to: Second, rate: Rate }

// Periods that cover a span in order, with no holes and no overlaps.
pub type Timeline { pub readonly span: Span, pub readonly periods: List<Period> }
  claim @periods.size > 0
  claim @periods[0].from == @span.from and @periods[@periods.size - 1].to == @span.to
  claim every period in @periods { period.from < period.to }
  claim every i in 1..@periods.size { @periods[i - 1].to == @periods[i].from }
  claim is_in_order(@periods)

// Where period `k` starts, or where the last one ends.
pub spec fn Timeline.boundary(self, k: Int) -> Int { @periods.get(k)?.from else @span.to }

pub spec fn is_in_order(periods: [Period]) -> Bool {
  every later in 0..periods.size {
    every earlier in 0..later { periods[earlier].to <= periods[later].from }
  }
}

pub spec fn has_one_rate(schedule: Schedule, period: Period) -> Bool {
  every minute in period.from.floor_div(60)..=(period.to - 1).floor_div(60) {
    schedule.rate_in_minute(minute) == period.rate
  }
}

// Asking about each minute takes a few milliseconds for a month, and needs no special case for
// overnight windows, new calendars or clock changes.
pub fn Timeline.new(schedule: Schedule, span: Span) -> Timeline {
  claim result.span == span
  claim every period in result.periods { has_one_rate(schedule, period) }

  var periods = List<Period>(), from: Second = span.from
  while from < span.to {
    invariant if periods.size == 0 { from == span.from }
    invariant if periods.size > 0 {
      periods[0].from == span.from and periods[periods.size - 1].to == from
    }

    period = period_from(schedule, from, span.to)
    from = period.to
    periods.push(period)
  }

  Timeline { span, periods }
}

// A timeline of one period, for adding up energy that has no price.
pub fn Timeline.uncut(span: Span) -> Timeline {
  Timeline {
    span,
    periods: [Period { from: span.from, to: span.to, rate: Rate { window: "", price: 0 } }],
  }
}

// Returns the period that lasts until the rate next changes, or until `end`.
fn period_from(schedule: Schedule, from: Second, end: Second) -> Period {
  require from < end
  claim result.from == from and from < result.to <= end
  claim has_one_rate(schedule, result)

  first_minute = from.floor_div(60)
  rate = schedule.rate_in_minute(first_minute)
  var minute = first_minute + 1
  while minute * 60 < end and schedule.rate_in_minute(minute) == rate { minute += 1 }

  Period { from, to: min(minute * 60, end), rate }
}
