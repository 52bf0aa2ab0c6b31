// Finds the tariff that a member is on in a month, and that tariff's calendars.
import time { Date, YearMonth }
import zone { Zone }
import ./calendar { Calendar }
import ./state { State }
import ./timeline { Schedule }

// Why a member's month can't be priced. Only a route turns this into an HTTP status.
pub type NoPrice = no_tariff | no_calendar

pub spec fn is_enrolled(state: State, member_id: Str, month: YearMonth) -> Bool {
  any starts: YearMonth {
    starts <= month and state.enrollments.row((member_id, starts)) is not none
  }
}

// Whether this is the tariff that the member was most recently put on, as of that month.
pub spec fn is_tariff_of(state: State, member_id: Str, month: YearMonth, tariff: Str) -> Bool {
  any starts: YearMonth {
    starts <= month
      and state.enrollments.row((member_id, starts)) is some(chosen)
      and chosen == tariff
      and every later: YearMonth {
        if starts < later <= month { state.enrollments.row((member_id, later)) is none }
      }
  }
}

pub fn tariff_in(state: State, member_id: Str, month: YearMonth) -> Text {
  claim succeeds == is_enrolled(state, member_id, month)
  claim if succeeds { is_tariff_of(state, member_id, month, result) }

  latest = enrollment_months(state, member_id).last_where(starts => starts <= month)
    else fail NoPrice.no_tariff

  state.enrollments.get((member_id, latest)) else panic("its key was just listed")
}

// This lists every key, of which there are few, because a proof can't follow a walk that's narrowed
// by a month or a date.
fn enrollment_months(state: State, member_id: Str) -> List<YearMonth> {
  claim every month: YearMonth {
    result.has(month) == (state.enrollments.row((member_id, month)) is not none)
  }

  claim every later in 0..result.size {
    every earlier in 0..later { result[earlier] < result[later] }
  }

  state.enrollments.all().under(member_id).keys().map(((_, starts)) => starts)
}

pub spec fn has_calendar(state: State, tariff: Str, date: Date) -> Bool {
  any starts: Date {
    starts <= date and state.calendars.row((tariff, starts)) is not none
  }
}

// Whether this is the tariff's stored calendar that has most recently taken effect on that date.
pub spec fn is_in_force(state: State, tariff: Str, date: Date, calendar: Calendar) -> Bool {
  any starts: Date {
    starts <= date and state.calendars.row((tariff, starts)) == calendar and every later: Date {
      if starts < later <= date { state.calendars.row((tariff, later)) is none }
    }
  }
}

pub fn schedule_of(state: State, tariff: Str, month: YearMonth, local_zone: Zone) -> Schedule {
  claim succeeds == has_calendar(state, tariff, month.first_day())
  claim if succeeds { identical(result.local_zone, local_zone) }
  claim if succeeds {
    every date: Date {
      if date.year == month.year and date.month == month.month {
        is_in_force(state, tariff, date, result.calendar_on(date))
      }
    }
  }

  (first_day, last_day) = (month.first_day(), month.last_day())
  dates = calendar_dates(state, tariff, first_day)
  opened = dates.last_where(starts => starts <= first_day) else fail NoPrice.no_calendar

  opening = stored_calendar(state, tariff, opened)
  prove is_in_force(state, tariff, first_day, opening)
  later = dates.filter(starts => first_day < starts <= last_day)
  changes = later.map(starts => (starts, stored_calendar(state, tariff, starts)))
  prove every (starts, calendar) in changes {
    first_day < starts and state.calendars.row((tariff, starts)) == calendar
  }

  prove every starts: Date {
    if first_day < starts <= last_day and state.calendars.row((tariff, starts)) is not none {
      any change in changes { change.0 == starts }
    }
  }

  Schedule { local_zone, opening, changes }
}

// Returns the date of the calendar that's in force on `since`, and those of all later ones. A
// tariff may have any number before that, so this walks back from the latest.
fn calendar_dates(state: State, tariff: Str, since: Date) -> List<Date> {
  claim every date in result { state.calendars.row((tariff, date)) is not none }
  claim every date: Date {
    if state.calendars.row((tariff, date)) is not none {
      result.has(date) or any later in result { date < later <= since }
    }
  }

  claim every later in 0..result.size {
    every earlier in 0..later { result[earlier] < result[later] }
  }

  var dates = List<Date>()
  for row in state.calendars.all().under(tariff).reversed() {
    invariant every date in dates { state.calendars.row((tariff, date)) is not none }
    invariant every date: Date {
      if state.calendars.row((tariff, date)) is not none {
        _rest.rows_left().get((tariff, date)) is not none or dates.has(date)
      }
    }

    invariant every date: Date {
      if _rest.rows_left().get((tariff, date)) is not none {
        every seen in dates { date < seen }
      }
    }

    invariant every j in 0..dates.size {
      every i in 0..j { dates[j] < dates[i] }
    }

    starts = row.key().1
    dates.push(starts)
    if starts <= since { break }
  }

  dates.reversed()
}

// Returns those of the months in which the tariff's calendar for this date is in force, or would be
// if it had one.
pub fn months_priced(
  state: State,
  tariff: Str,
  starts: Date,
  months: [YearMonth],
) -> List<YearMonth> {
  next = state.calendars.all().under(tariff).after((tariff, starts)).limit(1).keys().first()
  months.filter(month => {
    starts <= month.last_day()
      and not (next is some((_, replaced)) and replaced <= month.first_day())
  })
}

fn stored_calendar(state: State, tariff: Str, starts: Date) -> Calendar {
  claim state.calendars.row((tariff, starts)) == result

  state.calendars.get((tariff, starts)) else panic("its key was just listed")
}
