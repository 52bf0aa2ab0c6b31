// A tariff calendar says what energy costs at each time of the week, by the local clock.
import json { Json }
import time { TimeOfDay }

pub type PerKwh = Decimal(5)
pub type Price = PerKwh where 0 <= it <= 100_000
pub type WindowName = Text where 1 <= it.char_count() <= 60

pub type ClockTime = TimeOfDay where it.second == 0 and it.ms == 0, "must be a whole minute"

pub table Weekday | previous: Weekday {
  mon             | :sun
  tue             | :mon
  wed             | :tue
  thu             | :wed
  fri             | :thu
  sat             | :fri
  sun             | :sat
}

pub type Weekdays = List<Weekday> where 1 <= it.size <= 7

// A window starts at `from` on each of its days, and ends when the clock next shows `to`. So
// 22:00 to 06:00 runs overnight, and 00:00 to 00:00 is the whole day.
pub data Window is Json {
  name: WindowName,
  days: Weekdays,
  from: ClockTime,
  to: ClockTime,
  price: Price,
}

pub type Windows = List<Window> where it.size <= 200

// `base_price` applies whenever no window does.
pub data Calendar is Json { base_price: Price, windows: Windows }

// What a statement has a line for.
pub data Rate { window: Text, price: Price }

const base_name = "base"
const minutes_per_day = 24 * 60

pub type MinuteOfDay = Int where 0 <= it < minutes_per_day

pub fn minute_of_day(clock: TimeOfDay) -> MinuteOfDay { clock.hour * 60 + clock.minute }

// Whether a window is open at a minute of a day. Unlike `covers`, this goes by how long ago in the
// week the window opened, and how long it lasts.
pub spec fn Window.is_open(self, day: Weekday, minute: Int) -> Bool {
  opens = @from.hour * 60 + @from.minute
  length = (@to.hour * 60 + @to.minute - opens - 1).floor_mod(1440) + 1
  any first_day in @days {
    ((Int(day) - Int(first_day)) * 1440 + minute - opens).floor_mod(7 * 1440) < length
  }
}

fn Window.covers(self, day: Weekday, minute: MinuteOfDay) -> Bool {
  claim result == @is_open(day, minute)

  (from, to) = (minute_of_day(@from), minute_of_day(@to))
  if from < to { return from <= minute < to and @days.has(day) }
  (from <= minute and @days.has(day)) or (minute < to and @days.has(day.previous))
}

pub fn Calendar.rate_at(self, day: Weekday, minute: MinuteOfDay) -> Rate {
  claim if every window in @windows { not window.is_open(day, minute) } {
    result.window == "base" and result.price == @base_price
  } else {
    any window in @windows {
      window.is_open(day, minute) and result.window == window.name and result.price == window.price
    }
  }

  match @windows.first_where(window => window.covers(day, minute)) {
    some(window) => Rate { window: window.name, price: window.price }
    none => Rate { window: base_name, price: @base_price }
  }
}

// Whether some minute of the week is in two windows, and so has no single price.
pub fn Calendar.has_overlap(self) -> Bool {
  claim result == any day in Weekday.all {
    any minute in 0..1440 { @open_windows(day, minute) > 1 }
  }

  for day in Weekday.all {
    for minute in 0..minutes_per_day {
      prove @windows.count(window => window.covers(day, minute)) == @open_windows(day, minute)
      if @windows.count(window => window.covers(day, minute)) > 1 { return true }
    }
  }

  false
}

pub spec fn Calendar.open_windows(self, day: Weekday, minute: Int) -> Int {
  @windows.count(window => window.is_open(day, minute))
}
