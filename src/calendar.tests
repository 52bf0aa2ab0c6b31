fn window(days: [Weekday], from: Str, to: Str) -> Window {
  Window {
    name: "peak",
    days: copy days,
    from: TimeOfDay.parse(from) else panic("that's a time"),
    to: TimeOfDay.parse(to) else panic("that's a time"),
    price: 0.4,
  }
}

fn calendar(windows: [Window]) -> Calendar { Calendar { base_price: 0.1, windows: copy windows } }

fn Calendar.is_peak(self, day: Weekday, clock: Str) -> Bool {
  minute = minute_of_day(TimeOfDay.parse(clock) else panic("that's a time"))
  @rate_at(day, minute) == Rate { window: "peak", price: 0.4 }
}

test "a window includes its start and not its end" {
  evenings = calendar([window([:mon], "17:00", "21:00")])
  expect evenings.is_peak(:mon, "17:00") and evenings.is_peak(:mon, "20:59")
  expect not evenings.is_peak(:mon, "16:59") and not evenings.is_peak(:mon, "21:00")
  expect evenings.rate_at(:tue, 18 * 60) == Rate { window: "base", price: 0.1 }
}

test "an overnight window belongs to the day on which it starts" {
  at = each(0..7)
  (day, next_day) = (Weekday.all[at], Weekday.all[(at + 1) % 7])
  nights = calendar([window([day], "22:00", "06:00")])
  expect nights.is_peak(day, "22:00") and nights.is_peak(next_day, "05:59")
  expect not nights.is_peak(day, "05:59") and not nights.is_peak(next_day, "06:00")
  expect not nights.is_peak(next_day, "22:00")
}

test "midnight to midnight is one whole day" {
  saturdays = calendar([window([:sat], "00:00", "00:00")])
  expect saturdays.is_peak(:sat, "00:00") and saturdays.is_peak(:sat, "23:59")
  expect not saturdays.is_peak(:fri, "23:59") and not saturdays.is_peak(:sun, "00:00")
}

test "windows may touch but not overlap, even across the end of the week" {
  night = window([:sun], "22:00", "06:00")
  expect not calendar([night, window([:mon], "06:00", "09:00")]).has_overlap()
  expect calendar([night, window([:mon], "05:59", "09:00")]).has_overlap()
}
