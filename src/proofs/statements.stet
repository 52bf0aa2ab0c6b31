// Why adding up by meter, interval and period gives the same as adding up by second.
part of statements

proof fn adds_a_meter(
  state: State,
  meters: [(Text, Meter)],
  done: Int,
  series: Series,
  from: Int,
  to: Int,
) {
  require 0 <= done < meters.size, from <= to
  require every at in from..to {
    series.billable(at, at + 1) == metered(state, meters[done].0, meters[done].1, at)
  }

  claim used_during(state, meters[..done + 1], from, to)
    == used_during(state, meters[..done], from, to) + series.billable(from, to)
  decreases to - from

  if from < to {
    adds_a_meter(state, meters, done, series, from, to - 1)
    end = series.ends else to
    parts_add_up(series, series.readings.size, min(from, end), min(to - 1, end), min(to, end))
  }
}

proof fn adds_a_period(
  state: State,
  meters: [(Text, Meter)],
  schedule: Schedule,
  rate: Rate,
  start: Int,
  period: Period,
  to: Int,
) {
  require has_one_rate(schedule, period), start <= period.from <= to <= period.to
  claim used_at_rate(state, meters, schedule, rate, start, to)
    == used_at_rate(state, meters, schedule, rate, start, period.from)
      + if period.rate == rate { used_during(state, meters, period.from, to) } else { 0 }
  decreases to - period.from

  if period.from < to {
    adds_a_period(state, meters, schedule, rate, start, period, to - 1)
    prove schedule.rate_in_minute((to - 1).floor_div(60)) == period.rate
  }
}

proof fn periods_add_up(
  state: State,
  meters: [(Text, Meter)],
  schedule: Schedule,
  usage: Usage,
  rate: Rate,
  count: Int,
) {
  require 0 <= count <= usage.energy.size
  require every k, period in usage.timeline.periods {
    has_one_rate(schedule, period)
      and usage.energy[k] == used_during(state, meters, period.from, period.to)
  }

  claim used_at(usage, rate, count) == used_at_rate(
    state,
    meters,
    schedule,
    rate,
    usage.timeline.span.from,
    usage.timeline.boundary(count),
  )

  if count > 0 {
    period = usage.timeline.periods[count - 1]
    periods_add_up(state, meters, schedule, usage, rate, count - 1)
    adds_a_period(state, meters, schedule, rate, usage.timeline.span.from, period, period.to)
  }
}

spec fn overlap(gap: Gap, from: Int, to: Int) -> Int {
  max(min(gap.to, to) - max(gap.from, from), 0)
}

spec fn are_apart(gaps: [Gap]) -> Bool {
  every later in 0..gaps.size {
    every earlier in 0..later { gaps[earlier].to <= gaps[later].from }
  }
}

proof fn adds_a_second(gaps: [Gap], from: Int, at: Int) {
  require are_apart(gaps), from <= at
  claim gaps.sum(gap => overlap(gap, from, at + 1))
    == gaps.sum(gap => overlap(gap, from, at))
      + if any gap in gaps { gap.from <= at < gap.to } { 1 } else { 0 }

  if gaps.size > 0 { adds_a_second(gaps[..gaps.size - 1], from, at) }
}

proof fn gaps_add_up(
  state: State,
  id: Str,
  meter: Meter,
  now: Int,
  gaps: [Gap],
  from: Int,
  to: Int,
) {
  require are_apart(gaps), from <= to
  require every at in from..to {
    is_unbilled(state, id, meter, now, at) == any gap in gaps { gap.from <= at < gap.to }
  }

  claim gaps.sum(gap => overlap(gap, from, to)) == unbilled_seconds(state, id, meter, now, from, to)
  decreases to - from

  if from < to {
    gaps_add_up(state, id, meter, now, gaps, from, to - 1)
    adds_a_second(gaps, from, to - 1)
  }
}
