// Works out a member's statement for a month from the stored rows, without its corrections.
import error
import time { YearMonth }
import zone { Zone }
import ./access { Account, Holder }
import ./bill { Bill, is_price_of, used_at }
import ./calendar { Rate }
import ./charges { ChargedGap, are_charged, charged_gaps }
import ./energy { Second }
import ./history { is_unbilled, metered }
import ./schedules { NoPrice, has_calendar, is_tariff_of, schedule_of, tariff_in }
import ./series { Gap, Series, parts_add_up }
import ./state { Meter, State }
import ./statement_data { Charge, Statement, StatementLine, Total, Unbilled }
import ./timeline { Period, Schedule, Span, Timeline, has_one_rate, month_span }
import ./units { instant, kwh }
import ./usage { Usage }

part proofs/statements

// The energy that these meters' stored readings show for the second that starts at `at`.
spec fn used(state: State, meters: [(Text, Meter)], at: Int) -> Int {
  meters.sum(((id, meter)) => metered(state, id, meter, at))
}

spec fn used_during(state: State, meters: [(Text, Meter)], from: Int, to: Int) -> Int {
  range_list(from, to).sum(at => used(state, meters, at))
}

// The energy in those seconds at which the schedule has this rate.
spec fn used_at_rate(
  state: State,
  meters: [(Text, Meter)],
  schedule: Schedule,
  rate: Rate,
  from: Int,
  to: Int,
) -> Int {
  range_list(from, to).sum(at => {
    if schedule.rate_in_minute(at.floor_div(60)) == rate { used(state, meters, at) } else { 0 }
  })
}

spec fn unbilled_seconds(state: State, id: Str, meter: Meter, now: Int, from: Int, to: Int) -> Int {
  range_list(from, to).count(at => is_unbilled(state, id, meter, now, at))
}

// Whether the list has each meter that has a gap in the span once, with its seconds, and no others.
spec fn reports_gaps(
  state: State,
  meters: [(Text, Meter)],
  span: Span,
  now: Int,
  listed: [Unbilled],
) -> Bool {
  with_gaps =
    meters.filter(((id, meter)) => unbilled_seconds(state, id, meter, now, span.from, span.to) > 0)
  listed.size == with_gaps.size and every i, (id, meter) in with_gaps {
    listed[i].meter == id
      and listed[i].label == meter.label
      and listed[i].seconds == unbilled_seconds(state, id, meter, now, span.from, span.to)
  }
}

// The statement as it would be now, without corrections.
// Its claims reach back to the stored rows through those of `Account.meters`, `schedule_of` and
// `Schedule.rate_in_minute`.
pub fn statement(
  state: State,
  account: Account,
  name: Str,
  month: YearMonth,
  local_zone: Zone,
  now: Second,
) -> Statement {
  // It's only refused for want of a tariff or a calendar, or for the last month that a date can
  // hold.
  claim succeeds
    == (month_span(month, local_zone) is not none
      and tariff_in(state, account.member_id, month) returns chosen
      and has_calendar(state, chosen, month.first_day()))

  claim if succeeds {
    result.total.amount == result.lines.sum(line => line.amount)
      and result.total.milliwatt_seconds == result.lines.sum(line => line.milliwatt_seconds)
  }

  claim if succeeds {
    result.member == name
      and result.month == month
      and is_tariff_of(state, account.member_id, month, result.tariff)
  }

  // Each second of the month is billed once, on the one line for the rate in force then.
  claim if succeeds {
    month_span(month, local_zone) is some(span)
      and result.total.milliwatt_seconds
        == used_during(state, account.meters(state), span.from, span.to)
      and result.lines.all_distinct(line => line.rate())
      and every line in result.lines {
        line.milliwatt_seconds == used_at_rate(
          state,
          account.meters(state),
          schedule_of(state, result.tariff, month, local_zone),
          line.rate(),
          span.from,
          span.to,
        ) and is_price_of(line.amount, line.milliwatt_seconds, line.price_per_kwh)
      }
  }

  claim if succeeds {
    month_span(month, local_zone) is some(span)
      and reports_gaps(state, account.meters(state), span, now, result.unbilled)
  }

  claim if succeeds {
    month_span(month, local_zone) is some(span) and any charged: List<ChargedGap> {
      are_charged(state, account.meters(state), span, charged)
        and result.charges == charged.map(as_charge)
    }
  }

  claim if succeeds { result.corrections.is_empty() and result.adds_up() }

  span = error.found(month_span(month, local_zone))
  tariff = tariff_in(state, account.member_id, month)
  schedule = schedule_of(state, tariff, month, local_zone)
  meters = account.meters(state)
  (usage, unbilled) = read_meters(state, meters, Timeline(schedule, span), now)
  bill = Bill(usage)
  (lines, total) = lines_and_total(bill)
  prove every line in lines {
    line.milliwatt_seconds == used_at_rate(state, meters, schedule, line.rate(), span.from, span.to)
  } by {
    periods_add_up(state, meters, schedule, usage, line.rate(), usage.energy.size)
  }

  charges = charged_gaps(state, meters, span).map(as_charge)
  due = total.amount + charges.sum(charge => charge.amount)
  time_zone = local_zone.name() else panic("tzdata names its zones")
  Statement { member: name, month, time_zone, tariff, lines, total, unbilled, charges, due }
}

fn as_charge(charged: ChargedGap) -> Charge {
  ChargedGap { meter_id, label, gap, amount } = charged
  Charge { meter: meter_id, label, from: instant(gap.from), to: instant(gap.to), amount }
}

// Returns the statement as it would be now, or none if the month lacks a tariff or a calendar.
pub fn if_priced(
  state: State,
  holder: Holder,
  month: YearMonth,
  local_zone: Zone,
  now: Second,
) -> Statement? {
  statement(state, holder.account, holder.name, month, local_zone, now) catch NoPrice(_) {
    return none
  }
}

// Whether the account has energy or a charge in the month, which takes no tariff to find out.
pub fn has_anything_to_price(
  state: State,
  account: Account,
  month: YearMonth,
  local_zone: Zone,
  now: Second,
) -> Bool {
  span = error.found(month_span(month, local_zone))
  meters = account.meters(state)
  (usage, _) = read_meters(state, meters, Timeline.uncut(span), now)
  usage.energy.sum() > 0 or not charged_gaps(state, meters, span).is_empty()
}

fn read_meters(
  state: State,
  meters: [(Text, Meter)],
  timeline: Timeline,
  now: Second,
) -> (Usage, List<Unbilled>) {
  claim result.0.timeline == timeline
  claim every k, period in timeline.periods {
    result.0.energy[k] == used_during(state, meters, period.from, period.to)
  }

  claim result.0.energy.sum() == used_during(state, meters, timeline.span.from, timeline.span.to)
  claim reports_gaps(state, meters, timeline.span, now, result.1)

  span = timeline.span
  var usage = Usage(timeline), unbilled = List<Unbilled>()
  for done, (id, meter) in meters {
    // Each period has the energy of the meters so far, and so does the whole month.
    invariant every k, period in timeline.periods {
      usage.energy[k] == used_during(state, meters[..done], period.from, period.to)
    }

    invariant usage.energy.sum() == used_during(state, meters[..done], span.from, span.to)

    series = history.series(state, id, meter, span)
    usage.add_meter(series)
    proof adds_a_meter(state, meters, done, series, span.from, span.to)
    prove every period in timeline.periods {
      used_during(state, meters[..done + 1], period.from, period.to)
        == used_during(state, meters[..done], period.from, period.to)
          + series.billable(period.from, period.to)
    } by {
      adds_a_meter(state, meters, done, series, period.from, period.to)
    }

    var gaps = series.gaps(span)
    if history.silence(state, id, meter, span, now) is some(gap) { gaps.push(gap) }
    proof gaps_add_up(state, id, meter, now, gaps, span.from, span.to)
    seconds = gaps.sum(gap => span.seconds_shared_with(gap.from, gap.to))
    prove seconds == unbilled_seconds(state, id, meter, now, span.from, span.to)
    if seconds > 0 {
      unbilled.push(Unbilled { meter: id, label: meter.label, gaps: gaps.size, seconds })
    }
  }

  (usage, unbilled)
}

fn lines_and_total(bill: Bill) -> (List<StatementLine>, Total) {
  claim result.1.amount == result.0.sum(line => line.amount)
  claim result.1.milliwatt_seconds == result.0.sum(line => line.milliwatt_seconds)

  // They're the bill's own lines, each once.
  claim result.1.amount == bill.amount and result.1.milliwatt_seconds == bill.energy
  claim result.0.size == bill.lines.size and result.0.all_distinct(line => line.rate())
  claim every line in result.0 {
    bill.lines.get(line.rate()) is some(billed)
      and billed.energy == line.milliwatt_seconds
      and billed.amount == line.amount
  }

  lines = bill.lines.map((rate, line) => StatementLine {
    window: rate.window,
    price_per_kwh: rate.price,
    milliwatt_seconds: line.energy,
    kwh: kwh(line.energy),
    amount: line.amount,
  })

  // The total's kWh is the sum of the rounded figures, so that this column adds up too.
  total_kwh = lines.sum(line => line.kwh)
  (lines, Total { milliwatt_seconds: bill.energy, kwh: total_kwh, amount: bill.amount })
}
