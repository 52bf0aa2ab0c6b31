// What a statement says. A closed month's statements are stored in this form too.
import json { Json }
import time { Timestamp, YearMonth }
import ./bill { Money }
import ./calendar { Price, Rate }
import ./units { Kwh }

pub data StatementLine {
  window: Text,
  price_per_kwh: Price,
  milliwatt_seconds: Int,
  kwh: Kwh,
  amount: Money,
}

pub spec fn StatementLine.rate(self) -> Rate { Rate { window: @window, price: @price_per_kwh } }

pub data Total { milliwatt_seconds: Int, kwh: Kwh, amount: Money }

// How many gaps a meter has in the month, and how much of the month they take up.
pub data Unbilled { meter: Text, label: Text, gaps: Int, seconds: Int }

// What was agreed for a gap whose last second is in the month.
pub data Charge { meter: Text, label: Text, from: Timestamp, to: Timestamp, amount: Money }

// What a closed month's total and charges would come to now, less what has been billed for it.
pub data Correction { month: YearMonth, milliwatt_seconds: Int, amount: Money }

pub data Statement {
  member: Text,
  month: YearMonth,
  time_zone: Text,
  tariff: Text,
  lines: List<StatementLine>,
  total: Total,
  unbilled: List<Unbilled>,
  charges: List<Charge>,
  corrections: List<Correction> = [],
  due: Money,
  closed: Moment? = none,
}

pub Statement is Json { writes_null = true }

pub spec fn Statement.adds_up(self) -> Bool {
  @due.units
    == @total.amount.units
      + @charges.sum(it => it.amount.units)
      + @corrections.sum(it => it.amount.units)
}
