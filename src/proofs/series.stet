// The induction behind `gaps_are_never_billed`: readings in order by pairs are in order throughout.
part of series

spec fn is_sorted_until(series: Series, count: Int) -> Bool {
  every later in 0..min(count, series.readings.size) {
    every earlier in 0..later { series.readings[earlier].at < series.readings[later].at }
  }
}

proof fn in_order(series: Series, count: Int) {
  require count <= series.readings.size
  claim is_sorted_until(series, count)

  if count > 0 { in_order(series, count - 1) }
}

pub proof fn is_in_order(series: Series) {
  claim every later in 0..series.readings.size {
    every earlier in 0..later { series.readings[earlier].at < series.readings[later].at }
  }
}

// A second has energy from just the interval that it's in, if there is one.
pub proof fn bills_one_second(series: Series, count: Int, at: Int) {
  require 0 <= count <= series.readings.size
  claim if count == 0 or at < series.readings[0].at or series.readings[count - 1].at <= at {
    series.billable_among(count, at, at + 1) == 0
  }

  claim every i in 1..count {
    if series.readings[i - 1].at <= at < series.readings[i].at {
      series.billable_among(count, at, at + 1)
        == if series.readings[i].at - series.readings[i - 1].at > series.gap_limit {
          0
        } else {
          area(series.readings[i - 1], series.readings[i], at, at + 1)
        }
    }
  }

  is_in_order(series)
  if count > 0 { bills_one_second(series, count - 1, at) }
}

pub proof fn parts_add_up(series: Series, count: Int, from: Int, cut: Int, to: Int) {
  claim series.billable_among(count, from, cut) + series.billable_among(count, cut, to)
    == series.billable_among(count, from, to)
}
