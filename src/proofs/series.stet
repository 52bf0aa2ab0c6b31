// Lemmas about the order of a series' readings and about its energy, for the proofs of history.stet
// and statements.stet.
part of series

// Readings that are in order by pairs are in order throughout.
pub proof fn readings_are_sorted(series: Series) {
  claim every later in 0..series.readings.size {
    every earlier in 0..later { series.readings[earlier].at < series.readings[later].at }
  }
}

// A second has energy from just the interval that it's in, if there is one.
pub proof fn bills_one_second(series: Series, count: Int, at: Int) {
  require 0 <= count <= series.readings.size
  claim if count == 0 or at < series.readings[0].at or series.readings[count - 1].at <= at {
    series.billable_among(count, at, at + 1) == 0
  }

  claim every i in 1..count {
    if series.readings[i - 1].at <= at < series.readings[i].at {
      series.billable_among(count, at, at + 1)
        == if series.readings[i].at - series.readings[i - 1].at > series.gap_limit {
          0
        } else {
          area(series.readings[i - 1], series.readings[i], at, at + 1)
        }
    }
  }

  readings_are_sorted(series)
  if count > 0 { bills_one_second(series, count - 1, at) }
}

// Cutting a stretch of time in two gains and loses no energy.
pub proof fn parts_add_up(series: Series, count: Int, from: Int, cut: Int, to: Int) {
  claim series.billable_among(count, from, cut) + series.billable_among(count, cut, to)
    == series.billable_among(count, from, to)
}
