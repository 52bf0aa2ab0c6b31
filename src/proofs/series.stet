// The inductions behind `gaps_are_never_billed`.
part of series

spec fn is_sorted_until(series: Series, count: Int) -> Bool {
  every later in 0..min(count, series.readings.size) {
    every earlier in 0..later { series.readings[earlier].at < series.readings[later].at }
  }
}

proof fn in_order(series: Series, count: Int) {
  require count <= series.readings.size
  claim is_sorted_until(series, count)

  if count > 0 { in_order(series, count - 1) }
}

proof fn nothing_in_gap(series: Series, gap: Gap, from: Int, to: Int, count: Int) {
  require series.is_gap(gap), gap.from <= from <= to <= gap.to
  require count <= series.readings.size, is_sorted_until(series, series.readings.size)
  claim series.billable_among(count, from, to) == 0

  if count >= 2 {
    nothing_in_gap(series, gap, from, to, count - 1)
    (first, last) = (series.readings[count - 2], series.readings[count - 1])
    prove last.at <= gap.from or gap.to <= first.at or last.at - first.at > series.gap_limit
  }
}
