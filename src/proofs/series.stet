// The induction behind `gaps_are_never_billed`: readings in order by pairs are in order throughout.
part of series

spec fn is_sorted_until(series: Series, count: Int) -> Bool {
  every later in 0..min(count, series.readings.size) {
    every earlier in 0..later { series.readings[earlier].at < series.readings[later].at }
  }
}

proof fn in_order(series: Series, count: Int) {
  require count <= series.readings.size
  claim is_sorted_until(series, count)

  if count > 0 { in_order(series, count - 1) }
}
