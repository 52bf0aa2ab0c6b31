// The algebra behind the claims in energy.stet.
part of energy

proof fn ramp_area_grows(start: Int, end: Int, length: Int, early: Int, late: Int) {
  require start >= 0, end >= 0, length > 0, 0 <= early <= late <= length
  claim 0 <= ramp_area(start, end, length, early) <= ramp_area(start, end, length, late)

  prove 0 <= early * (2 * length - early) <= late * (2 * length - late)
}

proof fn whole_ramp_area(start: Int, end: Int, length: Int) {
  require start >= 0, end >= 0, length > 0
  claim ramp_area(start, end, length, length) == (start + end) * length / 2
}

proof fn area_is_not_negative(first: Reading, last: Reading, from: Int, to: Int) {
  require from <= to, first.at < last.at
  claim area(first, last, from, to) >= 0

  length = last.at - first.at
  (early, late) = ((from - first.at).clamp(0, length), (to - first.at).clamp(0, length))
  ramp_area_grows(first.power, last.power, length, early, late)
}
