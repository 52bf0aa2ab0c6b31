// Why adding up by statement gives the same as adding up by month.
part of ledger

proof fn corrections_by_month(listed: [Correction], months: [YearMonth]) {
  require months.all_distinct(month => month), every it in listed { months.has(it.month) }
  claim listed.sum(it => it.amount.units) == months.sum(month => cents_corrected(listed, month))

  if listed.last() is some(last) { corrections_by_month(listed[..listed.size - 1], months) }
}

proof fn dues_by_month(issued: [Statement], months: [YearMonth]) {
  require months.all_distinct(month => month), every it in issued { stays_within(it, months) }
  claim issued.sum(it => it.due.units) == months.sum(month => issued.sum(it => cents_on(it, month)))

  if issued.last() is some(last) {
    dues_by_month(issued[..issued.size - 1], months)
    corrections_by_month(last.corrections, months)
  }
}
