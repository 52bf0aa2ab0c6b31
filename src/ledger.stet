// Compares what a member's closed statements have billed with what their months cost now.
import time { YearMonth }
import ./bill { Money }
import ./statement_data { Correction, Statement }

part proofs/ledger

// A month's energy in milliwatt-seconds, and the money for that and for its charges.
pub data Cost { energy: Int = 0, amount: Money = 0 }

// What the statement bills for its own month.
pub fn own_cost(statement: Statement) -> Cost {
  claim result.energy == statement.total.milliwatt_seconds
    and result.amount.units == own_cents(statement)

  Cost {
    energy: statement.total.milliwatt_seconds,
    amount: statement.total.amount + statement.charges.sum(charge => charge.amount),
  }
}

// The milliwatt-seconds and the cents that these corrections have for a month.
spec fn energy_corrected(listed: [Correction], month: YearMonth) -> Int {
  listed.sum(it => if it.month == month { it.milliwatt_seconds } else { 0 })
}

spec fn cents_corrected(listed: [Correction], month: YearMonth) -> Int {
  listed.sum(it => if it.month == month { it.amount.units } else { 0 })
}

spec fn own_cents(statement: Statement) -> Int {
  statement.total.amount.units + statement.charges.sum(charge => charge.amount.units)
}

// The same for all that a statement bills, whether for its own month or as corrections.
spec fn energy_on(statement: Statement, month: YearMonth) -> Int {
  energy_corrected(statement.corrections, month)
    + if statement.month == month { statement.total.milliwatt_seconds } else { 0 }
}

spec fn cents_on(statement: Statement, month: YearMonth) -> Int {
  cents_corrected(statement.corrections, month)
    + if statement.month == month { own_cents(statement) } else { 0 }
}

// Whether the statements and the new corrections bill just this cost for the month.
spec fn is_billed_in_full(
  issued: [Statement],
  listed: [Correction],
  month: YearMonth,
  cost: Cost,
) -> Bool {
  issued.sum(it => energy_on(it, month)) + energy_corrected(listed, month) == cost.energy
    and issued.sum(it => cents_on(it, month)) + cents_corrected(listed, month) == cost.amount.units
}

// What these statements have billed for a month, counting their corrections.
pub fn billed_for(issued: [Statement], month: YearMonth) -> Cost {
  claim is_billed_in_full(issued, [], month, result)

  var billed = Cost {}
  for statement in issued {
    if statement.month == month {
      own = own_cost(statement)
      billed.energy += own.energy
      billed.amount += own.amount
    }

    for correction in statement.corrections {
      if correction.month == month {
        billed.energy += correction.milliwatt_seconds
        billed.amount += correction.amount
      }
    }
  }

  billed
}

// Returns what's still to bill or refund for each of these months, if anything is.
pub fn corrections(issued: [Statement], costs: [(YearMonth, Cost)]) -> List<Correction> {
  claim if costs.all_distinct(((month, _)) => month) {
    every (month, cost) in costs { is_billed_in_full(issued, result, month, cost) }
  }

  claim every correction in result {
    (correction.milliwatt_seconds != 0 or correction.amount != 0)
      and any (month, _) in costs { month == correction.month }
  }

  var found = List<Correction>()
  for (month, cost) in costs {
    billed = billed_for(issued, month)
    if cost != billed {
      found.push(Correction {
        month,
        milliwatt_seconds: cost.energy - billed.energy,
        amount: cost.amount - billed.amount,
      })
    }
  }

  found
}

pub fn with_corrections(take statement: Statement, take listed: List<Correction>) -> Statement {
  claim result.adds_up()
  claim result == Statement { ..statement, corrections: listed, due: result.due }

  due = own_cost(statement).amount + listed.sum(correction => correction.amount)
  Statement { ..statement, corrections: listed, due }
}

// Closing a statement bills its own month in full, and each earlier one that it has corrected.
pub proof fn a_close_bills_in_full(
  issued: [Statement],
  closing: Statement,
  month: YearMonth,
  cost: Cost,
) {
  require is_billed_in_full(
    issued,
    closing.corrections,
    month,
    if month == closing.month { Cost {} } else { cost },
  )
  require if month == closing.month {
    cost.energy == closing.total.milliwatt_seconds and cost.amount.units == own_cents(closing)
  }

  claim is_billed_in_full(issued + [closing], [], month, cost)
}

// Whether all that the statement bills is for one of these months, and is what's due.
spec fn stays_within(statement: Statement, months: [YearMonth]) -> Bool {
  statement.adds_up()
    and months.has(statement.month)
    and every it in statement.corrections { months.has(it.month) }
}

// Once each closed month is billed in full, the dues add up to what those months cost. So nothing
// is lost or billed twice, however often a month has been corrected.
pub proof fn dues_add_up(issued: [Statement], months: [YearMonth], costs: Map<YearMonth, Cost>) {
  require months.all_distinct(month => month)
  require every statement in issued { stays_within(statement, months) }
  require every month in months {
    costs.get(month) is some(cost) and is_billed_in_full(issued, [], month, cost)
  }

  claim issued.sum(it => it.due.units) == months.sum(month => costs.get(month)?.amount.units else 0)

  dues_by_month(issued, months)
}
