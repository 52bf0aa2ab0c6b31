// Compares what a member's closed statements have billed with what their months cost now.
import time { YearMonth }
import ./bill { Money }
import ./statement_data { Correction, Statement }

// A month's energy in milliwatt-seconds, and the money for that and for its charges.
pub data Cost { energy: Int = 0, amount: Money = 0 }

// What the statement bills for its own month.
pub fn own_cost(statement: Statement) -> Cost {
  Cost {
    energy: statement.total.milliwatt_seconds,
    amount: statement.total.amount + statement.charges.sum(charge => charge.amount),
  }
}

// What these statements have billed for a month, counting their corrections.
pub fn billed_for(issued: [Statement], month: YearMonth) -> Cost {
  var billed = Cost {}
  for statement in issued {
    if statement.month == month {
      own = own_cost(statement)
      billed.energy += own.energy
      billed.amount += own.amount
    }

    for correction in statement.corrections {
      if correction.month == month {
        billed.energy += correction.milliwatt_seconds
        billed.amount += correction.amount
      }
    }
  }

  billed
}

// Returns what's still to bill or refund for each of these months, if anything is.
pub fn corrections(issued: [Statement], costs: [(YearMonth, Cost)]) -> List<Correction> {
  var found = List<Correction>()
  for (month, cost) in costs {
    billed = billed_for(issued, month)
    if cost != billed {
      found.push(Correction {
        month,
        milliwatt_seconds: cost.energy - billed.energy,
        amount: cost.amount - billed.amount,
      })
    }
  }

  found
}

pub fn with_corrections(take statement: Statement, take listed: List<Correction>) -> Statement {
  due = own_cost(statement).amount + listed.sum(correction => correction.amount)
  Statement { ..statement, corrections: listed, due }
}
