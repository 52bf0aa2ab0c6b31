// Prices a month's usage, with a line for each rate.
import maps
import ./calendar { Price, Rate }
import ./units { milliwatt_seconds_per_kwh }
import ./usage { Usage }

pub type Money = Decimal(2)

// Milliwatt-seconds times a price's units, for each cent.
const per_cent = milliwatt_seconds_per_kwh * 1000

// Whether `amount` is the price of the energy to the nearest cent, with half a cent rounded up.
pub spec fn is_price_of(amount: Money, energy: Int, price: Price) -> Bool {
  -1_800_000_000_000 <= energy * price.units - amount.units * 3_600_000_000_000 < 1_800_000_000_000
}

fn charge(energy: Int, price: Price) -> Money {
  require energy >= 0
  claim is_price_of(result, energy, price)

  Money.units(Int((i128(energy) * i128(price.units) + per_cent / 2) / per_cent))
}

pub data Line { energy: Int, amount: Money }

// Money is rounded once for each line, so that small pieces aren't rounded away.
pub type Bill {
  pub readonly lines: Map<Rate, Line>,
  pub readonly energy: Int,
  pub readonly amount: Money,
}
  claim @energy == maps.sum(@lines, line => line.energy)
  claim @amount.units == maps.sum(@lines, line => line.amount.units)
  claim every rate, line in @lines {
    line.energy >= 0 and is_price_of(line.amount, line.energy, rate.price)
  }

pub spec fn Bill.energy_at(self, rate: Rate) -> Int { @lines.get(rate)?.energy else 0 }

// The energy in those of the first `count` periods that have this rate.
pub spec fn used_at(usage: Usage, rate: Rate, count: Int) -> Int {
  if count < 1 or count > usage.energy.size { return 0 }
  used_at(usage, rate, count - 1)
    + if usage.timeline.periods[count - 1].rate == rate { usage.energy[count - 1] } else { 0 }
}

pub fn Bill.new(usage: Usage) -> Bill {
  claim result.energy == usage.energy.sum()
  claim every rate: Rate {
    result.energy_at(rate) == used_at(usage, rate, usage.energy.size)
  }

  var bill = Bill { lines: Map(), energy: 0, amount: 0 }
  for k, energy in usage.energy { bill.add(usage.timeline.periods[k].rate, energy) }

  bill
}

fn Bill.add(edit self, rate: Rate, energy: Int) {
  require energy >= 0
  claim @energy == old @energy + energy
  claim every each_rate: Rate {
    @energy_at(each_rate)
      == (old self).energy_at(each_rate) + if each_rate == rate { energy } else { 0 }
  }

  before = @lines.get(rate) else Line { energy: 0, amount: 0 }
  after = Line {
    energy: before.energy + energy,
    amount: charge(before.energy + energy, rate.price),
  }

  @energy += energy
  @amount += after.amount - before.amount
  @lines[rate] = after
}
