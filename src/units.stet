// Quantities as requests and replies write them.
import time { Timestamp }
import ./energy { Milliwatts, Second }

const start_of_2000 = 946_684_800

// A meter whose clock has been reset reports 1970, which this refuses.
pub type Instant = Timestamp
  where it.to_parts().0 >= start_of_2000 and it.to_parts().1 == 0,
    "must be a whole second, in 2000 or later"

// A meter whose clock is further ahead than this would bill time that hasn't come yet.
const clock_allowance = 5m

pub fn is_in_future(at: Instant, now: Moment) -> Bool { at.moment() > now + clock_allowance }

pub fn instant(at: Second) -> Timestamp { Timestamp.of(Moment.from_seconds(at)) }

pub type Thousandths = Decimal(3)
pub type Watts = Thousandths where 0 <= it <= 1_000_000

pub fn watts(power: Milliwatts) -> Watts { Thousandths.units(power) }

pub const milliwatt_seconds_per_kwh = 3_600_000_000

pub type Kwh = Decimal(6)

// This rounds, so it's only for showing. Prices are applied to the exact milliwatt-seconds.
pub fn kwh(energy: Int) -> Kwh {
  Kwh.from_ratio(energy, milliwatt_seconds_per_kwh, :half_up) else panic("kWh are the larger unit")
}
