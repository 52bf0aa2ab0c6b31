// Quantities as requests and replies write them.
import time { Timestamp }
import ./energy { Milliwatts, Second }

const start_of_2000 = 946_684_800

// A meter whose clock has been reset reports 1970, which this refuses.
pub type Instant = Timestamp
  where it.to_parts().0 >= start_of_2000 and it.to_parts().1 == 0,
    "must be a whole second, in 2000 or later"

pub fn instant(at: Second) -> Timestamp { Timestamp.of(Moment.from_seconds(at)) }

pub type Thousandths = Decimal(3)
pub type Watts = Thousandths where 0 <= it <= 1_000_000

pub fn watts(power: Milliwatts) -> Watts { Thousandths.units(power) }
