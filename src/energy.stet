// Turns two consecutive readings into energy. Power is taken to change in a straight line between
// them, so their energy is the area of a trapezoid. All energy is in whole milliwatt-seconds.

part proofs/energy

// Seconds since 1970, in the years 0 to 9999.
pub type Second = Int where -62_200_000_000 <= it <= last_second

pub const last_second = 253_500_000_000

pub type Milliwatts = Int where 0 <= it <= 1_000_000_000

// Two readings that are more than this many seconds apart have a gap between them.
pub type GapLimit = Int where 60 <= it <= longest_interval

const longest_interval = 86_400

pub data Reading { at: Second, power: Milliwatts }

// The time between two consecutive readings that are close enough to bill.
pub type Interval { pub readonly first: Reading, pub readonly last: Reading }
  claim 0 < @last.at - @first.at <= longest_interval

// Returns none if there's a gap between the readings. This is the only way to make an Interval.
pub fn Interval.between(first: Reading, last: Reading, limit: GapLimit) -> Interval? {
  require first.at < last.at
  claim (result is none) == (last.at - first.at > limit)
  claim if result is some(interval) { interval.first == first and interval.last == last }

  if last.at - first.at > limit { none } else { Interval { first, last } }
}

// The area under the line from `first` to `last`, up to the time `t`, rounded down.
pub spec fn area_until(first: Reading, last: Reading, t: Int) -> Int {
  if t <= first.at or last.at <= first.at { return 0 }
  ramp_area(first.power, last.power, last.at - first.at, min(t, last.at) - first.at)
}

pub spec fn ramp_area(start: Int, end: Int, length: Int, elapsed: Int) -> Int {
  if length <= 0 { return 0 }
  (start * (elapsed * (2 * length - elapsed)) + end * (elapsed * elapsed)) / (2 * length)
}

// The energy of the part of an interval that lies from `from` to `to`.
pub spec fn area(first: Reading, last: Reading, from: Int, to: Int) -> Int {
  area_until(first, last, to) - area_until(first, last, from)
}

fn Interval.energy_until(self, t: Second) -> Int {
  claim result == area_until(@first, @last, t)

  if t <= @first.at { return 0 }
  length = i128(@last.at - @first.at)
  elapsed = i128(min(t, @last.at) - @first.at)
  rise = i128(@last.power - @first.power)
  Int((2 * i128(@first.power) * length + rise * elapsed) * elapsed / (2 * length))
}

// Rounding the running total, and not each part, is what makes the parts add up exactly.
pub fn Interval.energy(self, from: Second, to: Second) -> Int {
  require from <= to
  claim result == area(@first, @last, from, to)
  claim result >= 0

  proof area_is_not_negative(@first, @last, from, to)
  @energy_until(to) - @energy_until(from)
}

// A whole interval's energy is its mean power times its length, rounded down.
pub proof fn whole_interval_is_a_trapezoid(interval: Interval, from: Int, to: Int) {
  require from <= interval.first.at, interval.last.at <= to
  claim area(interval.first, interval.last, from, to)
    == (interval.first.power + interval.last.power) * (interval.last.at - interval.first.at) / 2

  whole_ramp_area(interval.first.power, interval.last.power, interval.last.at - interval.first.at)
}
