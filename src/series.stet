// One meter's readings in order of time, and the gaps between them.
import ./energy { GapLimit, Reading, Second, area }
import ./timeline { Span }

part proofs/series

// `ends` is the end of the meter's service. There may be readings after it.
pub data Series { readings: List<Reading>, gap_limit: GapLimit, ends: Second? = none }
  where every i in 1..readings.size { readings[i - 1].at < readings[i].at }

// Time that isn't billed, because too much of it passed without a reading.
pub data Gap { from: Second, to: Second }

pub spec fn Gap.reaches(self, span: Span) -> Bool { max(@from, span.from) < min(@to, span.to) }

// Returns the gaps that reach into the span.
pub fn Series.gaps(self, span: Span) -> List<Gap> {
  // Every gap is flagged, and nothing else is.
  claim every gap: Gap { result.has(gap) == (@is_gap(gap) and gap.reaches(span)) }

  // They're in order and don't overlap, so none is listed twice.
  claim every later in 0..result.size {
    every earlier in 0..later { result[earlier].to <= result[later].from }
  }

  var gaps = List<Gap>()
  for i, reading in @readings {
    gap = gap_after(reading.at, @readings.get(i + 1)?.at, @gap_limit, @ends) else continue
    if span.seconds_shared_with(gap.from, gap.to) > 0 { gaps.push(gap) }
  }

  gaps
}

// Returns the gap that starts at a reading, if there is one. That depends only on the time of the
// next reading, the meter's limit and its end of service.
pub fn gap_after(from: Second, next: Second?, gap_limit: GapLimit, ends: Second?) -> Gap? {
  claim every gap: Gap {
    (result == gap) == (gap.from == from and gap.fits(next, gap_limit, ends))
  }

  // After the last reading, only an end can close a gap.
  until = try (next else ends)
  to = min(until, ends else until)
  if until - from > gap_limit and from < to { Gap { from, to } } else { none }
}

// Whether this gap follows a reading at its start, given the time of the next one. A gap between
// two readings stops at the end of service, however little is left of it. After the last reading,
// it takes more than the limit until the end.
pub spec fn Gap.fits(self, next: Second?, gap_limit: Int, ends: Second?) -> Bool {
  match next {
    some(at) => at - @from > gap_limit and @to == min(at, ends else at) and @from < @to
    none => ends == @to and @to - @from > gap_limit
  }
}

pub spec fn Series.is_gap(self, gap: Gap) -> Bool {
  any i in 0..@readings.size {
    @readings[i].at == gap.from and gap.fits(@readings.get(i + 1)?.at, @gap_limit, @ends)
  }
}

// The energy that the first `count` readings show to have been used from `from` to `to`.
pub spec fn Series.billable_among(self, count: Int, from: Int, to: Int) -> Int {
  if count < 2 or count > @readings.size { return 0 }
  (first, last) = (@readings[count - 2], @readings[count - 1])
  @billable_among(count - 1, from, to)
    + if last.at - first.at > @gap_limit { 0 } else { area(first, last, from, to) }
}

// The energy to bill for the time from `from` to `to`.
pub spec fn Series.billable(self, from: Int, to: Int) -> Int {
  end = @ends else return @billable_among(@readings.size, from, to)
  @billable_among(@readings.size, min(from, end), min(to, end))
}
