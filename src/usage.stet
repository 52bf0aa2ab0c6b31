// Splits the energy between readings into pieces at a timeline's boundaries, and adds them up.
import ./energy { Interval, Second, area }
import ./series { Series }
import ./timeline { Timeline }

// `energy[k]` is the milliwatt-seconds that were used in the timeline's period `k`.
pub type Usage { pub readonly timeline: Timeline, pub readonly energy: List<Int> }
  claim @energy.size == @timeline.periods.size
  claim every used in @energy { used >= 0 }

pub fn Usage.new(take timeline: Timeline) -> Usage {
  claim result.timeline == timeline
  claim every used in result.energy { used == 0 }

  Usage { energy: List.filled(timeline.periods.size, 0), timeline }
}

// The energy of the part of an interval that lies from `from` to `to`, and before `end`.
spec fn piece(interval: Interval, from: Int, to: Int, end: Int) -> Int {
  area(interval.first, interval.last, min(from, end), min(to, end))
}

// Adds one piece of the interval to each period that it reaches before `end`.
fn Usage.add_interval(edit self, interval: Interval, end: Second) {
  claim @timeline == old @timeline

  // No piece crosses a boundary: a period gets just the energy between its own start and end.
  claim every k, period in @timeline.periods {
    @energy[k] == (old @energy)[k] + piece(interval, period.from, period.to, end)
  }

  // The pieces add up to the interval, or to as much of it as lies in the timeline before `end`.
  claim @energy.sum()
    == (old @energy).sum() + piece(interval, @timeline.span.from, @timeline.span.to, end)

  start = @timeline.periods.partition_point(period => period.to <= interval.first.at)
  for k in start..@timeline.periods.size {
    invariant @energy.sum()
      == (old @energy).sum() + piece(interval, @timeline.span.from, @timeline.boundary(k), end)

    period = @timeline.periods[k]
    if period.from >= min(interval.last.at, end) { break }
    @energy[k] += interval.energy(period.from, min(period.to, end))
  }
}

pub fn Usage.add_meter(edit self, series: Series) {
  claim @timeline == old @timeline
  claim every k, period in @timeline.periods {
    @energy[k] == (old @energy)[k] + series.billable(period.from, period.to)
  }

  claim @energy.sum()
    == (old @energy).sum() + series.billable(@timeline.span.from, @timeline.span.to)

  end = series.ends else @timeline.span.to
  for i in 1..series.readings.size {
    (first, last) = (series.readings[i - 1], series.readings[i])
    if Interval.between(first, last, series.gap_limit) is some(interval) {
      @add_interval(interval, end)
    }
  }
}
