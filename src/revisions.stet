// Counts the changes to a meter's billed powers, so that a stretch of its readings is known to be
// the same as before without reading it.
import zone { Zone }
import ./energy { Second }
import ./state { Revised, State }

// Counts a change at each of these instants. Any grouping would be right, since a row has its own
// two ends. Grouping by local month keeps this month's readings from counting against the last.
pub fn count_changes(edit state: State, meter_id: Str, changed: [Second], local_zone: Zone) {
  by_month = changed.group_by(at => local_zone.to_local(Moment.from_seconds(at)).date.year_month())
  for month, times in by_month {
    starts: Second = local_zone.start_of_day(month.first_day()).seconds()
    var row = state.revisions.get((meter_id, starts))
      else Revised { earliest: times[0], latest: times[0], count: 0 }
    for at in times {
      row = Revised {
        earliest: min(row.earliest, at),
        latest: max(row.latest, at),
        count: row.count + 1,
      }
    }

    state.revisions.put((meter_id, starts), row)
  }
}

// A number that rises whenever a power is added, lowered or discarded from `from` up to `to`, and
// never falls.
pub fn changes_between(state: State, meter_id: Str, from: Int, to: Int) -> Int {
  rows = state.revisions.all().under(meter_id).values()
  rows.sum(row => if row.earliest < to and from <= row.latest { row.count } else { 0 })
}
