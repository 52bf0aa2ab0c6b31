// A fingerprint covers all that a month's cost to a member depends on, and takes only a few
// readings to work out. While it's the same as at the last close, that month needs no correction.
//
// So if a cost comes to depend on anything else, add that to `Basis`. If the way that it's worked
// out changes, and closed months should follow, change `Basis` too, as by renaming a field.
import error
import json { Json }
import sha256
import time { Date, YearMonth }
import zone { Zone }
import ./calendar { Calendar }
import ./charges { ChargedGap, charged_gaps }
import ./energy { Reading, Second }
import ./history
import ./revisions
import ./schedules { NoPrice, schedule_of, tariff_in }
import ./state { Fingerprint, Meter, State }
import ./timeline { Span, month_span }

data Basis is Json {
  span: Span,
  clock: List<(Moment, Int)>,
  calendars: (Calendar, List<(Date, Calendar)>)?,
  meters: List<MeterBasis>,
  charges: List<ChargedGap>,
}

// `before` and `after` are the readings that an interval across either end of the month would have.
data MeterBasis { id: Text, billed_until: Second, changes: Int, before: Reading?, after: Reading? }

// Returns none if the month costs nothing, for want of any readings or charges.
pub fn of_month(
  state: State,
  member_id: Str,
  meters: [(Text, Meter)],
  month: YearMonth,
  local_zone: Zone,
) -> Fingerprint? {
  span = error.found(month_span(month, local_zone))
  in_use = meters.filter_map(((id, meter)) => meter_basis(state, id, meter, span))
  charges = charged_gaps(state, meters, span)
  if in_use.is_empty() and charges.is_empty() { return none }

  calendars = calendars_in(state, member_id, month, local_zone)
  basis = Basis { span, clock: offsets_in(span, local_zone), calendars, meters: in_use, charges }
  sha256.sha256(json.encode(basis))
}

// Returns none if the meter has no interval in the span. Only what could reach the span is kept, so
// that a new meter, or a later month's readings or end, leave the fingerprint as it was.
fn meter_basis(state: State, id: Str, meter: Meter, span: Span) -> MeterBasis? {
  billed_until = min(meter.ends else span.to, span.to)
  (earliest, latest) = (span.from - meter.gap_limit, span.to + meter.gap_limit)
  first = try history.first_from(state, id, earliest)
  if billed_until <= span.from or first.at >= span.to { return none }

  before = if first.at <= span.from { history.last_by(state, id, span.from) } else { none }
  after = history.first_from(state, id, span.to)
  MeterBasis {
    id,
    billed_until,
    changes: revisions.changes_between(state, id, span.from, span.to),
    before,
    after: if after is some(next) and next.at <= latest { after } else { none },
  }
}

fn calendars_in(
  state: State,
  member_id: Str,
  month: YearMonth,
  local_zone: Zone,
) -> (Calendar, List<(Date, Calendar)>)? {
  tariff = tariff_in(state, member_id, month) catch NoPrice(_) { return none }
  schedule = schedule_of(state, tariff, month, local_zone) catch NoPrice(_) { return none }
  (schedule.opening, schedule.changes)
}

// Each offset that the clock has in the span, and from when. A zone's name wouldn't do, since a
// newer build may have other rules for it.
fn offsets_in(span: Span, local_zone: Zone) -> List<(Moment, Int)> {
  var offsets = List<(Moment, Int)>(), at = Moment.from_seconds(span.from)
  while at.seconds() < span.to {
    offsets.push((at, local_zone.offset_at(at).seconds))
    at = local_zone.next_change(at) else break
  }

  offsets
}
