// The routes that show a meter's gaps, and let staff settle them.
import csv
import error
import json { Json }
import time { Timestamp, YearMonth }
import server/http { Created, MaybeStaff, Reply, Request, Response, Staff }
import server/sheets
import server/verbs { Verbs }
import ./access
import ./bill { Money }
import ./energy { Second }
import ./history { is_silence, is_stored_gap }
import ./paging { Paging }
import ./reports
import ./series { Gap }
import ./state { database, AgreedAmount, Meter, Note, Settlement, State }
import ./timeline { Span }
import ./units { Instant, instant }

pub fn add_routes(edit router: http.Router<Text>) {
  router.write("POST /meters/:meter/settlements", settle)
  router.write("POST /meters/:meter/settlements/withdraw", withdraw)
  router.with(reports.options, group => {
    group.read("GET /meters/:meter/gaps/:month", list)
    group.read("GET /members/:member/gaps/:month/csv", download)
    group.read("GET /gaps/:month", list_meters_with_open_gaps)
  })
}

// `superseded` means that it was settled, and then a late reading or the meter's end changed it.
// It's no longer a gap, but stays listed until staff withdraw the settlement. `silent` is the time
// since the meter's last reading.
type Status = open | settled | superseded | silent

data SettlementView { note: Text, by: Text, at: Moment, amount: Money }

// A gap that crosses into another month is shown whole in both.
data GapView is Json {
  from: Timestamp,
  to: Timestamp,
  seconds: Int,
  status: Status,
  settlement: SettlementView?,
}

data Listed { gap: Gap, status: Status, settlement: Settlement? }

fn view(listed: Listed) -> GapView {
  Listed { gap, status, settlement } = listed
  GapView {
    from: instant(gap.from),
    to: instant(gap.to),
    seconds: gap.to - gap.from,
    status,
    settlement: settlement.map(it => SettlementView {
      note: it.note,
      by: it.by,
      at: it.at,
      amount: it.amount,
    }),
  }
}

spec fn is_true(state: State, meter_id: Str, meter: Meter, now: Int, listed: Listed) -> Bool {
  settlement = state.settlements.row((meter_id, listed.gap.from, listed.gap.to))
  is_gap = is_stored_gap(state, meter_id, meter, listed.gap)
  match listed.status {
    :open => is_gap and settlement is none and listed.settlement is none
    :settled => is_gap and settlement is not none and listed.settlement == settlement
    :superseded => not is_gap and settlement is not none and listed.settlement == settlement
    :silent => is_silence(state, meter_id, meter, now, listed.gap) and listed.settlement is none
  }
}

// Returns a meter's gaps and superseded settlements that reach into the span, in order of time, and
// then any silence.
fn gaps_in(state: State, meter_id: Str, meter: Meter, span: Span, now: Second) -> List<Listed> {
  claim every gap: Gap {
    if gap.reaches(span)
        and (is_stored_gap(state, meter_id, meter, gap)
          or state.settlements.row((meter_id, gap.from, gap.to)) is not none) {
      any listed in result { listed.gap == gap and listed.status is not :silent }
    }
  }

  claim every gap: Gap {
    if gap.reaches(span) and is_silence(state, meter_id, meter, now, gap) {
      any listed in result { listed.gap == gap and listed.status is :silent }
    }
  }

  claim every listed in result {
    listed.gap.reaches(span) and is_true(state, meter_id, meter, now, listed)
  }

  // For one second, a silence can have the same two ends as a superseded settlement.
  claim result.all_distinct(listed => (listed.gap, listed.status is :silent))

  gaps = history.series(state, meter_id, meter, span).gaps(span)
  prove every gap: Gap {
    gaps.has(gap) == (is_stored_gap(state, meter_id, meter, gap) and gap.reaches(span))
  }

  current = Set.of(gaps)
  former = settled_gaps(state, meter_id, span).filter(gap => not current.has(gap))
  prove every gap: Gap {
    former.has(gap)
      == (gap.reaches(span)
        and not is_stored_gap(state, meter_id, meter, gap)
        and state.settlements.row((meter_id, gap.from, gap.to)) is not none)
  }

  prove former.all_distinct(gap => gap)
  both = gaps + former
  spec unsorted = both
  all_gaps = both.sorted_by(gap => (gap.from, gap.to))
  prove every gap: Gap { all_gaps.has(gap) == unsorted.has(gap) }
  var entries = all_gaps.map(gap => {
    settlement = state.settlements.get((meter_id, gap.from, gap.to))
    Listed { gap, status: status_of(current.has(gap), settlement is not none), settlement }
  })

  if history.silence(state, meter_id, meter, span, now) is some(gap) {
    entries.push(Listed { gap, status: :silent, settlement: none })
  }

  entries
}

table status_of(is_gap: Bool, is_settled: Bool) -> Status {
  false | _     => :superseded
  true  | true  => :settled
  true  | false => :open
}

pub fn settled_gaps(state: State, meter_id: Str, span: Span) -> List<Gap> {
  claim every gap: Gap {
    result.has(gap)
      == (gap.reaches(span) and state.settlements.row((meter_id, gap.from, gap.to)) is not none)
  }

  claim result.all_distinct(gap => gap)

  keys = state.settlements.all().under(meter_id).keys()
  ever = keys.map(((_, from, to)) => Gap { from, to })
  prove every gap: Gap { ever.has(gap) == keys.has((meter_id, gap.from, gap.to)) }
  prove ever.all_distinct(gap => gap)
  ever.filter(gap => span.seconds_shared_with(gap.from, gap.to) > 0)
}

data GapList is Json { gaps: List<GapView> }

fn list(who: MaybeStaff<Text>, request: Request, meter: Str, month: YearMonth) -> GapList {
  now = reports.now()
  database.read(request, state => {
    gaps = gaps_in(state, meter, access.meter(state, who, meter), reports.span_of(month), now)
    GapList { gaps: gaps.map(view) }
  })
}

fn download(who: MaybeStaff<Text>, request: Request, member: Str, month: YearMonth) -> Response {
  account = access.account(who, member)
  _ = error.found(database.members().get(account.member_id))
  (span, now) = (reports.span_of(month), reports.now())
  database.read(request, state => {
    var sheet =
      csv.Writer.for_people(',', [:words, :words, :general, :general, :general, :general, :words])
    sheet.write_row(["meter", "label", "from", "to", "seconds", "status", "note", "amount"])
    for (id, meter) in account.meters(state) {
      for gap in gaps_in(state, id, meter, span, now).map(view) {
        (seconds, note) = ("{gap.seconds}", gap.settlement?.note else "")
        (from, to) = ("{gap.from}", "{gap.to}")
        amount = gap.settlement?.amount.text() else ""
        sheet.write_row([id, meter.label, from, to, seconds, gap.status.name, note, amount])
      }
    }

    sheets.download("gaps-{month}-{member}.csv", sheet)
  })
}

// Whether the meter's gap list for the span has a superseded settlement. This reads only the
// readings at the start of each settlement, however many the span has.
fn has_superseded(state: State, meter_id: Str, meter: Meter, span: Span) -> Bool {
  claim result == any gap: Gap {
    gap.reaches(span)
      and state.settlements.row((meter_id, gap.from, gap.to)) is not none
      and not is_stored_gap(state, meter_id, meter, gap)
  }

  settled = settled_gaps(state, meter_id, span)
  for done, gap in settled {
    invariant every i in 0..done { is_stored_gap(state, meter_id, meter, settled[i]) }

    if not history.has_gap(state, meter_id, meter, gap) { return true }
  }

  false
}

// `closed_months` have a superseded settlement, so what's left of its gap may need settling again.
data MeterGaps {
  meter: Text,
  member_id: Text,
  open: Int,
  superseded: Int,
  silent: Int,
  closed_months: List<YearMonth>,
}

data WorkList is Json { meters: List<MeterGaps>, next: Text? }

// Lists the meters that have something for staff to deal with.
fn list_meters_with_open_gaps(
  _: Staff<Text>,
  request: Request,
  month: YearMonth,
  paging: Paging,
) -> WorkList {
  (span, now) = (reports.span_of(month), reports.now())
  database.read(request, state => {
    closed = if state.follows_last_closed(month) { state.closings.all().keys() } else { [] }
    closed_spans = Map.of(closed, it => (it, reports.span_of(it)))
    page = state.meters.all().page(paging.cursor, paging.limit, (id, meter) => {
      gaps = gaps_in(state, id, meter, span, now)
      open = gaps.count(gap => gap.status is :open)
      superseded = gaps.count(gap => gap.status is :superseded)
      silent = gaps.count(gap => gap.status is :silent)
      closed_months = closed.filter(it => has_superseded(state, id, meter, closed_spans[it]))
      if open + superseded + silent == 0 and closed_months.is_empty() { return none }
      MeterGaps { meter: id, member_id: meter.member_id, open, superseded, silent, closed_months }
    })

    WorkList { meters: page.items, next: page.next }
  })
}

data NewSettlement is Json { from: Instant, to: Instant, note: Note, amount: AgreedAmount = 0 }

// The request names both ends, so it fails if the gap has changed since staff saw it.
fn settle(staff: Staff<Text>, request: Request, meter: Str, new: NewSettlement) -> Response {
  gap = Gap { from: new.from.moment().seconds(), to: new.to.moment().seconds() }
  database.write(request, staff, (state, tx) => {
    if not history.has_gap(state, meter, error.found(state.meters.get(meter)), gap) {
      fail error.conflict("the meter has no gap with those ends", code: "not_a_gap")
    }

    if state.settlements.has((meter, gap.from, gap.to)) {
      fail error.conflict("that gap has been settled", code: "already_settled")
    }

    settlement = Settlement { note: new.note, by: tx.user_id, at: tx.now, amount: new.amount }
    state.settlements.insert((meter, gap.from, gap.to), settlement)
    Created(view(Listed { gap, status: :settled, settlement })).respond()
  })
}

data GapEnds is Json { from: Instant, to: Instant }

fn withdraw(staff: Staff<Text>, request: Request, meter: Str, ends: GapEnds) -> Response {
  gap = Gap { from: ends.from.moment().seconds(), to: ends.to.moment().seconds() }
  database.write(request, staff, (state, _) => {
    if not state.settlements.has((meter, gap.from, gap.to)) { fail error.not_found() }
    state.settlements.remove((meter, gap.from, gap.to))
    http.empty(204)
  })
}
