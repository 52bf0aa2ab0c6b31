// The routes that show a meter's gaps, and let staff settle them.
import error
import json { Json }
import time { Timestamp, YearMonth }
import server/http { Created, MaybeStaff, Reply, Request, Response, Staff }
import server/sheets
import server/verbs { Verbs }
import ./access
import ./bill { Money }
import ./gap_sheet
import ./gaps { Listed, Status, gaps_in, has_superseded }
import ./history
import ./paging { Paging }
import ./reports
import ./series { Gap }
import ./state { database, AgreedAmount, Note, Settlement }
import ./units { Instant, instant }

pub fn add_routes(edit router: http.Router<Text>) {
  router.write("POST /meters/:meter/settlements", settle)
  router.write("POST /meters/:meter/settlements/withdraw", withdraw)
  router.with(reports.options, group => {
    group.read("GET /meters/:meter/gaps/:month", list)
    group.read("GET /members/:member/gaps/:month/csv", download)
    group.read("GET /gaps/:month", list_for_staff)
  })
}

data SettlementView { note: Text, by: Text, at: Moment, amount: Money }

// A gap that crosses into another month is shown whole in both.
data GapView is Json {
  from: Timestamp,
  to: Timestamp,
  seconds: Int,
  status: Status,
  settlement: SettlementView?,
}

fn view(listed: Listed) -> GapView {
  Listed { gap, status, settlement } = listed
  GapView {
    from: instant(gap.from),
    to: instant(gap.to),
    seconds: gap.to - gap.from,
    status,
    settlement: settlement.map(it => SettlementView {
      note: it.note,
      by: it.by,
      at: it.at,
      amount: it.amount,
    }),
  }
}

data GapList is Json { gaps: List<GapView> }

fn list(who: MaybeStaff<Text>, request: Request, meter: Str, month: YearMonth) -> GapList {
  now = reports.now()
  database.read(request, state => {
    gaps = gaps_in(state, meter, access.meter(state, who, meter), reports.span_of(month), now)
    GapList { gaps: gaps.map(view) }
  })
}

fn download(who: MaybeStaff<Text>, request: Request, member: Str, month: YearMonth) -> Response {
  account = access.account(who, member)
  _ = error.found(database.members().get(account.member_id))
  (span, now) = (reports.span_of(month), reports.now())
  database.read(request, state => {
    var sheet = gap_sheet.new()
    for (id, meter) in account.meters(state) {
      gap_sheet.add_rows(edit sheet, id, meter.label, gaps_in(state, id, meter, span, now))
    }

    sheets.download("gaps-{month}-{member}.csv", sheet)
  })
}

// `closed_months` have a superseded settlement, so what's left of its gap may need settling again.
data MeterGaps {
  meter: Text,
  member_id: Text,
  open: Int,
  superseded: Int,
  silent: Int,
  closed_months: List<YearMonth>,
}

data StaffList is Json { meters: List<MeterGaps>, next: Text? }

// Lists the meters that are silent, or have an open gap or a superseded settlement. In the month
// after the last closed one, a superseded settlement in any closed month counts too.
fn list_for_staff(_: Staff<Text>, request: Request, month: YearMonth, paging: Paging) -> StaffList {
  (span, now) = (reports.span_of(month), reports.now())
  database.read(request, state => {
    closed = if state.follows_last_closed(month) { state.closings.all().keys() } else { [] }
    closed_spans = Map.of(closed, it => (it, reports.span_of(it)))
    page = state.meters.all().page(paging.cursor, paging.limit, (id, meter) => {
      gaps = gaps_in(state, id, meter, span, now)
      open = gaps.count(gap => gap.status is :open)
      superseded = gaps.count(gap => gap.status is :superseded)
      silent = gaps.count(gap => gap.status is :silent)
      closed_months = closed.filter(it => has_superseded(state, id, meter, closed_spans[it]))
      if open + superseded + silent == 0 and closed_months.is_empty() { return none }
      MeterGaps { meter: id, member_id: meter.member_id, open, superseded, silent, closed_months }
    })

    StaffList { meters: page.items, next: page.next }
  })
}

data NewSettlement is Json { from: Instant, to: Instant, note: Note, amount: AgreedAmount = 0 }

// The request names both ends, so it fails if the gap has changed since staff saw it.
fn settle(staff: Staff<Text>, request: Request, meter: Str, new: NewSettlement) -> Response {
  gap = Gap { from: new.from.moment().seconds(), to: new.to.moment().seconds() }
  database.write(request, staff, (state, tx) => {
    if not history.has_gap(state, meter, error.found(state.meters.get(meter)), gap) {
      fail error.conflict("the meter has no gap with those ends", code: "not_a_gap")
    }

    if state.settlements.has((meter, gap.from, gap.to)) {
      fail error.conflict("that gap has been settled", code: "already_settled")
    }

    settlement = Settlement { note: new.note, by: tx.user_id, at: tx.now, amount: new.amount }
    state.settlements.insert((meter, gap.from, gap.to), settlement)
    Created(view(Listed { gap, status: :settled, settlement })).respond()
  })
}

data GapEnds is Json { from: Instant, to: Instant }

fn withdraw(staff: Staff<Text>, request: Request, meter: Str, ends: GapEnds) -> Response {
  gap = Gap { from: ends.from.moment().seconds(), to: ends.to.moment().seconds() }
  database.write(request, staff, (state, _) => {
    if not state.settlements.has((meter, gap.from, gap.to)) { fail error.not_found() }
    state.settlements.remove((meter, gap.from, gap.to))
    http.empty(204)
  })
}
