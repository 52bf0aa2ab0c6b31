// A member's monthly statement. It's worked out from the readings each time that it's asked for.
import csv
import error
import json { Json }
import time { YearMonth }
import server/http { MaybeStaff, Request, Response }
import server/sheets
import server/verbs { Verbs }
import ./access { Account }
import ./bill { Bill, Money }
import ./calendar { Price }
import ./history
import ./reports
import ./schedules { schedule_of, tariff_in }
import ./state { database, State }
import ./timeline { Timeline }
import ./units { Kwh, kwh }
import ./usage { Usage }

pub fn add_routes(edit router: http.Router<Text>) {
  router.with(reports.options, group => {
    group.read("GET /members/:member/statements/:month", show)
    group.read("GET /members/:member/statements/:month/csv", download)
  })
}

data StatementLine {
  window: Text,
  price_per_kwh: Price,
  milliwatt_seconds: Int,
  kwh: Kwh,
  amount: Money,
}

data Total { milliwatt_seconds: Int, kwh: Kwh, amount: Money }

// How many gaps a meter has in the month, and how much of the month they take up.
data Unbilled { meter: Text, label: Text, gaps: Int, seconds: Int }

data Statement is Json {
  member: Text,
  month: YearMonth,
  time_zone: Text,
  tariff: Text,
  lines: List<StatementLine>,
  total: Total,
  unbilled: List<Unbilled>,
}

fn show(who: MaybeStaff<Text>, request: Request, member: Str, month: YearMonth) -> Statement {
  account = access.account(who, member)
  name = error.found(database.members().get(account.member_id)).name
  database.read(request, state => statement(state, account, name, month))
}

fn download(who: MaybeStaff<Text>, request: Request, member: Str, month: YearMonth) -> Response {
  sheets.download("statement-{month}-{member}.csv", sheet_of(show(who, request, member, month)))
}

type RowKind = window | total | unbilled

// `name` is a window's name, or on an `unbilled` row, a meter's label.
data Row is csv.Csv {
  member: Text,
  month: YearMonth,
  tariff: Text,
  kind: RowKind,
  name: Text = "",
  price_per_kwh: Price? = none,
  milliwatt_seconds: Int? = none,
  kwh: Kwh? = none,
  amount: Money? = none,
  unbilled_seconds: Int? = none,
}

fn sheet_of(shown: Statement) -> csv.Writer {
  blank = Row { member: shown.member, month: shown.month, tariff: shown.tariff, kind: :total }
  var rows = shown.lines.map(line => Row {
    ..blank,
    kind: :window,
    name: line.window,
    price_per_kwh: line.price_per_kwh,
    milliwatt_seconds: line.milliwatt_seconds,
    kwh: line.kwh,
    amount: line.amount,
  })

  total = shown.total
  rows.push(Row {
    ..blank,
    milliwatt_seconds: total.milliwatt_seconds,
    kwh: total.kwh,
    amount: total.amount,
  })

  for meter in shown.unbilled {
    rows.push(Row { ..blank, kind: :unbilled, name: meter.label, unbilled_seconds: meter.seconds })
  }

  var sheet = csv.Writer.for_people(',', [:words, :general])
  sheet.write_header<Row>()
  for row in rows {
    sheet.write_record(row) catch _ { panic("every field fits in a cell") }
  }

  sheet
}

fn statement(state: State, account: Account, name: Str, month: YearMonth) -> Statement {
  claim if succeeds {
    result.total.amount == result.lines.sum(line => line.amount)
      and result.total.milliwatt_seconds == result.lines.sum(line => line.milliwatt_seconds)
  }

  (span, local_zone) = (reports.span_of(month), reports.local_zone())
  tariff = tariff_in(state, account.member_id, month)
  var usage = Usage(Timeline(schedule_of(state, tariff, month, local_zone), span))
  var unbilled = List<Unbilled>()
  for (id, meter) in account.meters(state) {
    series = history.series(state, id, meter, span)
    usage.add_meter(series)

    gaps = series.gaps()
    if not gaps.is_empty() {
      seconds = gaps.sum(gap => span.seconds_shared_with(gap.from, gap.to))
      unbilled.push(Unbilled { meter: id, label: meter.label, gaps: gaps.size, seconds })
    }
  }

  (lines, total) = lines_and_total(Bill(usage))
  time_zone = local_zone.name() else panic("tzdata names its zones")
  Statement { member: name, month, time_zone, tariff, lines, total, unbilled }
}

fn lines_and_total(bill: Bill) -> (List<StatementLine>, Total) {
  claim result.1.amount == result.0.sum(line => line.amount)
  claim result.1.milliwatt_seconds == result.0.sum(line => line.milliwatt_seconds)

  lines = bill.lines.map((rate, line) => StatementLine {
    window: rate.window,
    price_per_kwh: rate.price,
    milliwatt_seconds: line.energy,
    kwh: kwh(line.energy),
    amount: line.amount,
  })

  // The total's kWh is the sum of the rounded figures, so that this column adds up too.
  total_kwh = lines.sum(line => line.kwh)
  (lines, Total { milliwatt_seconds: bill.energy, kwh: total_kwh, amount: bill.amount })
}
