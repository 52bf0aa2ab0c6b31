// Writes statements as CSV.
import csv
import time { YearMonth }
import ./bill { Money }
import ./calendar { Price }
import ./statement_data { Statement }
import ./units { Kwh }

type RowKind = window | total | unbilled | charge | correction | due | unpriced

// `name` is a window's name. On an `unbilled` or `charge` row it's a meter's label, and on a
// `correction` row it's the month that's corrected.
data Row is csv.Csv {
  member: Text,
  month: YearMonth,
  tariff: Text,
  kind: RowKind,
  name: Text = "",
  price_per_kwh: Price? = none,
  milliwatt_seconds: Int? = none,
  kwh: Kwh? = none,
  amount: Money? = none,
  unbilled_seconds: Int? = none,
}

pub fn new() -> csv.Writer {
  var sheet = csv.Writer.for_people(',', [:words, :general, :words])
  sheet.write_header<Row>()
  sheet
}

pub fn add_rows(edit sheet: csv.Writer, shown: Statement) {
  blank = Row { member: shown.member, month: shown.month, tariff: shown.tariff, kind: :total }
  var rows = shown.lines.map(line => Row {
    ..blank,
    kind: :window,
    name: line.window,
    price_per_kwh: line.price_per_kwh,
    milliwatt_seconds: line.milliwatt_seconds,
    kwh: line.kwh,
    amount: line.amount,
  })

  total = shown.total
  rows.push(Row {
    ..blank,
    milliwatt_seconds: total.milliwatt_seconds,
    kwh: total.kwh,
    amount: total.amount,
  })

  for meter in shown.unbilled {
    rows.push(Row { ..blank, kind: :unbilled, name: meter.label, unbilled_seconds: meter.seconds })
  }

  for charge in shown.charges {
    rows.push(Row { ..blank, kind: :charge, name: charge.label, amount: charge.amount })
  }

  for correction in shown.corrections {
    rows.push(Row {
      ..blank,
      kind: :correction,
      name: "{correction.month}",
      milliwatt_seconds: correction.milliwatt_seconds,
      amount: correction.amount,
    })
  }

  rows.push(Row { ..blank, kind: :due, amount: shown.due })
  for row in rows { write(edit sheet, row) }
}

// Adds the one row of a member who owes something for a month that can't be priced.
pub fn add_unpriced(edit sheet: csv.Writer, member: Str, month: YearMonth) {
  write(edit sheet, Row { member, month, tariff: "", kind: :unpriced })
}

// Writing a record puts a ' before what a spreadsheet would change, such as a label "2026-01" or a
// figure of over 15 digits. A correction's month and figures have no such mark, so it's written as
// plain cells.
fn write(edit sheet: csv.Writer, row: Row) {
  if row.kind is :correction { return sheet.write_row(row.cells()) }
  sheet.write_record(row) catch _ { panic("every field fits in a cell") }
}

fn Row.cells(self) -> List<Text> {
  // A new column won't compile until it's listed here.
  Row {
    member,
    month,
    tariff,
    kind,
    name,
    price_per_kwh,
    milliwatt_seconds,
    kwh,
    amount,
    unbilled_seconds,
  } = self

  [
    member,
    "{month}",
    tariff,
    kind.name,
    name,
    cell(price_per_kwh),
    cell(milliwatt_seconds),
    cell(kwh),
    cell(amount),
    cell(unbilled_seconds),
  ]
}

fn cell<T: Shown>(figure: T?) -> Text {
  if figure is some(value) { "{value}" } else { "" }
}
