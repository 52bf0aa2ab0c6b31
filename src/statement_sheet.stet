// Writes statements as CSV.
import csv
import time { YearMonth }
import ./bill { Money }
import ./calendar { Price }
import ./statement_data { Statement }
import ./units { Kwh }

type RowKind = window | total | unbilled | charge | due | unpriced

// `name` is a window's name, or on an `unbilled` or `charge` row, a meter's label.
data Row is csv.Csv {
  member: Text,
  month: YearMonth,
  tariff: Text,
  kind: RowKind,
  name: Text = "",
  price_per_kwh: Price? = none,
  milliwatt_seconds: Int? = none,
  kwh: Kwh? = none,
  amount: Money? = none,
  unbilled_seconds: Int? = none,
}

pub fn new() -> csv.Writer {
  var sheet = csv.Writer.for_people(',', [:words, :general, :words])
  sheet.write_header<Row>()
  sheet
}

pub fn add_rows(edit sheet: csv.Writer, shown: Statement) {
  blank = Row { member: shown.member, month: shown.month, tariff: shown.tariff, kind: :total }
  var rows = shown.lines.map(line => Row {
    ..blank,
    kind: :window,
    name: line.window,
    price_per_kwh: line.price_per_kwh,
    milliwatt_seconds: line.milliwatt_seconds,
    kwh: line.kwh,
    amount: line.amount,
  })

  total = shown.total
  rows.push(Row {
    ..blank,
    milliwatt_seconds: total.milliwatt_seconds,
    kwh: total.kwh,
    amount: total.amount,
  })

  for meter in shown.unbilled {
    rows.push(Row { ..blank, kind: :unbilled, name: meter.label, unbilled_seconds: meter.seconds })
  }

  for charge in shown.charges {
    rows.push(Row { ..blank, kind: :charge, name: charge.label, amount: charge.amount })
  }

  for row in rows { write(edit sheet, row) }

  // These have a Row's columns. Written as one, a month in `name` would get a ' in front of it.
  for correction in shown.corrections {
    heading: List<Text> = [
      shown.member,
      "{shown.month}",
      shown.tariff,
      "correction",
      "{correction.month}",
    ]
    sheet.write_row(heading + ["", "{correction.milliwatt_seconds}", "", "{correction.amount}", ""])
  }

  write(edit sheet, Row { ..blank, kind: :due, amount: shown.due })
}

// Adds the one row of a member who owes something for a month that can't be priced.
pub fn add_unpriced(edit sheet: csv.Writer, member: Str, month: YearMonth) {
  write(edit sheet, Row { member, month, tariff: "", kind: :unpriced })
}

fn write(edit sheet: csv.Writer, row: Row) {
  sheet.write_record(row) catch _ { panic("every field fits in a cell") }
}
