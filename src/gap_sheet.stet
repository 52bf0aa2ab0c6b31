// Writes gap lists as CSV.
import csv
import ./gaps { Listed }
import ./units { instant }

pub fn new() -> csv.Writer {
  var sheet =
    csv.Writer.for_people(',', [:words, :words, :general, :general, :general, :general, :words])
  sheet.write_row(["meter", "label", "from", "to", "seconds", "status", "note", "amount"])
  sheet
}

pub fn add_rows(edit sheet: csv.Writer, meter_id: Str, label: Str, gaps: [Listed]) {
  for listed in gaps {
    Listed { gap, status, settlement } = listed
    (from, to, seconds) = ("{instant(gap.from)}", "{instant(gap.to)}", "{gap.to - gap.from}")
    (note, amount) = (settlement?.note else "", settlement?.amount.text() else "")
    sheet.write_row([meter_id, label, from, to, seconds, status.name, note, amount])
  }
}
