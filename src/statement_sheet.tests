test "a row's cells are its columns, in the header's order" (row: Row) {
  var sheet = csv.Writer.for_programs(',')
  sheet.write_header<Row>()
  sheet.write_row(row.cells())
  expect csv.decode<Row>(sheet.take_text(), ',') == [row]
}
