// Reads the log of repairs.
import csv
import time
import ./csv_rows { invalid }
import ./limits { SeamLimits }
import ./repair { PassNumber, Repair }

type Place = Decimal(1) where it >= 0, "can't be negative"

data Row { seam: u32, from_mm: Place, to_mm: Place, pass: PassNumber, time: Text }

Row is csv.Csv

const example_time = "2027-01-08T14:00:00.000Z"

// RFC 3339 also allows offsets and finer fractions, which the log doesn't.
fn parse_time(text: Str) -> Moment? {
  if text.ends_with("Z") and text.size <= example_time.size { time.parse(text) } else { none }
}

fn from_row(row: Row, line: Size, allowed: Map<u32, SeamLimits>) -> Repair {
  if not allowed.has(row.seam) { fail invalid(line, "seam {row.seam} isn't in the limits") }
  if row.to_mm <= row.from_mm { fail invalid(line, "to_mm isn't above from_mm") }
  moment = parse_time(row.time) else fail invalid(line, "time: must be like {example_time}")
  Repair {
    seam: row.seam,
    low: row.from_mm.units,
    high: row.to_mm.units,
    pass: row.pass,
    time: moment,
  }
}

// Reads CSV with a row for each repair, and returns them in the order that they take effect.
pub fn parse(text: Str, allowed: Map<u32, SeamLimits>) -> List<Repair> {
  var repairs = List<Repair>()
  csv_rows.for_each_row<Row>(
    text,
    (row, line) => repairs.push(from_row(row, line, allowed)),
    required_columns: csv.column_names<Row>(),
  )

  repairs.sorted_by(repair => repair.time)
}
