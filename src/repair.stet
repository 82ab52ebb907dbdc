// The log of repairs: which lengths were gouged out of which seams, and when.
import csv
import time
import ./burst { Burst }
import ./limits { SeamLimits }
import ./remnant
import ./span { Span }

// `low` to `high`, ends included, was removed from `pass` and every higher one. They're in tenths
// of a millimetre, and may be further along than any recording can reach.
pub data Repair { seam: u32, low: Int, high: Int, pass: PassNumber, time: Moment }
  where 0 <= low < high

// The root is pass 1.
pub type PassNumber = Int where it >= 1, "must be at least 1"

// Whether the repair removes the tenth of a millimetre that begins at `spot`.
pub spec fn Repair.covers(self, spot: Int) -> Bool { @low <= spot < @high }

pub spec fn Repair.includes(self, point: Int) -> Bool { @low <= point <= @high }

// Whether they share a point, even if it's only an end.
pub fn Repair.touches(self, span: Span) -> Bool { @low <= span.high and span.low <= @high }

// Whether they share some length.
pub fn Repair.overlaps(self, span: Span) -> Bool { max(@low, span.low) < min(@high, span.high) }

// Whether `burst` is an earlier one. It was struck before the repair's time, and if its torch came
// to any of the repair's length, it had first done so by then.
pub inline fn Repair.comes_after(self, burst: Burst) -> Bool {
  claim result == not remnant.is_later(burst, self)

  if @time <= burst.head.started { return false }
  if burst.ended() < @time or not @touches(burst.span) { return true }
  burst.time_at(Int(burst.head.from).clamp(@low, @high)) < @time
}

// Whether the repair takes whatever `burst` has within its length. The root is layer 0.
pub fn Repair.applies_to(self, burst: Burst, layer: Size) -> Bool {
  @pass <= layer + 1 and @comes_after(burst)
}

// Whether the repair applies to `first`, and `second` is a later burst.
pub fn Repair.comes_between(self, first: Burst, layer: Size, second: Burst) -> Bool {
  @applies_to(first, layer) and not @comes_after(second)
}

pub type InvalidLog { pub message: Text }

type Place = Decimal(1) where it >= 0, "can't be negative"

data Row { seam: u32, from_mm: Place, to_mm: Place, pass: PassNumber, time: Text }

Row is csv.Csv

fn invalid(line: Size, message: Str) -> InvalidLog {
  InvalidLog { message: "{message}, on line {line}" }
}

const example_time = "2027-01-08T14:00:00.000Z"

// RFC 3339 also allows offsets and finer fractions, which the log doesn't.
fn parse_time(text: Str) -> Moment? {
  if text.ends_with("Z") and text.size <= example_time.size { time.parse(text) } else { none }
}

fn from_row(row: Row, line: Size, allowed: Map<u32, SeamLimits>) -> Repair {
  if not allowed.has(row.seam) { fail invalid(line, "seam {row.seam} isn't in the limits") }
  if row.to_mm <= row.from_mm { fail invalid(line, "to_mm isn't above from_mm") }
  moment = parse_time(row.time) else fail invalid(line, "time: must be like {example_time}")
  Repair {
    seam: row.seam,
    low: row.from_mm.units,
    high: row.to_mm.units,
    pass: row.pass,
    time: moment,
  }
}

// Reads CSV with a row for each repair, and returns them in the order that they take effect.
pub fn parse(text: Str, allowed: Map<u32, SeamLimits>) -> List<Repair> {
  var repairs = List<Repair>()
  {
    var reader = csv.named_reader(text, ',')

    // Decoding only notices a missing column if there's a row.
    for column in csv.column_names<Row>() {
      if not reader.names.any(name => name.trim() == column) {
        fail invalid(reader.line, "column {column} is missing")
      }
    }

    while reader.next() {
      row = reader.decode<Row>(csv.RecordOptions { trim_cells: true })
      repairs.push(from_row(row, reader.line, allowed))
    }
  } catch e {
    fail match e {
      InvalidLog(problem) => problem
      csv.ParseError(problem) => InvalidLog { message: "{problem}" }
      csv.RecordError(problem) => InvalidLog { message: "{problem}" }
    }
  }

  repairs.sorted_by(repair => repair.time)
}
