// The department's limits: each seam's length, and the heat input allowed in each of its passes.
import csv
import ./csv_rows { InvalidCsv, invalid }
import ./span { Distance }

pub type Millimetres = Decimal(1) where 0 < it <= 429_496_729.4, "must be from 0.1 to 429496729.4"

// In kJ/mm.
pub type HeatInput = Decimal(3) where it >= 0, "can't be negative"

pub data Band { min: HeatInput, max: HeatInput } where min <= max

// `bands` has one for each pass, starting with the root.
pub data SeamLimits { length: Distance, bands: List<Band> }

type SeamNumber = u32 where it > 0, "must be at least 1"

data Row {
  seam: SeamNumber,
  length_mm: Millimetres,
  pass: Int,
  min_kj_mm: HeatInput,
  max_kj_mm: HeatInput,
}

Row is csv.Csv

fn add_row(edit seams: Map<u32, SeamLimits>, row: Row, line: Size) {
  length = row.length_mm.units
  edit seam = seams.get_or_insert(row.seam, SeamLimits { length, bands: [] })
  next_pass = seam.bands.size + 1
  if row.pass != next_pass {
    fail invalid(line, "expected pass {next_pass} of seam {row.seam}")
  }

  if length != seam.length {
    fail invalid(line, "seam {row.seam} has two different lengths")
  }

  if row.min_kj_mm > row.max_kj_mm { fail invalid(line, "min_kj_mm is above max_kj_mm") }
  seam.bands.push(Band { min: row.min_kj_mm, max: row.max_kj_mm })
}

// Reads CSV with a row for each pass, and returns the limits by seam number.
pub fn parse(text: Str) -> Map<u32, SeamLimits> {
  var seams = Map<u32, SeamLimits>()
  csv_rows.for_each_row<Row>(text, (row, line) => add_row(edit seams, row, line))
  if seams.is_empty() { fail InvalidCsv { message: "no seams are listed" } }
  seams
}
