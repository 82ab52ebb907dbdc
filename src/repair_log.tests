const header = "seam,from_mm,to_mm,pass,time\n"
const two_pm = "2027-01-08T14:00:00Z"

fn parsed(text: Str) -> List<Repair> {
  parse(text, Map.of([u32(7), 8], seam => (seam, SeamLimits { length: 3000, bands: [] })))
}

fn refusal(text: Str) -> Text {
  _ = parsed(text) catch e { return e.message }
  "accepted"
}

test "a row gives a repair's seam, length, pass and time" {
  time = Moment.from_ms(1_799_416_800_250)
  expect parsed("{header}7, 105, 165.5, 2, 2027-01-08T14:00:00.250Z\n")
    == [Repair { seam: 7, low: 1050, high: 1655, pass: 2, time }]
  expect parsed(header).is_empty()
}

test "as in the limits, columns may be in any order, with spaces and others among them" {
  expect parsed("time, pass, note, seam, from_mm, to_mm\n{two_pm}, 2, pores, 7, 1, 2\n")
    == parsed("{header}7,1,2,2,{two_pm}\n")
}

test "repairs take effect in order of time, and ties in the file's order" {
  rows = "8,3,9,1,2027-01-08T14:00:00.001Z\n8,2,9,1,{two_pm}\n7,1,9,1,2027-01-08T14:00:00.000Z\n"
  expect parsed(header + rows).map(repair => repair.low) == [20, 10, 30]
}

test "a pass beyond the limits, or a length past the seam's end, is allowed" {
  expect parsed("{header}7,0,9999999999,9999999999,{two_pm}").map(row => (row.high, row.pass))
    == [(99_999_999_990, 9_999_999_999)]
}

test "a missing column is refused, even with no rows" {
  expect refusal("") == "column seam is missing, on line 1"
  expect refusal("seam,from_mm,to_mm,pass\n") == "column time is missing, on line 1"
}

test "a row that can't be used is refused, with its line" {
  (row, message) = each(
    ("9,105,165,1", "seam 9 isn't in the limits"),
    ("7,105,165,0", "pass: must be at least 1"),
    ("7,-0.1,165,1", "from_mm: can't be negative"),
    ("7,105,105,1", "to_mm isn't above from_mm"),
    ("7,165,105,1", "to_mm isn't above from_mm"),
    ("7,105,165.05,1", "to_mm: must be a number with at most 1 decimal places"),
  )

  expect refusal("{header}7,1,2,1,{two_pm}\n{row},{two_pm}\n") == "{message}, on line 3"
}

test "a time has to be a real one, in UTC, and no finer than a millisecond" {
  written = each(
    "2027-01-08",
    "2027-01-08T14:00:00",
    "2027-01-08T14:00:00+01:00",
    "2027-01-08T14:00:00.0001Z",
    "2027-02-29T14:00:00Z",
  )

  expect refusal("{header}7,105,165,1,{written}")
    == "time: must be like 2027-01-08T14:00:00.000Z, on line 2"
}
