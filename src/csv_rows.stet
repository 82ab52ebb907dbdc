// Reads the CSV files that people write: the limits and the log of repairs.
import csv

// The message is for the user.
pub type InvalidCsv { pub message: Text }

pub fn invalid(line: Size, message: Str) -> InvalidCsv {
  InvalidCsv { message: "{message}, on line {line}" }
}

// Gives `handle` each row and its line. Decoding only notices a missing column if there's a row, so
// a file that may have none should name its `required_columns`.
pub fn for_each_row<Row: csv.Csv + Owned>(
  text: Str,
  handle: fn(Row, Size) fails InvalidCsv,
  required_columns: [Text] = [],
) {
  {
    var reader = csv.named_reader(text, ',')
    for column in required_columns {
      if not reader.names.any(name => name.trim() == column) {
        fail invalid(reader.line, "column {column} is missing")
      }
    }

    while reader.next() {
      handle(reader.decode<Row>(csv.RecordOptions { trim_cells: true }), reader.line)
    }
  } catch e {
    fail match e {
      InvalidCsv(problem) => problem
      csv.ParseError(problem) => InvalidCsv { message: "{problem}" }
      csv.RecordError(problem) => InvalidCsv { message: "{problem}" }
    }
  }
}
