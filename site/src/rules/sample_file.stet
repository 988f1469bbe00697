// Reads soil samples from a spreadsheet's CSV, with the columns east, north and reading.
import csv
import ./field { Field }
import ./soil { Reading, Sample }
import ./spreader { Tenths }

pub data Unreadable { reason: Text }

pub fn read(text: Str, field: Field) -> List<Sample> fails Unreadable {
  // A Brazilian spreadsheet puts semicolons between cells, since the comma is its decimal mark.
  separator: csv.Separator = if text.cut('\n').0.has(';') { ';' } else { ',' }
  rows = csv.rows(text, separator) catch problem {
    fail Unreadable { reason: "Line {problem.line} isn't valid CSV." }
  }

  names = (rows.first() else []).map(name => Text(name.trim().lower_ascii()))
  columns = ["east", "north", "reading"].filter_map(name => names.find(name))
  if columns.size < 3 {
    fail Unreadable { reason: "The first row has to name the columns east, north and reading." }
  }

  cells = rows.flat_map(row => columns.filter_map(column => Text((try row.get(column)).trim())))
  if doubtful_number(cells) is some(number) {
    fail Unreadable {
      reason: "{number} could be read two ways. Use no mark between thousands, and at most two decimals.",
    }
  }

  var samples = List<Sample>()
  for index, row in rows {
    if index == 0 or row.all(cell => cell.is_blank()) { continue }

    // A decimal comma between commas would otherwise shift the cells that follow it.
    if row.size > names.size {
      fail Unreadable { reason: "Row {index + 1} has more cells than the first row." }
    }

    numbers = columns.filter_map(column => number_in(try row.get(column)))
    sample = sample_from(numbers, samples.size + 1, field) catch problem {
      fail Unreadable { reason: "Row {index + 1} {problem.reason}." }
    }

    samples.push(sample)
  }

  if samples.is_empty() { fail Unreadable { reason: "The file has no samples in it." } }
  samples
}

// 1.200 is over a thousand in Brazil, and 1,200 is elsewhere. So a mark is only taken for a decimal
// one if it can't be anything else in one of the file's numbers.
fn doubtful_number(cells: [Text]) -> Text? {
  for mark in [".", ","] {
    marked = cells.filter(cell => cell.contains(mark))
    if not marked.is_empty() and marked.all(cell => may_mark_thousands(mark, cell)) {
      return marked[0]
    }
  }

  none
}

fn may_mark_thousands(mark: Str, cell: Str) -> Bool {
  (before, after) = cell.cut_text(mark)
  1 <= before.size <= 3 and not before.starts_with("0") and (after else "").size == 3
}

fn number_in(cell: Str) -> F64? { cell.trim().replace(",", ".").to_float() }

fn sample_from(numbers: [F64], number: Int, field: Field) -> Sample {
  [east, north, result] = numbers else fail Unreadable { reason: "needs three numbers" }
  (width, height) = (field.width_meters(), field.height_meters())
  if not (0.0 <= east <= F64(width) and 0.0 <= north <= F64(height)) {
    fail Unreadable { reason: "is off the map, which is {width} m east by {height} m north" }
  }

  Sample {
    number,
    east: east.round().to_int_clamped(0, width),
    north: north.round().to_int_clamped(0, height),
    reading: to_reading(result)
      else fail Unreadable { reason: "has a reading that's out of range" },
  }
}

fn to_reading(value: F64) -> Reading? { Reading.of(try Tenths.from_float(value, :half_up)) }
