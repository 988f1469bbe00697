// Reads soil samples from a spreadsheet's CSV, with the columns east, north and reading. On a
// field with a boundary, latitude and longitude will do for east and north.
import csv
import ./field { Field }
import ./globe { Frame, Position }
import ./soil { Reading, Sample }
import ./spreader { Tenths }

pub data Unreadable { reason: Text }

pub fn read(text: Str, field: Field) -> List<Sample> fails Unreadable {
  // A Brazilian spreadsheet puts semicolons between cells, since the comma is its decimal mark.
  separator: csv.Separator = if text.cut('\n').0.has(';') { ';' } else { ',' }
  rows = csv.rows(text, separator) catch problem {
    fail Unreadable { reason: "Line {problem.line} isn't valid CSV." }
  }

  names = (rows.first() else []).map(name => Text(name.trim().lower_ascii()))
  frame = frame_for_degrees(names, field)
  pair = if frame is none { ["east", "north"] } else { ["latitude", "longitude"] }
  columns = (pair[..] + ["reading"]).filter_map(name => names.find(name))
  if columns.size < 3 {
    or_degrees = if field.boundary is none { "" } else { ", or latitude, longitude and reading" }
    fail Unreadable {
      reason: "The first row has to name the columns east, north and reading{or_degrees}.",
    }
  }

  // Degrees have no thousands, and may come from another program than the readings do.
  in_doubt = if frame is none { columns[..] } else { columns[2..] }
  cells = rows.flat_map(row => in_doubt.filter_map(column => Text((try row.get(column)).trim())))
  if doubtful_number(cells) is some(number) {
    fail Unreadable {
      reason: "{number} could be read two ways. Use no mark between thousands, and at most two decimals.",
    }
  }

  var samples = List<Sample>()
  for index, row in rows {
    if index == 0 or row.all(cell => cell.is_blank()) { continue }

    // A decimal comma between commas would otherwise shift the cells that follow it.
    if row.size > names.size {
      fail Unreadable { reason: "Row {index + 1} has more cells than the first row." }
    }

    numbers = columns.filter_map(column => number_in(try row.get(column)))
    sample = sample_from(numbers, samples.size + 1, field, frame) catch problem {
      fail Unreadable { reason: "Row {index + 1} {problem.reason}." }
    }

    samples.push(sample)
  }

  if samples.is_empty() { fail Unreadable { reason: "The file has no samples in it." } }
  samples
}

// What places a file's degrees on the map. It's none if the file isn't in degrees.
fn frame_for_degrees(names: [Text], field: Field) -> Frame? {
  if names.has("east") and names.has("north") { return none }
  if not (names.has("latitude") and names.has("longitude")) { return none }
  field.boundary?.frame else fail Unreadable {
    reason: "Latitude and longitude need a field with a boundary. Use Field → Import boundary first.",
  }
}

// 1.200 is over a thousand in Brazil, and 1,200 is elsewhere. So a mark is only taken for a decimal
// one if it can't be anything else in one of the file's numbers.
fn doubtful_number(cells: [Text]) -> Text? {
  for mark in [".", ","] {
    marked = cells.filter(cell => cell.contains(mark))
    if not marked.is_empty() and marked.all(cell => may_mark_thousands(mark, cell)) {
      return marked[0]
    }
  }

  none
}

fn may_mark_thousands(mark: Str, cell: Str) -> Bool {
  (before, after) = cell.cut_text(mark)
  1 <= before.size <= 3 and not before.starts_with("0") and (after else "").size == 3
}

fn number_in(cell: Str) -> F64? { cell.trim().replace(",", ".").to_float() }

fn sample_from(numbers: [F64], number: Int, field: Field, frame: Frame?) -> Sample {
  [first, second, result] = numbers else fail Unreadable { reason: "needs three numbers" }
  (east, north) = if frame is some(it) { in_meters(first, second, it) } else { (first, second) }
  (width, height) = (field.width_meters(), field.height_meters())
  if not (0.0 <= east <= F64(width) and 0.0 <= north <= F64(height)) {
    extent = match frame {
      some(it) => "reaches from {it.describe(0.0, 0.0)} to {it.describe(F64(width), F64(height))}"
      none => "is {width} m east by {height} m north"
    }

    fail Unreadable { reason: "is off the map, which {extent}" }
  }

  Sample {
    number,
    east: east.round().to_int_clamped(0, width),
    north: north.round().to_int_clamped(0, height),
    reading: to_reading(result)
      else fail Unreadable { reason: "has a reading that's out of range" },
  }
}

// It's to the millimeter, as the boundary is, so that a sample on that line is never off the map.
fn in_meters(latitude: F64, longitude: F64, frame: Frame) -> (F64, F64) {
  position = Position.of(latitude, longitude)
    else fail Unreadable { reason: "has a latitude or a longitude that's out of range" }
  (east, north) = frame.to_meters(position)
  (east.round_to(3), north.round_to(3))
}

fn to_reading(value: F64) -> Reading? { Reading.of(try Tenths.from_float(value, :half_up)) }
