import ../rules/field { Cell, CellMeters, Field }
import ../rules/geometry { Bearing }
import ../rules/sketches { SmallCount, tiled }
import ../rules/spreader { Spreader }

fn to_mm(meters: F64) -> Int { (meters * 1000.0).round().to_int() else panic("it's finite") }

test "a refill point is never on excluded ground" (
  columns: SmallCount,
  rows: SmallCount,
  cells: List<Cell>,
  machine: Spreader,
  direction: Bearing,
) {
  driven = Run(tiled(columns, rows, cells), machine, direction)
  for pass in driven.passes {
    point = first_spread(driven, pass)
    expect driven.field.cell_under(to_mm(point.x), to_mm(point.y)) != :excluded
  }
}

// A plain model of the ground under a section, which uses floats and none of the layout. It tries
// points on the sides of a rectangle, which are in meters to the right of `start` and ahead of it.
fn is_over_excluded(
  field: Field,
  start: Point,
  degrees: Int,
  right: (F64, F64),
  ahead: (F64, F64),
) -> Bool {
  angle = F64(degrees) * 3.14159265 / 180.0
  (sine, cosine) = (angle.sin(), angle.cos())
  parts = ((right.1 - right.0 + ahead.1 - ahead.0) * 4.0).ceil().to_int_clamped(1, 1000)
  for part in 0..=parts {
    share = F64(part) / F64(parts)
    (some_right, some_ahead) =
      (right.0 + share * (right.1 - right.0), ahead.0 + share * (ahead.1 - ahead.0))
    for (aside, onward) in [
      (some_right, ahead.0),
      (some_right, ahead.1),
      (right.0, some_ahead),
      (right.1, some_ahead),
    ] {
      (x, y) = (start.x + onward * sine + aside * cosine, start.y - onward * cosine + aside * sine)
      if field.cell_under(to_mm(x), to_mm(y)) == :excluded { return true }
    }
  }

  false
}

test "on the route that's drawn, the cab shows a section shut just when it's over excluded ground" (
  cells: List<Cell>,
  cell_meters: CellMeters,
  machine: Spreader,
  direction: Bearing,
) {
  field =
    tiled(5, 4, List.filled(7, Cell.crop(100)) + [Cell.excluded] + cells, cell_meters: cell_meters)
  driven = Run(field, machine, direction)
  (wide, long) =
    (F64(machine.width_meters.units) / 10.0 / F64(machine.sections), F64(cell_meters) / 4.0)
  for index, pass in driven.passes {
    for section, gates in progress.from_the_cab(driven, index) {
      left = (F64(section) - F64(machine.sections) / 2.0) * wide
      for done, gate in gates {
        // A position is rounded to 10 cm, and the model's points can be 25 cm apart.
        margin = if gate == :shut { 0.25 } else { -0.1 }
        right = (left - margin, left + wide + margin)
        ahead = (-margin, long + margin)
        start = position(driven, pass, done)
        expect is_over_excluded(field, start, bearing(driven, pass), right, ahead)
          == (gate == :shut)
      }
    }
  }
}
