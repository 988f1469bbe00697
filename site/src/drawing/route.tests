import ../rules/field { Cell }
import ../rules/geometry { Bearing }
import ../rules/sketches { SmallCount, tiled }
import ../rules/spreader { Spreader }

fn to_mm(meters: F64) -> Int { (meters * 1000.0).round().to_int() else panic("it's finite") }

test "a refill point is never on excluded ground" (
  columns: SmallCount,
  rows: SmallCount,
  cells: List<Cell>,
  machine: Spreader,
  direction: Bearing,
) {
  driven = Run(tiled(columns, rows, cells), machine, direction)
  for pass in driven.passes {
    point = first_spread(driven, pass)
    expect driven.field.cell_under(to_mm(point.x), to_mm(point.y)) != :excluded
  }
}
