// The cells that New field makes of two sides.
import ./field { CellCount, CellMeters, Field, Rate, max_cells_a_side }
import ./limits

pub type Side = Int where limits.field_side.least <= it <= limits.field_side.most

pub data Grid {
  columns: CellCount,
  rows: CellCount,
  cell_meters: CellMeters,
  hectares_left_out: F64,
}

// It has the finest cells that there's room for. What's left of a side after the last whole cell is
// dropped, so that the map is never larger than what was asked for.
pub fn Grid.new(width: Side, height: Side) -> Grid {
  size = [5, 10, 20, 25].first_where(it => max(width, height) / it <= max_cells_a_side) else 50
  (columns, rows) = (width / size, height / size)
  left_out = width * height - columns * rows * size * size
  Grid { columns, rows, cell_meters: size, hectares_left_out: F64(left_out) / 10_000.0 }
}

pub fn Grid.width_meters(self) -> Int { @columns * @cell_meters }

pub fn Grid.height_meters(self) -> Int { @rows * @cell_meters }

pub fn Grid.hectares(self) -> F64 { F64(@width_meters() * @height_meters()) / 10_000.0 }

// A field that's all crop.
pub fn Grid.field_at(self, rate: Rate) -> Field {
  Field(@columns, @rows, @cell_meters, :crop(rate))
}
