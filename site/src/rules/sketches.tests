import ./field { Cell, CellCount, CellMeters, Field, Place, Rate }
import ./spreader { Spreader }

// Two sections of 10 m, whose rate changes by 10 kg/ha for each meter.
pub const small = Spreader { width_meters: 20, sections: 2, rate_change: 50, speed_kmh: 18 }

// A field that's drawn a row at a time. A digit is hundreds of kg/ha, and # is excluded.
pub fn sketch(rows: [Str], cell_meters: CellMeters = 10) -> Field {
  var drawn = Field(rows[0].size, rows.size, cell_meters, :excluded)
  for row, line in rows {
    for column, letter in line.bytes {
      if letter.to_digit(10) is some(digit) {
        drawn.paint(Place { column, row }, :crop(Int(digit) * 100))
      }
    }
  }

  drawn
}

pub type SmallCount = Int where 1 <= it <= 7

// Makes a field out of generated values, by repeating the cells as often as it takes.
pub fn tiled(
  columns: SmallCount,
  rows: SmallCount,
  cells: [Cell],
  cell_meters: CellMeters = 10,
) -> Field {
  var drawn = Field(columns, rows, cell_meters, :crop(100))
  if cells.is_empty() { return drawn }
  for index in 0..drawn.cells.size {
    drawn.paint(drawn.place_of(index), cells[index % cells.size])
  }

  drawn
}

// Few rates, which are near enough for the meter to catch up, so that every verdict comes up.
pub type Paint = Int where 0 <= it <= 4

pub fn mixed(columns: SmallCount, rows: SmallCount, paints: [Paint], meters: CellMeters) -> Field {
  inks: [Cell] = [:crop(100), :crop(115), :crop(160), :crop(0), :excluded]
  tiled(columns, rows, paints.map(paint => inks[paint]), cell_meters: meters)
}
