// A section has one rate for its whole width, so it aims at the mean of the paint under it.
import ./field { Field, Place }
import ./geometry { Footprint }
import ./metering { grams_per_kg }

// The columns or the rows at which a section's two ends are, with their fractions.
data Ends { left: F64, right: F64 }

// This is in g/ha, at the middle of the step. Each cell counts by how much of the section it has.
pub fn mean_dose(field: Field, footprint: Footprint) -> Int {
  (columns, rows) = ends_of(field, footprint)
  var total = 0.0, shares = 0.0
  for row in rows.first()..=rows.last() {
    (enters_row, leaves_row) = rows.part_in(row)
    for column in columns.first()..=columns.last() {
      // An open section may still touch the side or the corner of an excluded cell.
      rate = field.cell(Place { column, row }).rate() else continue
      (enters_column, leaves_column) = columns.part_in(column)
      share = max(min(leaves_row, leaves_column) - max(enters_row, enters_column), 0.0)
      total += share * F64(rate * grams_per_kg)
      shares += share
    }
  }

  (total / shares).round().to_int() else panic("an open section is over crop")
}

fn ends_of(field: Field, footprint: Footprint) -> (Ends, Ends) {
  (east, south) = (F64(footprint.heading.east), F64(footprint.heading.south))
  cell = F64(footprint.heading.length_squared() * field.cell_mm())
  along = F64(footprint.along.middle())
  (left, right) = (F64(footprint.across.low), F64(footprint.across.high + 1))
  (
    Ends {
      left: (along * east - left * south) / cell,
      right: (along * east - right * south) / cell,
    },
    Ends {
      left: (along * south + left * east) / cell,
      right: (along * south + right * east) / cell,
    },
  )
}

fn Ends.first(self) -> Int {
  min(@left, @right).floor().to_int() else panic("it's on the map")
}

fn Ends.last(self) -> Int {
  max(@left, @right).floor().to_int() else panic("it's on the map")
}

// Where the section enters and leaves one of its columns or rows, from 0 at its left to 1.
fn Ends.part_in(self, index: Int) -> (F64, F64) {
  if @left == @right { return (0.0, 1.0) }
  near = (F64(index) - @left) / (@right - @left)
  far = (F64(index + 1) - @left) / (@right - @left)
  (max(min(near, far), 0.0), min(max(near, far), 1.0))
}
