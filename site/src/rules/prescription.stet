// The painted map, as the spreader's controller takes it.
import ./field { Field, Place, Rate }
import ./globe { Frame }
import ./shapefile { Extent, Zone }
import ./zip

// Cells of one rate that are side by side in a row, from the column `west` up to just before
// `east`.
data Strip { row: Int, west: Int, east: Int, rate: Rate }

// This is none without a boundary, since nothing else says where the field is.
pub fn archive(field: Field) -> List<u8>? {
  frame = try field.boundary?.frame
  zones = strips(field).map(strip => Zone {
    extent: extent_of(field, frame, strip.west, strip.east, strip.row, strip.row + 1),
    rate: strip.rate,
  })

  // Some controllers cut long names short.
  zip.pack(
    shapefile.files("RATES", zones, extent_of(field, frame, 0, field.columns, 0, field.rows))
  )
}

spec fn Strip.covers(self, place: Place) -> Bool {
  place.row == @row and @west <= place.column < @east
}

fn strips(field: Field) -> List<Strip> {
  // Every cell of the map is in just one strip, and no strip goes beyond the map.
  claim every place: Place {
    result.count(strip => strip.covers(place)) == if field.has(place) { 1 } else { 0 }
  }

  // That gives crop exactly its painted rate, and excluded ground 0.
  claim every strip in result {
    every place: Place {
      if strip.covers(place) {
        field.cell(place) == :crop(strip.rate)
          or (field.cell(place) == :excluded and strip.rate == 0)
      }
    }
  }

  var found = List<Strip>()
  for row in 0..field.rows {
    invariant every place: Place {
      found.count(strip => strip.covers(place))
        == if field.has(place) and place.row < row { 1 } else { 0 }
    }

    var west = 0
    for column in 0..field.columns {
      invariant 0 <= west <= column and (column < field.columns or west == column)
      invariant every other in west..column {
        rate_at(field, other, row) == rate_at(field, column, row)
      }

      invariant every place: Place {
        spec is_done = place.row < row or (place.row == row and place.column < west)
        found.count(strip => strip.covers(place))
          == if field.has(place) and is_done { 1 } else { 0 }
      }

      (rate, east) = (rate_at(field, column, row), column + 1)
      if east < field.columns and rate_at(field, east, row) == rate { continue }
      found.push(Strip { row, west, east, rate })
      west = east
    }
  }

  found
}

// Excluded ground is given 0 and isn't left out, since a controller may have a default for gaps.
fn rate_at(field: Field, column: Int, row: Int) -> Rate {
  field.cell(Place { column, row }).rate() else 0
}

// The ground between four lines of the grid. A line always comes to the very same degrees, so
// neighbors have no gap or overlap.
fn extent_of(field: Field, frame: Frame, left: Int, right: Int, top: Int, bottom: Int) -> Extent {
  size = field.cell_meters
  (south, west) = frame.to_degrees(F64(left * size), F64((field.rows - bottom) * size))
  (north, east) = frame.to_degrees(F64(right * size), F64((field.rows - top) * size))
  Extent { west, south, east, north }
}
