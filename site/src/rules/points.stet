// The map measures south from its north-west corner, and the user north from its south-west one.
// These turn one into the other, in meters.
import ./field { Field, Place }

// As the map has it, with x east and y south.
pub data Point { x: F64, y: F64 }

pub fn middle_of(field: Field, place: Place) -> Point {
  size = F64(field.cell_meters)
  Point { x: (F64(place.column) + 0.5) * size, y: (F64(place.row) + 0.5) * size }
}

pub fn to_east_north(field: Field, point: Point) -> (F64, F64) {
  (point.x, F64(field.height_meters()) - point.y)
}

pub fn from_east_north(field: Field, east: Int, north: Int) -> Point {
  Point { x: F64(east), y: F64(field.height_meters() - north) }
}
