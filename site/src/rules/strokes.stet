// The cells that a painting tool covers. The pointer may be beyond the map, but these never are.
import ./field { Field, Place }

pub fn rectangle(field: Field, corner: Place, opposite: Place, margin: Int = 0) -> List<Place> {
  west = max(min(corner.column, opposite.column) - margin, 0)
  east = min(max(corner.column, opposite.column) + margin, field.columns - 1)
  north = max(min(corner.row, opposite.row) - margin, 0)
  south = min(max(corner.row, opposite.row) + margin, field.rows - 1)
  var places = List<Place>()
  for row in north..=south {
    for column in west..=east { places.push(Place { column, row }) }
  }

  places
}

// A round brush that's drawn in a straight line. With a radius of 0, it's one cell wide.
pub fn brush(field: Field, from: Place, to: Place, radius: Int) -> List<Place> {
  nearby = rectangle(field, from, to, margin: radius)
  nearby.filter(place => distance_to_line(place, from, to) <= F64(radius) + 0.5)
}

fn distance_to_line(place: Place, from: Place, to: Place) -> F64 {
  (line_x, line_y) = (F64(to.column - from.column), F64(to.row - from.row))
  (x, y) = (F64(place.column - from.column), F64(place.row - from.row))
  length_squared = max(line_x * line_x + line_y * line_y, 1.0)
  nearest = ((x * line_x + y * line_y) / length_squared).clamp(0.0, 1.0)
  (x - nearest * line_x).hypot(y - nearest * line_y)
}
