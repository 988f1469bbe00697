// Shapes for the SVG that lies over a map. Its unit is the meter, from the north-west corner.
import ../rules/field { Field, Place }
import ../rules/rings { Region }

// A path along every side that one of these cells doesn't share with another.
pub fn outline(field: Field, places: [Place]) -> Text {
  (inside, size) = (Set.of(places), field.cell_meters)
  var path = ""
  for place in places {
    (x, y) = (place.column * size, place.row * size)
    [west, east, north, south] = place.neighbors()
    if not inside.has(west) { path.add("M{x} {y}v{size}") }
    if not inside.has(east) { path.add("M{x + size} {y}v{size}") }
    if not inside.has(north) { path.add("M{x} {y}h{size}") }
    if not inside.has(south) { path.add("M{x} {y + size}h{size}") }
  }

  path
}

// A path along a boundary's own line, and round its holes.
pub fn true_line(region: Region) -> Text {
  var path = ""
  for ring in region.rings() {
    corners = ring.edges.map(edge => "{F64(edge.from.x) / 1000.0} {F64(edge.from.y) / 1000.0}")
    path.add("M{corners.join("L")}z")
  }

  path
}

// A path that fills every cell of crop.
pub fn crop_area(field: Field) -> Text {
  size = field.cell_meters
  var path = ""
  for place in field.crop_places() {
    // Cells that are side by side share one rectangle.
    [west, east, _, _] = place.neighbors()
    (x, y) = (place.column * size, place.row * size)
    if field.cell(west) == :excluded { path.add("M{x} {y}v{size}") }
    if field.cell(east) == :excluded { path.add("H{x + size}V{y}z") }
  }

  path
}

// A round length for a scale bar, at most a fifth as wide as the map.
pub fn scale_bar_meters(field: Field) -> Int {
  [1000, 500, 200, 100, 50, 20, 10, 5, 2].first_where(meters => meters * 5 <= field.width_meters())
    else 1
}

// The meters that about one pixel covers, for markers that keep their size on any field.
pub fn marker_scale(field: Field) -> F64 {
  max(F64(field.width_meters()) / 520.0, F64(field.height_meters()) / 420.0)
}
