// The polygons of a farm in Mato Grosso, for tests.
import ./boundary { Boundary }
import ./field { Field }
import ./globe { Line, Polygon, Position }

// Each point is a latitude and a longitude.
pub fn line(points: [(F64, F64)]) -> Line {
  points.map(point => Position.of(point.0, point.1) else panic("there's no such place"))
}

pub fn rectangle(south: F64, west: F64, north: F64, east: F64) -> Line {
  line([(south, west), (south, east), (north, east), (north, west), (south, west)])
}

// 978.10 by 553.13 m.
pub fn sede() -> Polygon {
  Polygon { outer: rectangle(-12.550, -55.720, -12.545, -55.711) }
}

pub fn sede_with_hole() -> Polygon {
  Polygon { ..sede(), holes: [rectangle(-12.548, -55.716, -12.547, -55.715)] }
}

// Sede's south-west half.
pub fn talhao() -> Polygon {
  Polygon { outer: line([(-12.550, -55.720), (-12.550, -55.711), (-12.545, -55.720)]) }
}

pub fn fundo() -> Polygon {
  Polygon { outer: rectangle(-12.550, -55.720, -12.540, -55.700) }
}

pub fn kml_of(placemarks: [Text]) -> Text {
  `<?xml version="1.0" encoding="UTF-8"?><kml xmlns="http://www.opengis.net/kml/2.2">`
    + "<Document><name>Fazenda.kml</name>{placemarks.join("\n")}</Document></kml>"
}

pub fn placemark(name: Str, polygon: Polygon) -> Text {
  "<Placemark><name>{name}</name>{polygon_tag(polygon)}</Placemark>"
}

pub fn polygon_tag(polygon: Polygon) -> Text {
  holes = polygon.holes.map(hole => "<innerBoundaryIs>{ring_tag(hole)}</innerBoundaryIs>")
  "<Polygon><outerBoundaryIs>{ring_tag(polygon.outer)}</outerBoundaryIs>{holes.join("")}</Polygon>"
}

pub fn ring_tag(positions: [Position]) -> Text {
  coordinates = positions.map(it => "{it.longitude},{it.latitude},0").join(" ")
  "<LinearRing><coordinates>\n\t{coordinates} \n</coordinates></LinearRing>"
}

pub const pin =
  "<Placemark><name>Gate</name><Point><coordinates>-55.7,-12.5,0</coordinates></Point></Placemark>"

// The points are meters east and north of Sede's corner, in a polygon that's this high.
pub fn in_meters(points: [(F64, F64)], height: F64) -> Line {
  frame = Polygon { outer: rectangle(-12.55, -55.72, -12.55 + height / 110_626.7, -55.71) }.frame()
  line(points.map(((east, north)) => frame.to_degrees(east, north)))
}

pub fn of_size(width: F64, height: F64) -> Polygon {
  Polygon { outer: in_meters([(0.0, 0.0), (width, 0.0), (width, height), (0.0, height)], height) }
}

pub fn field_in(polygon: Polygon) -> Field {
  Field.within(Boundary(polygon) catch _ { panic("the boundary is refused") }, 150)
}
