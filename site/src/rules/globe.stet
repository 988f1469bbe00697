// Positions in WGS 84 degrees, and the flat meters that the map has in their place.
import json { Json }

// The last place is about a tenth of a millimeter.
pub type Degrees = Decimal(9)
pub type Latitude = Degrees where -90 <= it <= 90
pub type Longitude = Degrees where -180 <= it <= 180

pub data Position { latitude: Latitude, longitude: Longitude }
pub Position is Json

// This is none if there's no such place.
pub fn Position.of(latitude: F64, longitude: F64) -> Position? {
  Position {
    latitude: try Latitude.of(try Degrees.from_float(latitude, :half_up)),
    longitude: try Longitude.of(try Degrees.from_float(longitude, :half_up)),
  }
}

// A closed line, whose last position is joined to its first.
pub type Line = List<Position> where it.size > 0

pub data Polygon { outer: Line, holes: List<Line> = [] }
pub Polygon is Json

// The least rectangle of degrees that holds a polygon. Meters count from its south-west corner.
pub data Frame { south: Degrees, north: Degrees, west: Degrees, east: Degrees }

const equator_radius = 6_378_137.0
const flattening = 1.0 / 298.257_223_563

pub fn Polygon.frame(self) -> Frame {
  Position { latitude, longitude } = @outer[0]
  var frame = Frame { south: latitude, north: latitude, west: longitude, east: longitude }
  for position in @outer + @holes.flat_map(hole => hole) {
    frame.south = min(frame.south, position.latitude)
    frame.north = max(frame.north, position.latitude)
    frame.west = min(frame.west, position.longitude)
    frame.east = max(frame.east, position.longitude)
  }

  frame
}

// The area that's inside the outer line, less the holes.
pub fn Polygon.hectares(self) -> F64 {
  frame = @frame()
  var area = frame.square_meters(@outer)
  for hole in @holes { area -= frame.square_meters(hole) }
  area / 10_000.0
}

fn Frame.square_meters(self, line: [Position]) -> F64 {
  points = line.map(position => @to_meters(position))
  var twice = 0.0
  for index, point in points {
    next = points[(index + 1) % points.size]
    twice += point.0 * next.1 - next.0 * point.1
  }

  twice.abs() / 2.0
}

// The meters in a degree of longitude and in one of latitude, halfway up.
fn Frame.degree_lengths(self) -> (F64, F64) {
  middle = (to_float(@south + @north) / 2.0).to_radians()
  eccentricity_squared = flattening * (2.0 - flattening)
  bulge = 1.0 - eccentricity_squared * middle.sin().powi(2)
  radius = equator_radius / bulge.sqrt()
  (
    (radius * middle.cos()).to_radians(),
    (radius * (1.0 - eccentricity_squared) / bulge).to_radians(),
  )
}

// Its width and its height, in meters.
pub fn Frame.size(self) -> (F64, F64) {
  (across, up) = @degree_lengths()
  (to_float(@east - @west) * across, to_float(@north - @south) * up)
}

// How far east and north a position is.
pub fn Frame.to_meters(self, position: Position) -> (F64, F64) {
  (across, up) = @degree_lengths()
  (to_float(position.longitude - @west) * across, to_float(position.latitude - @south) * up)
}

// The latitude and the longitude of the point that's this far east and north.
pub fn Frame.to_degrees(self, east: F64, north: F64) -> (F64, F64) {
  (across, up) = @degree_lengths()
  (to_float(@south) + north / up, to_float(@west) + east / across)
}

// The same, as the page writes it. Five decimals are about a meter.
pub fn Frame.coordinates(self, east: F64, north: F64) -> (Text, Text) {
  (latitude, longitude) = @to_degrees(east, north)
  (five_decimals(latitude), five_decimals(longitude))
}

pub fn Frame.describe(self, east: F64, north: F64) -> Text {
  (latitude, longitude) = @coordinates(east, north)
  "{latitude}, {longitude}"
}

fn five_decimals(degrees: F64) -> Text { degrees.to_fixed(5).replace("-0.00000", "0.00000") }

fn to_float(degrees: Degrees) -> F64 { F64(degrees.units) / 1e9 }
