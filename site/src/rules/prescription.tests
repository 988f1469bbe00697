import ./farm
import ./field { Cell }
import ./sketches { SmallCount }

pub fn read_back(zipped: [u8]) -> (List<Zone>, Extent) {
  entries = zip.unpack(zipped)
  expect entries.map(entry => entry.name) == ["RATES.shp", "RATES.shx", "RATES.dbf", "RATES.prj"]
  shapefile.read_back(entries)
}

// The rate of each polygon that has this point.
pub fn rates_at(zones: [Zone], latitude: F64, longitude: F64) -> List<Int> {
  zones
    .filter(
      it => it.extent.south <= latitude < it.extent.north
        and it.extent.west <= longitude < it.extent.east
    )
    .map(it => Int(it.rate))
}

test "a field without a boundary has no export" { expect archive(sketches.sketch(["12"])) is none }

test "every point of the map is in one polygon, which has its painted rate or else 0" (
  columns: SmallCount,
  rows: SmallCount,
  paints: List<sketches.Paint>,
) {
  // The last column and the first row are part cells.
  var field = farm.field_in(farm.of_size(F64(columns) * 5.0 + 1.0, F64(rows) * 5.0 + 1.0))
  pattern = sketches.mixed(columns, rows, paints, 5)
  for place in field.crop_places() {
    field.paint(place, pattern.cell(Place { ..place, row: place.row - 1 }))
  }

  (zones, extent) = read_back(archive(field) else panic("it has a boundary"))
  for index, cell in field.cells {
    Place { column, row } = field.place_of(index)
    for (across, up) in [(0.01, 0.01), (4.99, 0.01), (0.01, 4.99), (4.99, 4.99)] {
      latitude = -12.55 + (F64(rows - row) * 5.0 + up) / 110_626.7
      longitude = -55.72 + (F64(column) * 5.0 + across) / 108_677.0
      expect rates_at(zones, latitude, longitude)
        == [if cell is :crop(rate) { Int(rate) } else { 0 }]
    }
  }

  // There's not a hair between neighbors, or beyond the extent.
  for zone in zones {
    Extent { west, south, east, north } = zone.extent
    expect rates_at(zones, south, west).size == 1
    expect rates_at(zones, south, east).size == if east == extent.east { 0 } else { 1 }
    expect rates_at(zones, north, west).size == if north == extent.north { 0 } else { 1 }
  }
}

test "the largest field can be exported with a polygon for each cell" {
  set_time_limit(2m)
  var field = farm.field_in(farm.of_size(5000.0, 5000.0))
  for index in 0..10_000 {
    field.paint(field.place_of(index), :crop(6000 - index % 6001))
  }

  (zones, _) = read_back(archive(field) else panic("it has a boundary"))
  expect zones.map(zone => Cell.crop(zone.rate)) == field.cells
}
