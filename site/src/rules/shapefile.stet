// Writes rectangles with a rate each as an ESRI shapefile, which is four files of one name.
import ./field { Rate }
import ./zip { Entry }

// In WGS 84 degrees.
pub data Extent { west: F64, south: F64, east: F64, north: F64 }

pub data Zone { extent: Extent, rate: Rate }

const projection =
  `GEOGCS["GCS_WGS_1984",DATUM["D_WGS_1984",SPHEROID["WGS_1984",6378137.0,298.257223563]],`
    + `PRIMEM["Greenwich",0.0],UNIT["Degree",0.0174532925199433]]`

const polygon_type: u32 = 5

// The extent has to hold all the zones.
pub fn files(name: Str, zones: [Zone], extent: Extent) -> List<Entry> {
  var records = List<u8>(), index = List<u8>()
  for at, zone in zones {
    shape = polygon(zone.extent)
    index.put_be32(words_with_header(records))
    index.put_be32(u32(shape.size / 2))
    records.put_be32(u32(at + 1))
    records.put_be32(u32(shape.size / 2))
    records.extend(shape)
  }

  [
    Entry { name: "{name}.shp", bytes: with_header(records, extent) },
    Entry { name: "{name}.shx", bytes: with_header(index, extent) },
    Entry { name: "{name}.dbf", bytes: rate_table(zones) },
    Entry { name: "{name}.prj", bytes: projection.bytes },
  ]
}

// Sizes and offsets are in words of two bytes, and a header has 50.
fn words_with_header(body: [u8]) -> u32 { u32(50 + body.size / 2) }

fn with_header(body: [u8], extent: Extent) -> List<u8> {
  var out = List<u8>()
  out.put_be32(9994)  // The format's mark.
  out.grow_by(20, 0)
  out.put_be32(words_with_header(body))
  out.put_le32(1000)  // Its version.
  out.put_le32(polygon_type)
  put_floats(edit out, [extent.west, extent.south, extent.east, extent.north])
  out.grow_by(32, 0)  // There are no heights or measures.
  out + body
}

fn polygon(extent: Extent) -> List<u8> {
  Extent { west, south, east, north } = extent
  var out = List<u8>()
  out.put_le32(polygon_type)
  put_floats(edit out, [west, south, east, north])
  out.put_le32(1)  // It has one ring,
  out.put_le32(5)  // of five points,
  out.put_le32(0)  // which starts at the first.

  // The ring goes clockwise, since one that doesn't is a hole.
  put_floats(edit out, [west, south, west, north, east, north, east, south, west, south])
  out
}

fn put_floats(edit out: List<u8>, numbers: [F64]) {
  out.put_le64s(numbers, number => number.bits())
}

const rate_width = 6

// A dBASE III table, whose one column is a number with no decimals.
fn rate_table(zones: [Zone]) -> List<u8> {
  var out: List<u8> = [3, 80, 1, 1]  // Its version, and the same date as the ZIP has.
  out.put_le32(u32(zones.size))
  out.put_le16(65)  // The size of all that comes before the rows.
  out.put_le16(1 + rate_width)
  out.grow_by(20, 0)
  out.extend("RATE")
  out.grow_by(7, 0)
  out.extend(['N', 0, 0, 0, 0, rate_width])
  out.grow_by(15, 0)
  out.push(0x0d)

  // A space before a row says that it hasn't been deleted.
  for zone in zones { out.extend(" " + "{zone.rate}".pad_start(rate_width)) }
  out.push(0x1a)
  out
}
