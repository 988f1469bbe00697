fn float_at(bytes: [u8], at: Int) -> F64 { F64.from_bits(bytes.load_le64(at)) }

fn big_at(bytes: [u8], at: Int) -> Int { bytes.be32(at) else panic("it's cut short") }

fn extent_at(bytes: [u8], at: Int) -> Extent {
  [west, south, east, north] =
    [0, 8, 16, 24].map(offset => float_at(bytes, at + offset)) else panic("there are four")
  Extent { west, south, east, north }
}

// Reads the files back by the offsets in ESRI's description, and checks that they agree.
pub fn read_back(entries: [Entry]) -> (List<Zone>, Extent) {
  [shp, shx, dbf, prj] = entries.map(entry => entry.bytes) else panic("there are four files")
  for file in [shp, shx] {
    expect big_at(file, 0) == 9994 and big_at(file, 24) * 2 == file.size
    expect file.le32(28) == 1000 and file.le32(32) == 5 and file[36..100] == shp[36..100]
  }

  count = (shx.size - 100) / 8
  (start, row_size) = (Int(dbf.le16(8) else 0), Int(dbf.le16(10) else 0))
  expect dbf[0] == 3 and Int(dbf.load_le32(4)) == count and dbf.size == start + count * row_size + 1
  expect dbf[32..44] == "RATE\0\0\0\0\0\0\0N".bytes and dbf[64] == 0x0d and start == 65
  expect Int(dbf[48]) == row_size - 1 and dbf[49] == 0 and prj.starts_with(`GEOGCS["GCS_WGS_1984"`)
  var zones = List<Zone>(), at = 100
  for number in 0..count {
    expect big_at(shx, 100 + 8 * number) * 2 == at and big_at(shx, 104 + 8 * number) == 64
    expect big_at(shp, at) == number + 1 and big_at(shp, at + 4) == 64
    expect [8, 44, 48, 52].map(offset => shp.load_le32(at + offset)) == [5, 1, 5, 0]
    extent = extent_at(shp, at + 12)
    Extent { west, south, east, north } = extent
    ring =
      List.filled_by(5, n => (float_at(shp, at + 56 + 16 * n), float_at(shp, at + 64 + 16 * n)))
    expect ring == [(west, south), (west, north), (east, north), (east, south), (west, south)]
    row = dbf[start + number * row_size..][..row_size].utf8_lossy()
    expect row.starts_with(" ") and not row.ends_with(" ")
    zones.push(Zone { extent, rate: row.trim().to_int() else panic("a rate is a whole number") })
    at += 136
  }

  expect at == shp.size
  (zones, extent_at(shp, 36))
}

test "a shapefile reads back as the zones that were written" (rates: List<Rate>) {
  zones = List.filled_by(rates.size, at => Zone {
    extent: Extent { west: F64(at) - 55.5, south: -12.5, east: F64(at) - 54.5, north: -12.25 },
    rate: rates[at],
  })

  extent = Extent { west: -55.5, south: -12.5, east: F64(rates.size) - 55.5, north: -12.25 }
  expect read_back(files("A", zones, extent)) == (zones, extent)
}
