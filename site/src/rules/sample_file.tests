import ./farm

fn plot() -> Field { Field(10, 5, 10, :crop(0)) }

test "either kind of CSV is read, whatever order its columns are in" {
  text = each(
    "east,north,reading\n100,20.4,35.26\n",
    "\u{feff}Reading;Lab no;North;East\r\n35,26;A7;20,4;100\r\n;;;\r\n",
  )
  expect read(text, plot()) == [Sample { number: 1, east: 100, north: 20, reading: 35.3 }]
}

fn refusal(text: Str, field: Field = plot()) -> Text? {
  _ = read(text, field) catch problem { return problem.reason }
  none
}

test "a bad file is refused, with the reason" {
  for (rows, reason) in [
    ("", "The file has no samples in it."),
    ("1,2,3\n1,2,low", "Row 3 needs three numbers."),
    ("1,51,3", "Row 2 is off the map, which is 100 m east by 50 m north."),
    ("1,2,-3", "Row 2 has a reading that's out of range."),
    ("1,2,\"3", "Line 2 isn't valid CSV."),
    ("1,2,3,5", "Row 2 has more cells than the first row."),
  ] {
    expect refusal("east,north,reading\n{rows}") == reason
  }

  expect read(each("", "x,y,k\n1,2,3"), plot()) fails Unreadable { .. }
}

test "a sample at 1.200 m east isn't put at 1 m" {
  large = Field(100, 100, 50, :crop(0))
  expect read("east;north;reading\n1.200;2.500;35,5", large) fails Unreadable { .. }
}

test "three decimals are read when another number shows that they are decimals" {
  north = each("0.250", "0.1", "0.0625")
  expect read("east,north,reading\n12.625,{north},8", plot())
    == [Sample { number: 1, east: 13, north: 0, reading: 8 }]
}

test "however a spreadsheet writes its numbers, they're read as they were meant or not at all" (
  sample: Sample,
  is_brazilian: Bool,
  marks_thousands: Bool,
  has_semicolons: Bool,
) {
  (decimal_mark, other_mark) = if is_brazilian { (",", ".") } else { (".", ",") }
  cells = [sample.east * 10, sample.north * 10, sample.reading.units].map(tenths => {
    whole = (tenths / 10).with_commas().replace(",", if marks_thousands { other_mark } else { "" })
    if tenths % 10 == 0 { "\"{whole}\"" } else { "\"{whole}{decimal_mark}{tenths % 10}\"" }
  })

  separator = if has_semicolons { ";" } else { "," }
  text = "east{separator}north{separator}reading\n{cells.join(separator)}"
  samples = read(text, Field(100, 100, 50, :crop(0))) catch _ {
    expect marks_thousands
    return
  }

  expect samples == [Sample { ..sample, number: 1 }]
}

fn sede() -> Field { farm.field_in(farm.sede()) }

const in_degrees = "latitude;longitude;reading\n-12,547;-55,715;48\n-12,549;-55,719;61\n"

test "degrees are placed on a field with a boundary, and their mark is always a decimal one" {
  text =
    each(in_degrees, "Reading,Longitude,east,Latitude\n48,-55.715,1,-12.547\n61,-55.719,1,-12.549")
  expect read(text, sede()) == [
    Sample { number: 1, east: 543, north: 332, reading: 48 },
    Sample { number: 2, east: 109, north: 111, reading: 61 },
  ]
}

test "east and north count if a file has both pairs, with a boundary or without" {
  text = "latitude;longitude;east;north;reading\n-12,547;-55,715;10;20;48"
  expect read(text, each(sede(), plot()))
    == [Sample { number: 1, east: 10, north: 20, reading: 48 }]
}

test "a sample on any corner of the boundary is on the map" (whole_meters: u8) {
  polygon = farm.of_size(5.0 * F64(whole_meters % 40 + 1), 50.0)
  rows = polygon.outer.map(corner => "{corner.latitude},{corner.longitude},1")
  samples = read("latitude,longitude,reading\n{rows.join("\n")}", farm.field_in(polygon))
  expect samples.map(sample => sample.north) == [0, 0, 50, 50]
}

test "a bad file in degrees is refused, with the reason" {
  expect refusal("{in_degrees}-12,547;-55,7105;50", field: sede())
    == "Row 4 is off the map, which reaches from -12.55000, -55.72000 to -12.54494, -55.71098."
  for (text, reason) in [
    ("latitude;longitude;reading\n-12.54712;-55.71534;1.200", "1.200 could be read two ways"),
    (
      "latitude;longitude;reading\n-112,547;-55,715;1",
      "Row 2 has a latitude or a longitude that's out",
    ),
    ("latitude;longitude;reading\n12,547 S;-55,715;1", "Row 2 needs three numbers"),
    ("latitude,longitude,reading\n-12,547,-55,715,48", "Row 2 has more cells"),
    ("latitude;longitude\n-12,547;-55,715", "or latitude, longitude and reading"),
  ] {
    expect (refusal(text, field: sede()) else "").contains(reason)
  }

  expect (refusal(in_degrees) else "").contains("Import boundary")
}
