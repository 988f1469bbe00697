fn plot() -> Field { Field(10, 5, 10, :crop(0)) }

test "either kind of CSV is read, whatever order its columns are in" {
  text = each(
    "east,north,reading\n100,20.4,35.26\n",
    "\u{feff}Reading;Lab no;North;East\r\n35,26;A7;20,4;100\r\n;;;\r\n",
  )
  expect read(text, plot()) == [Sample { number: 1, east: 100, north: 20, reading: 35.3 }]
}

fn refusal(text: Str) -> Text? {
  _ = read(text, plot()) catch problem { return problem.reason }
  none
}

test "a bad file is refused, with the reason" {
  for (rows, reason) in [
    ("", "The file has no samples in it."),
    ("1,2,3\n1,2,low", "Row 3 needs three numbers."),
    ("1,51,3", "Row 2 is off the map, which is 100 m east by 50 m north."),
    ("1,2,-3", "Row 2 has a reading that's out of range."),
    ("1,2,\"3", "Line 2 isn't valid CSV."),
    ("1,2,3,5", "Row 2 has more cells than the first row."),
  ] {
    expect refusal("east,north,reading\n{rows}") == reason
  }

  expect read(each("", "x,y,k\n1,2,3"), plot()) fails Unreadable { .. }
}

test "a sample at 1.200 m east isn't put at 1 m" {
  large = Field(100, 100, 50, :crop(0))
  expect read("east;north;reading\n1.200;2.500;35,5", large) fails Unreadable { .. }
}

test "three decimals are read when another number shows that they are decimals" {
  north = each("0.250", "0.1", "0.0625")
  expect read("east,north,reading\n12.625,{north},8", plot())
    == [Sample { number: 1, east: 13, north: 0, reading: 8 }]
}

test "however a spreadsheet writes its numbers, they're read as they were meant or not at all" (
  sample: Sample,
  is_brazilian: Bool,
  marks_thousands: Bool,
  has_semicolons: Bool,
) {
  (decimal_mark, other_mark) = if is_brazilian { (",", ".") } else { (".", ",") }
  cells = [sample.east * 10, sample.north * 10, sample.reading.units].map(tenths => {
    whole = (tenths / 10).with_commas().replace(",", if marks_thousands { other_mark } else { "" })
    if tenths % 10 == 0 { "\"{whole}\"" } else { "\"{whole}{decimal_mark}{tenths % 10}\"" }
  })

  separator = if has_semicolons { ";" } else { "," }
  text = "east{separator}north{separator}reading\n{cells.join(separator)}"
  samples = read(text, Field(100, 100, 50, :crop(0))) catch _ {
    expect marks_thousands
    return
  }

  expect samples == [Sample { ..sample, number: 1 }]
}
