import ./sketches { sketch }

const two_ends: List<Sample> = [
  Sample { number: 1, east: 5, north: 45, reading: 10 },
  Sample { number: 2, east: 5, north: 5, reading: 150 },
]

test "a reading on a band's limit is in that band, whatever order the bands are in" {
  guide = each(Guide {}, Guide { bands: Guide {}.bands.reversed() })
  expect guide.rate_for(25) == 250 and guide.rate_for(25.1) == 200
  expect guide.rate_for(120) == 100 and guide.rate_for(120.1) == 50
}

test "an estimate matches a sample where it was taken, and leans to the nearer one elsewhere" {
  field = sketch(["0", "0", "0", "0", "0"])
  expect estimate(field, two_ends, Place { column: 0, row: 0 }) == 10
  expect estimate(field, two_ends, Place { column: 0, row: 1 }) == 15
  expect estimate(field, two_ends, Place { column: 0, row: 2 }) == 80
}

test "samples are placed in meters from the south-west corner, whatever the size of the cells" {
  field = sketch(["000", "000"], cell_meters: 50)
  samples = [
    Sample { number: 1, east: 125, north: 75, reading: 10 },
    Sample { number: 2, east: 25, north: 25, reading: 150 },
  ]

  expect estimate(field, samples, Place { column: 2, row: 0 }) == 10
  expect estimate(field, samples, Place { column: 0, row: 1 }) == 150
}

test "painting from samples leaves excluded cells alone, and does nothing with no samples" {
  var field = sketch(["0", "#", "0", "0", "0"])
  paint_from(edit field, [], Guide {})
  expect field == sketch(["0", "#", "0", "0", "0"])
  paint_from(edit field, two_ends, Guide {})
  expect field.cells == [:crop(250), :excluded, :crop(150), :crop(50), :crop(50)]
}

test "a sample can be added after one with the largest number that a file can give" {
  expect next_number([Sample { ..two_ends[0], number: Int.max_value() }]) == 1
  expect next_number(two_ends) == 3 and next_number(two_ends[1..]) == 3
}

test "there's always a number for a new sample that no other has" (samples: List<Sample>) {
  number = next_number(samples)
  expect samples.all(sample => sample.number != number)
}
