import ./sketches { sketch }

test "a brush is round, and is cut off at the edge of the map" {
  var field = Field(5, 4, 10, :crop(0))
  middle = Place { column: 2, row: 1 }
  field.paint_all(brush(field, middle, middle, 2), :crop(100))
  expect field == sketch(["11111", "11111", "11111", "01110"])
}

type Along = Int where 0 <= it < 30

test "a quick stroke leaves no gaps" (column: Along, row: Along) {
  places = brush(Field(30, 30, 10, :crop(0)), Place { column: 0, row: 0 }, Place { column, row }, 0)
  for passed in 0..=column { expect places.any(place => place.column == passed) }
  for passed in 0..=row { expect places.any(place => place.row == passed) }
}
