// It's 75 m by 50 m.
fn plot() -> Field { Field(3, 2, 25, :excluded) }

test "the first row is the northern one" {
  middle = middle_of(plot(), Place { column: 2, row: 0 })
  expect middle == Point { x: 62.5, y: 12.5 } and to_east_north(plot(), middle) == (62.5, 37.5)
}

test "the user's positions start at the map's bottom left, and come back as they were" {
  expect from_east_north(plot(), 0, 0) == Point { x: 0.0, y: 50.0 }
  expect to_east_north(plot(), from_east_north(plot(), 70, 10)) == (70.0, 10.0)
}
