test "a new field is never larger than was asked for, and its product is to the nearest kilogram" {
  // That's 2,750 m² at 150 and at 152 kg/ha, which are 41.25 and 41.8 kg.
  field = Grid(54, 59).field_at(150)
  expect (field.width_meters(), field.height_meters()) == (50, 55)
  expect field.painted_kilograms() == 41 and Grid(54, 59).field_at(152).painted_kilograms() == 42
}

test "the grid's figures are those of the field that it makes" (width: Side, height: Side) {
  grid = Grid(width, height)
  made = grid.field_at(150)
  (wide, high) = (made.width_meters(), made.height_meters())
  expect (grid.width_meters(), grid.height_meters()) == (wide, high)
  expect grid.hectares() == made.crop_hectares()
  expect grid.hectares_left_out == F64(width * height - wide * high) / 10_000.0
}
