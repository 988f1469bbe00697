import ./farm
import ./sketches { sketch }
import ./strokes

test "a point belongs to the cell that starts at it, and beyond the map is excluded" {
  field = sketch(["12#", "345"])
  expect field.cell_under(9999, 9999) == :crop(100)
  expect field.cell_under(10_000, 9999) == :crop(200)
  expect field.cell_under(9999, 10_000) == :crop(300)
  for (x, y) in [(20_000, 0), (-1, 0), (0, -1), (30_000, 0), (0, 20_000)] {
    expect field.cell_under(x, y) == :excluded
  }
}

test "the area and the product leave out excluded cells, but a rate of 0 is still crop" {
  field = sketch(["10#", "345"])
  expect field.crop_hectares() == 0.05
  expect field.painted_kilograms() == 13
  expect field.highest_rate() == 500
}

test "paint beyond the edge doesn't wrap round to the next row" {
  var field = sketch(["11", "11"])
  field.paint(Place { column: 2, row: 0 }, :excluded)
  expect field == sketch(["11", "11"])
}

test "a saved field with the wrong number of cells is refused" {
  saved = json.encode(sketch(["1#"]))
  expect json.try_decode<Field>(saved) == sketch(["1#"])
  expect json.try_decode<Field>(saved.replace(`"rows":1`, `"rows":2`)) is none
}

test "a field within a boundary has crop in just its whole cells" {
  polygons = [farm.sede(), farm.sede_with_hole(), farm.talhao(), farm.fundo()]
  expect polygons.map(it => farm.field_in(it).crop_hectares().to_fixed(2))
    == ["53.35", "51.91", "26.29", "237.16"]
}

test "Back to crop stops at the boundary and its hole" {
  var field = farm.field_in(farm.sede_with_hole())
  corner = Place { column: 0, row: 0 }
  field.paint_all(strokes.rectangle(field, corner, Place { column: 9, row: 55 }), :excluded)
  expect field.crop_hectares() == 46.41
  field.paint_all(
    strokes.rectangle(field, corner, Place { column: 97, row: 55 }),
    :back_to_crop(300),
  )
  expect field.crop_hectares() == 51.91 and field.painted_kilograms() == 8612
}

test "a boundary is saved with its field, which is refused if the two don't agree" {
  field = farm.field_in(farm.sede())
  saved = json.encode(field)
  expect json.try_decode<Field>(saved) == field
  for (part, edited) in [
    (`{"crop":150},"excluded"`, `{"crop":150},{"crop":150}`),
    (`"cell_meters":10`, `"cell_meters":11`),
    (`"columns":98,"rows":56`, `"columns":56,"rows":98`),
    ("-55.711000", "-55.711080"),
    ("-55.711000", "-55.611000"),
  ] {
    expect json.try_decode<Field>(saved.replace(part, edited)) is none
  }
}

test "a field that was saved before there were boundaries still opens, and is saved the same" {
  saved = `{"columns":2,"rows":1,"cell_meters":10,"cells":[{"crop":100},"excluded"]}`
  expect json.try_decode<Field>(saved) == sketch(["1#"]) and json.encode(sketch(["1#"])) == saved
}
