import ./geometry { Bearing, Heading, units_per_mm }
import ./sketches { sketch }

// A square footprint that reaches `reach` mm each way from a point.
fn square(bearing: Bearing, x: Int, y: Int, reach: Int) -> Footprint {
  heading = Heading(bearing)
  (along, across, units) = (heading.along(x, y), heading.across(x, y), reach * units_per_mm)
  Footprint {
    heading,
    along: Span { low: along - units, high: along + units },
    across: Span { low: across - units, high: across + units },
  }
}

fn field_with_pond() -> Field { sketch(["11111", "11111", "11#11", "11111", "11111"]) }

test "one millimeter over an excluded cell is enough" {
  bearing = each(0, 90)
  expect is_clear(field_with_pond(), square(bearing, 17_999, 25_000, 2000))
  expect not is_clear(field_with_pond(), square(bearing, 18_000, 25_000, 2000))
  expect not is_clear(field_with_pond(), square(bearing, 25_000, 31_999, 2000))
  expect is_clear(field_with_pond(), square(bearing, 25_000, 32_000, 2000))
}

test "the edge of the map shuts a section off too" {
  expect is_clear(field_with_pond(), square(0, 2000, 2000, 2000))
  expect not is_clear(field_with_pond(), square(0, 1999, 2000, 2000))
}

test "a slanted section can pass close by a corner" {
  // The corner is 2,121 mm from the first point, and 1,980 mm from the second.
  expect is_clear(field_with_pond(), square(45, 18_500, 18_500, 2000))
  expect not is_clear(field_with_pond(), square(45, 18_600, 18_600, 2000))
}

// A plain model, which turns a square with floats and tries a point every 5 cm.
fn touches_pond(bearing: Bearing, x: Int, y: Int, reach: Int) -> Bool {
  angle = F64(bearing) * 3.14159265 / 180.0
  (sine, cosine) = (angle.sin(), angle.cos())
  for ahead in -reach..=reach by 50 {
    for right in -reach..=reach by 50 {
      east = F64(x) + F64(ahead) * sine + F64(right) * cosine
      south = F64(y) - F64(ahead) * cosine + F64(right) * sine
      if 20_000.0 <= east < 30_000.0 and 20_000.0 <= south < 30_000.0 { return true }
    }
  }

  false
}

type NearPond = Int where 17_000 <= it <= 33_000

test "a section is shut off just when it's over the pond" (
  bearing: Bearing,
  x: NearPond,
  y: NearPond,
) {
  if is_clear(field_with_pond(), square(bearing, x, y, 1500)) {
    expect not touches_pond(bearing, x, y, 1475)
  } else {
    expect touches_pond(bearing, x, y, 1550)
  }
}
