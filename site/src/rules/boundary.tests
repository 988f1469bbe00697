import ./farm { of_size, rectangle, sede }

fn grid(boundary: Boundary) -> (Int, Int, Int) {
  (boundary.columns, boundary.rows, boundary.cell_meters)
}

// The cells that aren't wholly inside. Columns and rows count from 1.
fn left_out(boundary: Boundary) -> List<(Int, Int)> {
  var found = List<(Int, Int)>()
  for row in 0..boundary.rows {
    for column in 0..boundary.columns {
      if not boundary.holds(Place { column, row }) { found.push((column + 1, row + 1)) }
    }
  }

  found
}

fn refusal(polygon: Polygon) -> Text? {
  _ = Boundary(polygon) catch problem { return problem.reason(polygon.frame()) }
  none
}

test "Sede loses its last column and its first row" {
  boundary = Boundary(sede())
  expect grid(boundary) == (98, 56, 10)
  expect left_out(boundary).size == 98 + 55
    and left_out(boundary).all(it => it.0 == 98 or it.1 == 1)
  expect boundary.hectares_left_out().to_fixed(2) == "0.75"
  expect Boundary(farm.sede_with_hole()).hectares_left_out().to_fixed(2) == "0.99"
}

test "a well takes out both its cells, though it has no corner or middle of either" {
  well = rectangle(-12.54952, -55.71955, -12.54949, -55.71952)
  boundary = Boundary(Polygon { ..sede(), holes: [well] })
  expect left_out(boundary).filter(it => it.0 < 98 and it.1 > 1) == [(5, 51), (6, 51)]
}

test "the cells are the smallest that cover it, in just enough columns and rows" {
  expect grid(Boundary(farm.fundo())) == (99, 51, 22)
  for (width, height, expected) in [
    (5.0, 5.0, (1, 1, 5)),
    (500.0, 40.01, (100, 9, 5)),
    (500.01, 40.0, (84, 7, 6)),
    (60.0, 1000.0, (6, 100, 10)),
    (5000.0, 5000.0, (100, 100, 50)),
  ] {
    expect grid(Boundary(of_size(width, height))) == expected
  }
}

test "touching the line counts as inside, but being 5 mm over it doesn't" {
  expect left_out(Boundary(of_size(1000.0, 600.0))) == []
  expect Boundary(of_size(1000.0, 599.999)).hectares_left_out() == 0.0
  expect left_out(Boundary(of_size(9.995, 5.0))) == [(2, 1)]
  triangle = farm.in_meters([(0.0, 0.0), (15.0, 0.0), (0.0, 15.0)], 15.0)
  expect left_out(Boundary(Polygon { outer: triangle }))
    == [(1, 1), (2, 1), (3, 1), (2, 2), (3, 2), (3, 3)]
  hole = farm.in_meters([(5.0, 5.0), (10.0, 5.0), (10.0, 10.0), (5.0, 10.0)], 15.0)
  expect left_out(Boundary(Polygon { ..of_size(15.0, 15.0), holes: [hole] })) == [(2, 2)]
}

test "a boundary that can't be used is refused, with the reason" {
  expect refusal(Polygon { outer: rectangle(-12.550, -55.720, -12.545, -55.670) })
    == "The boundary is 5,434 m wide and 554 m from south to north. A field can be at most 5,000 m either way."
  expect (refusal(of_size(100.0, 5000.01)) else "").contains("5,001 m from south to north")
  expect refusal(Polygon { outer: rectangle(-12.550, -55.720, -12.545, -55.71997) })
    == "No whole cell of 6 m fits inside the boundary."
  [south_west, south_east, north_east, north_west, _] =
    sede().outer else panic("it has four corners")
  expect refusal(Polygon { outer: [south_west, north_east, south_east, north_west] })
    == "The boundary's lines cross near -12.54750, -55.71550."
  expect (refusal(Polygon { ..sede(), holes: [rectangle(-12.544, -55.716, -12.543, -55.715)] })
    else "").starts_with("A hole is outside the boundary")
  expect refusal(Polygon { outer: [south_west] })
    == "No whole cell of 5 m fits inside the boundary."
}

test "no polygon on the globe causes a panic" (polygon: Polygon) { _ = refusal(polygon) }

// A slow model, in floats. It's the area of a line's inside that's also in a cell.
fn area_within(line: [(F64, F64)], west: F64, south: F64, size: F64) -> F64 {
  var points = line.map(((east, north)) => (east - west, north - south))
  for _ in 0..4 {
    var kept = List<(F64, F64)>()
    for index, a in points {
      b = points[(index + 1) % points.size]
      if a.0 >= 0.0 { kept.push(a) }
      if (a.0 >= 0.0) != (b.0 >= 0.0) { kept.push((0.0, a.1 + (b.1 - a.1) * a.0 / (a.0 - b.0))) }
    }

    // A quarter turn about the cell's middle brings its next side to the west.
    points = kept.map(((east, north)) => (north, size - east))
  }

  var twice = 0.0
  for index, a in points {
    b = points[(index + 1) % points.size]
    twice += a.0 * b.1 - b.0 * a.1
  }

  twice.abs() / 2.0
}

type Reach = Int where 0 <= it <= 1000

// A jagged line that goes once round a point, from `least` to `most` degrees away.
fn jagged(latitude: F64, reaches: [Reach], least: F64, most: F64) -> globe.Line {
  count = max(reaches.size, 5)
  farm.line(List.filled_by(count, index => {
    reach = least + (most - least) * F64(reaches.get(index) else 0) / 1000.0
    angle = (360.0 * F64(index) / F64(count)).to_radians()
    (latitude + reach * angle.sin(), 20.0 + reach * angle.cos())
  }))
}

type Latitude = Int where -60 <= it <= 60

test "a cell is held just when a slow survey finds all of it inside" (
  latitude: Latitude,
  outer: List<Reach>,
  hole: List<Reach>,
) {
  polygon = Polygon {
    outer: jagged(F64(latitude), outer, 0.0003, 0.0006),
    holes: [jagged(F64(latitude), hole, 0.000_01, 0.0002).reversed()],
  }

  boundary = Boundary(polygon)
  [fence, pond] = [polygon.outer, polygon.holes[0]].map(
    line => line.map(it => boundary.frame.to_meters(it))
  ) else panic("there are two")
  for row in 0..boundary.rows {
    for column in 0..boundary.columns {
      (west, south) = (F64(column * 5), F64((boundary.rows - 1 - row) * 5))

      // One that's held has no more than its outermost 3 mm outside, and any other has some.
      is_held = boundary.holds(Place { column, row })
      rim = if is_held { 0.003 } else { 0.0 }
      size = 5.0 - 2.0 * rim
      inside = area_within(fence, west + rim, south + rim, size)
        - area_within(pond, west + rim, south + rim, size)
      expect inside.is_near(size * size, 1e-9) == is_held
    }
  }
}
