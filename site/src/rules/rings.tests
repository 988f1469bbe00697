pub fn ring(points: [(Int, Int)]) -> Ring { Ring(points.map(((x, y)) => Corner { x, y })) }

pub fn square(low: Int, high: Int) -> Ring {
  ring([(low, low), (high, low), (high, high), (low, high)])
}

fn holds(region: Region, west: Int, north: Int, east: Int, south: Int) -> Bool {
  region.holds_each([Span { low: west, high: east }], Span { low: north, high: south })[0]
}

test "a ring goes once round what's inside it, whichever way its corners were given" {
  corners = [(0, 0), (10, 0), (10, 10), (5, 2), (0, 10)]
  notched = ring(if each(true, false) { corners.reversed() } else { corners })
  expect [(1, 2), (9, 7), (5, 7), (-1, 2), (11, 2)].map(((x, y)) => notched.winding(x, y))
    == [1, 1, 0, 0, 0]
}

test "a box isn't held if a hole is inside it, around it or through it" {
  region = Region { outer: square(0, 100), holes: [square(40, 60)] }
  expect holds(region, 1, 1, 39, 99) and holds(region, 61, 45, 99, 55)
  expect not holds(region, 30, 30, 70, 70) and not holds(region, 45, 45, 55, 55)
  expect not holds(region, 30, 45, 90, 55) and not holds(region, 110, 10, 120, 20)
}

type Small = Int where 0 <= it <= 12

// Counts the lines that are crossed going north, from a point that's a little off the grid.
fn encloses(points: [(Small, Small)], x: Int, y: Int) -> Bool {
  (across, down) = (F64(x) + 0.0013, F64(y) + 0.000017)
  var is_inside = false
  for index, a in points {
    b = points[(index + 1) % points.size]
    if (F64(a.0) < across) == (F64(b.0) < across) { continue }
    if F64(a.1) + (across - F64(a.0)) / F64(b.0 - a.0) * F64(b.1 - a.1) < down {
      is_inside = not is_inside
    }
  }

  is_inside
}

test "every point of a box that's held is inside the outer ring, and out of the hole" (
  outer: List<(Small, Small)>,
  hole: List<(Small, Small)>,
) {
  region = Region {
    outer: ring(outer.map(it => (Int(it.0), Int(it.1)))),
    holes: [ring(hole.map(it => (Int(it.0), Int(it.1))))],
  }

  for x in 0..12 {
    for y in 0..12 {
      if not holds(region, x, y, x + 1, y + 1) { continue }
      for (at_x, at_y) in [(x, y), (x + 1, y), (x, y + 1), (x + 1, y + 1)] {
        expect encloses(outer, at_x, at_y) and not encloses(hole, at_x, at_y)
      }
    }
  }
}
