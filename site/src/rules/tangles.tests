import ./rings { Ring, ring, square }

fn in_meters(points: [(Int, Int)]) -> Ring { ring(points.map(((x, y)) => (x * 1000, y * 1000))) }

fn with_holes(holes: [Ring]) -> Tangle? { find(Region { outer: square(0, 100_000), holes }) }

test "lines that cross are found, with where they do" {
  bow_tie = in_meters([(0, 0), (90, 60), (90, 0), (0, 30)])
  expect find(Region { outer: bow_tie, holes: [] }) == :crossing(Corner { x: 30_000, y: 20_000 })
  expect with_holes([bow_tie]) is some(:crossing(_))
  expect with_holes([square(90_000, 100_020)]) is some(:crossing(_))
  expect with_holes([square(10_000, 30_000), square(20_000, 40_000)]) is some(:crossing(_))
}

test "so are lines that cross just at a corner, or go round twice" {
  for outer in [
    in_meters([(0, 0), (50, 50), (100, 100), (100, 0), (50, 50), (0, 100)]),
    in_meters([(0, 0), (100, 100), (100, 0), (50, 50), (0, 100)]),
    in_meters([(0, 0), (100, 0), (0, 100), (0, 0), (100, 0), (0, 100)]),
  ] {
    expect find(Region { outer, holes: [] }) is some(:crossing(_))
  }
}

test "a hole has to be in the outer ring, and not in another hole" {
  expect with_holes([square(200_000, 210_000)]) is some(:stray_hole(_))
  expect with_holes([square(-1000, 101_000)]) is some(:stray_hole(_))
  expect with_holes([square(10_000, 50_000), square(20_000, 30_000)]) is some(:stray_hole(_))
}

test "lines may touch, repeat a corner or turn straight back" {
  expect with_holes([square(0, 10_000), square(10_000, 20_000)]) is none
  keyhole = [(0, 0), (9, 0), (9, 0), (9, 9), (0, 9), (0, 0), (3, 3), (3, 6), (6, 6), (6, 3), (3, 3)]
  expect find(Region { outer: in_meters(keyhole), holes: [] }) is none

  // Rounding has put two of this hole's corners just over the slanted line.
  hole = ring([(30_000, 23_334), (10_000, 10_000), (20_000, 26_667)])
  expect find(Region { outer: ring([(0, 0), (100_000, 0), (0, 33_333)]), holes: [hole] }) is none
}

type Reach = Int where 1 <= it <= 2500

test "a line that goes steadily round a point is never refused" (reaches: List<Reach>) {
  all = [1000, 1000, 1000] + reaches.map(reach => Int(reach))
  points = List.filled_by(all.size, index => {
    angle = (360.0 * F64(index) / F64(all.size)).to_radians()
    (part_of(all[index] * 1000, angle.cos()), part_of(all[index] * 1000, angle.sin()))
  })

  expect find(Region { outer: ring(points), holes: [] }) is none
}
