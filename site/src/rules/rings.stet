// Closed lines on the ground, and what they enclose. All of this is in whole millimeters, so that
// no rounding can let a line slip through a cell.
import ./geometry { Bounds, Span }

part proofs/rings

pub data Corner { x: Int, y: Int }
pub data Edge { from: Corner, to: Corner }

pub type Ring { pub readonly edges: List<Edge> }
  // Each edge ends where the next begins.
  claim every index, edge in @edges { edge.to == @edges[(index + 1) % @edges.size].from }

// It runs clockwise on the map, whichever way the corners were given.
pub fn Ring.new(corners: [Corner]) -> Ring {
  ring = joining(corners)
  twice_area = ring.edges.sum(edge => edge.side(corners[0].x, corners[0].y))
  if twice_area < 0 { joining(corners.reversed()) } else { ring }
}

fn joining(corners: [Corner]) -> Ring {
  Ring {
    edges: List.filled_by(corners.size, index => Edge {
      from: corners[index],
      to: corners[(index + 1) % corners.size],
    }),
  }
}

// How far a point is to the right of the edge's line, times the edge's length.
pub fn Edge.side(self, x: Int, y: Int) -> Int {
  claim result == side_of(self, x, y)

  (@to.x - @from.x) * (y - @from.y) - (@to.y - @from.y) * (x - @from.x)
}

// Walking due east from a point, this is 1 if the edge is crossed as it runs south, and -1 if
// north.
fn Edge.crossing(self, x: Int, y: Int) -> Int {
  claim result == crossing_of(self, x, y)

  if @from.y <= y < @to.y and @side(x, y) > 0 { return 1 }
  if @to.y <= y < @from.y and @side(x, y) < 0 { -1 } else { 0 }
}

// How many times the ring goes clockwise round a point. That's 0 outside it, and 1 inside.
pub fn Ring.winding(self, x: Int, y: Int) -> Int { crossings(@edges, x, y) }

fn crossings(edges: [Edge], x: Int, y: Int) -> Int {
  claim result == edges.sum(edge => crossing_of(edge, x, y))

  var total = 0
  for edge in edges { total += edge.crossing(x, y) }
  total
}

fn Edge.reaches(self, ys: Span) -> Bool {
  min(@from.y, @to.y) <= ys.high and ys.low <= max(@from.y, @to.y)
}

// Whether the edge passes east or west of the box, or has all its corners to one side.
fn Edge.passes_by(self, box: Bounds) -> Bool {
  claim if result { is_clear_of(self, box) }

  Bounds { x, y } = box
  if max(@from.x, @to.x) < x.low or x.high < min(@from.x, @to.x) { return true }
  (a, b) = (@side(x.low, y.low), @side(x.high, y.low))
  (c, d) = (@side(x.low, y.high), @side(x.high, y.high))
  (a > 0 and b > 0 and c > 0 and d > 0) or (a < 0 and b < 0 and c < 0 and d < 0)
}

// The winding of each box in a row, which is none for one that the ring runs through. Few of a
// ring's edges reach any one row, so the rest are left out once for all its boxes.
fn Ring.windings(self, columns: [Span], ys: Span) -> List<Int?> {
  claim result.size == columns.size
  claim every at, xs in columns {
    if result[at] is some(turns) { winds_all_over(self, Bounds { x: xs, y: ys }, turns) }
  }

  near = @edges.filter(edge => edge.reaches(ys))
  var found = List<Int?>()
  for xs in columns { found.push(@winding_over(Bounds { x: xs, y: ys }, near)) }
  found
}

fn Ring.winding_over(self, box: Bounds, near: [Edge]) -> Int? {
  proved require near == @edges.filter(edge => edge.reaches(box.y))
  claim if result is some(turns) { winds_all_over(self, box, turns) }

  if not near.all(edge => edge.passes_by(box)) { return none }
  proof winds_evenly(self, box)
  crossings(near, box.x.low, box.y.low)
}

// The ground that's inside one ring, and outside all the others.
pub data Region { outer: Ring, holes: List<Ring> }

pub fn Region.rings(self) -> List<Ring> { [@outer] + @holes }

pub spec fn Region.has(self, x: Int, y: Int) -> Bool {
  turns_round(@outer, x, y) == 1 and every hole in @holes { turns_round(hole, x, y) == 0 }
}

pub spec fn Region.has_all(self, xs: Span, ys: Span) -> Bool {
  every x in xs.low..=xs.high {
    every y in ys.low..=ys.high { @has(x, y) }
  }
}

// Whether each box in a row is wholly in the region, and clear of its lines.
pub fn Region.holds_each(self, columns: [Span], ys: Span) -> List<Bool> {
  claim result.size == columns.size
  claim every at, xs in columns {
    if result[at] { @has_all(xs, ys) }
  }

  outer = @outer.windings(columns, ys)
  holes = @holes.map(hole => hole.windings(columns, ys))
  List.filled_by(columns.size, at => outer[at] == 1 and holes.all(hole => hole[at] == 0))
}

// The claims say what's inside a ring by its winding number, with every edge counted.
spec fn turns_round(ring: Ring, x: Int, y: Int) -> Int {
  ring.edges.sum(edge => crossing_of(edge, x, y))
}

spec fn crossing_of(edge: Edge, x: Int, y: Int) -> Int {
  if edge.from.y <= y < edge.to.y and side_of(edge, x, y) > 0 { return 1 }
  if edge.to.y <= y < edge.from.y and side_of(edge, x, y) < 0 { -1 } else { 0 }
}

spec fn side_of(edge: Edge, x: Int, y: Int) -> Int {
  (edge.to.x - edge.from.x) * (y - edge.from.y) - (edge.to.y - edge.from.y) * (x - edge.from.x)
}
