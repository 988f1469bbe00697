part of rings

// A ring whose edges are all clear of a box winds alike round every point of it. From one point to
// another, an edge's crossing changes by an amount that its two ends account for. Each corner ends
// one edge and begins the next, so round the ring those amounts cancel.

spec fn winds_all_over(ring: Ring, box: Bounds, turns: Int) -> Bool {
  every x in box.x.low..=box.x.high {
    every y in box.y.low..=box.y.high { turns_round(ring, x, y) == turns }
  }
}

spec fn is_clear_of(edge: Edge, box: Bounds) -> Bool {
  (Edge { from, to }, Bounds { x, y }) = (edge, box)
  max(from.x, to.x) < x.low
    or x.high < min(from.x, to.x)
    or max(from.y, to.y) < y.low
    or y.high < min(from.y, to.y)
    or is_all_on(1, edge, box)
    or is_all_on(-1, edge, box)
}

spec fn is_all_on(sign: Int, edge: Edge, box: Bounds) -> Bool {
  Bounds { x, y } = box
  sign * side_of(edge, x.low, y.low) > 0
    and sign * side_of(edge, x.high, y.low) > 0
    and sign * side_of(edge, x.low, y.high) > 0
    and sign * side_of(edge, x.high, y.high) > 0
}

// This is 1 for a corner that's east of the box, and south of its top but not of y.
spec fn passed(corner: Corner, box: Bounds, y: Int) -> Int {
  if corner.x > box.x.high and box.y.low < corner.y <= y { 1 } else { 0 }
}

proof fn winds_evenly(ring: Ring, box: Bounds) {
  require every edge in ring.edges { is_clear_of(edge, box) }
  claim winds_all_over(ring, box, turns_round(ring, box.x.low, box.y.low))

  prove every x in box.x.low..=box.x.high {
    every y in box.y.low..=box.y.high {
      turns_round(ring, x, y) == turns_round(ring, box.x.low, box.y.low)
    }
  } by {
    if ring.edges.size > 0 { ends_cancel(ring, ring.edges.size, box, x, y) }
  }
}

proof fn ends_cancel(ring: Ring, count: Int, box: Bounds, x: Int, y: Int) {
  require 1 <= count <= ring.edges.size and box.x.has(x) and box.y.has(y)
  require every edge in ring.edges { is_clear_of(edge, box) }
  claim ring.edges[..count].sum(edge => crossing_of(edge, x, y))
    == ring.edges[..count].sum(edge => crossing_of(edge, box.x.low, box.y.low))
      + passed(ring.edges[0].from, box, y)
      - passed(ring.edges[count - 1].to, box, y)

  if count > 1 { ends_cancel(ring, count - 1, box, x, y) }
  changes_by_its_ends(ring.edges[count - 1], box, x, y)
}

proof fn changes_by_its_ends(edge: Edge, box: Bounds, x: Int, y: Int) {
  require is_clear_of(edge, box) and box.x.has(x) and box.y.has(y)
  claim crossing_of(edge, x, y)
    == crossing_of(edge, box.x.low, box.y.low) + passed(edge.from, box, y) - passed(edge.to, box, y)

  // The box is to the right of the edge's line, to its left, or else beyond the edge's ends.
  if is_all_on(1, edge, box) {
    beside_the_line(1, edge, box, x, y)
  } else if is_all_on(-1, edge, box) {
    beside_the_line(-1, edge, box, x, y)
  } else {
    beyond_the_ends(edge, x, y)
    beyond_the_ends(edge, box.x.low, box.y.low)
  }
}

// An edge that's wholly west of a point is never crossed, and one that's wholly east is if it's
// level.
proof fn beyond_the_ends(edge: Edge, x: Int, y: Int) {
  claim if max(edge.from.x, edge.to.x) < x { crossing_of(edge, x, y) == 0 }
  claim if x < min(edge.from.x, edge.to.x) {
    crossing_of(edge, x, y)
      == (if edge.from.y <= y { 1 } else { 0 }) - (if edge.to.y <= y { 1 } else { 0 })
  }
}

proof fn beside_the_line(sign: Int, edge: Edge, box: Bounds, x: Int, y: Int) {
  require (sign == 1 or sign == -1) and is_all_on(sign, edge, box) and box.x.has(x) and box.y.has(y)
  claim crossing_of(edge, x, y)
    == crossing_of(edge, box.x.low, box.y.low) + passed(edge.from, box, y) - passed(edge.to, box, y)

  keeps_its_side(sign, edge, box, x, y)
  end_is_east(sign, edge, box, edge.from)
  end_is_east(sign, edge, box, edge.to)
}

// An end that's level with the box is east of it just when the edge runs the way that's counted.
proof fn end_is_east(sign: Int, edge: Edge, box: Bounds, end: Corner) {
  require (sign == 1 or sign == -1) and is_all_on(sign, edge, box) and box.x.low <= box.x.high
  require end == edge.from or end == edge.to
  claim if box.y.has(end.y) {
    (end.x > box.x.high) == (sign * (edge.to.y - edge.from.y) > 0)
  }

  if box.y.has(end.y) {
    keeps_its_side(sign, edge, box, box.x.high, end.y)
    prove side_of(edge, box.x.high, end.y) == (edge.to.y - edge.from.y) * (end.x - box.x.high)
  }
}

proof fn keeps_its_side(sign: Int, edge: Edge, box: Bounds, x: Int, y: Int) {
  require (sign == 1 or sign == -1) and is_all_on(sign, edge, box) and box.x.has(x) and box.y.has(y)
  claim sign * side_of(edge, x, y) > 0

  // A side is a term in y less a term in x, and each is at its least and most at the box's corners.
  lies_between(edge.to.x - edge.from.x, box.y.low, y, box.y.high)
  lies_between(edge.to.y - edge.from.y, box.x.low, x, box.x.high)
}

proof fn lies_between(factor: Int, low: Int, value: Int, high: Int) {
  require low <= value <= high
  claim min(factor * low, factor * high) <= factor * value <= max(factor * low, factor * high)
}
