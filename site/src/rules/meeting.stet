// Two rectangles that overlap as seen from the sides of each really do meet. This file has only the
// proof of that, by which no section is shut off for a cell that it's clear of.
import ./geometry { Bounds, Footprint, Span, units_per_mm }

// A Span whose ends have no limit, so that a proof can turn it round.
spec data Range { low: Int, high: Int }

// One rectangle that's square to the grid, and one that's square to a heading.
spec data Pair { xs: Range, ys: Range, along: Range, across: Range, east: Int, south: Int }

// Rectangles may meet between the whole millimeters, so this lets a point be up to 2 mm outside.
pub spec fn nearly_covers(footprint: Footprint, x: Int, y: Int) -> Bool {
  (east, south, margin) = (footprint.heading.east, footprint.heading.south, 2 * units_per_mm)
  footprint.along.low - margin <= x * east + y * south <= footprint.along.high + margin
    and footprint.across.low - margin <= y * east - x * south <= footprint.across.high + margin
}

// The bounds reach no further west, east, north or south than the footprint's corners do.
pub spec fn is_tight(footprint: Footprint, bounds: Bounds) -> Bool {
  Pair { xs, ys, along, across, east, south } = pair_of(footprint, bounds)
  scale = east * east + south * south

  // With its ends swapped, to overlap a range is to reach both of them.
  sum_reaches(along, east, across, -south, xs.high * scale, xs.low * scale)
    and sum_reaches(along, south, across, east, ys.high * scale, ys.low * scale)
}

// The bounds overlap the footprint both along its heading and across it.
pub spec fn is_in_line(footprint: Footprint, bounds: Bounds) -> Bool {
  Pair { xs, ys, along, across, east, south } = pair_of(footprint, bounds)
  sum_reaches(xs, east, ys, south, along.low, along.high)
    and sum_reaches(ys, east, xs, -south, across.low, across.high)
}

// This is what the shutoff knows of a cell when it shuts a section for it.
pub proof fn share_a_point(footprint: Footprint, around: Bounds, cell: Bounds) {
  require is_tight(footprint, around) and cell.x.overlaps(around.x) and cell.y.overlaps(around.y)
  require is_in_line(footprint, cell)
  claim any x in cell.x.low..=cell.x.high {
    any y in cell.y.low..=cell.y.high { nearly_covers(footprint, x, y) }
  }

  (east, south) = (footprint.heading.east, footprint.heading.south)
  scale = east * east + south * south
  still_overlap(cell.x, around.x, scale)
  still_overlap(cell.y, around.y, scale)
  do_meet(footprint, cell)
}

proof fn still_overlap(a: Span, b: Span, scale: Int) {
  require a.overlaps(b) and scale > 0
  claim a.low * scale <= b.high * scale and b.low * scale <= a.high * scale
}

spec fn seem_to_meet(footprint: Footprint, bounds: Bounds) -> Bool {
  overlap(pair_of(footprint, bounds))
}

// This cuts the bounds down, keeping a part that still seems to meet, until they're a millimeter
// wide.
proof fn do_meet(footprint: Footprint, bounds: Bounds) {
  require seem_to_meet(footprint, bounds)
  claim any x in bounds.x.low..=bounds.x.high {
    any y in bounds.y.low..=bounds.y.high { nearly_covers(footprint, x, y) }
  }

  decreases bounds.x.high - bounds.x.low + bounds.y.high - bounds.y.low

  (x, y) = (bounds.x, bounds.y)
  if x.high - x.low > 1 {
    cut_at_x(pair_of(footprint, bounds), x.low + 1)
    first = Bounds { x: Span { ..x, high: x.low + 1 }, y }
    rest = Bounds { x: Span { ..x, low: x.low + 1 }, y }
    do_meet(footprint, if seem_to_meet(footprint, first) { first } else { rest })
  } else if y.high - y.low > 1 {
    cut_at_y(pair_of(footprint, bounds), y.low + 1)
    first = Bounds { x, y: Span { ..y, high: y.low + 1 } }
    rest = Bounds { x, y: Span { ..y, low: y.low + 1 } }
    do_meet(footprint, if seem_to_meet(footprint, first) { first } else { rest })
  } else {
    prove nearly_covers(footprint, x.low, y.low)
  }
}

spec fn range_of(span: Span) -> Range { Range { low: span.low, high: span.high } }

spec fn pair_of(footprint: Footprint, bounds: Bounds) -> Pair {
  Pair {
    xs: range_of(bounds.x),
    ys: range_of(bounds.y),
    along: range_of(footprint.along),
    across: range_of(footprint.across),
    east: footprint.heading.east,
    south: footprint.heading.south,
  }
}

spec fn negated(range: Range) -> Range { Range { low: -range.high, high: -range.low } }

spec fn least(range: Range, factor: Int) -> Int {
  if factor >= 0 { range.low * factor } else { range.high * factor }
}

spec fn most(range: Range, factor: Int) -> Int {
  if factor >= 0 { range.high * factor } else { range.low * factor }
}

// Whether the sum of the ranges a and b, each times its factor, overlaps low to high.
spec fn sum_reaches(a: Range, a_factor: Int, b: Range, b_factor: Int, low: Int, high: Int) -> Bool {
  a.low <= a.high
    and b.low <= b.high
    and least(a, a_factor) + least(b, b_factor) <= high
    and low <= most(a, a_factor) + most(b, b_factor)
}

// Whether they overlap along the heading, across it, from west to east and from north to south.
spec fn overlap(pair: Pair) -> Bool {
  Pair { xs, ys, along, across, east, south } = pair
  scale = east * east + south * south
  sum_reaches(xs, east, ys, south, along.low, along.high)
    and sum_reaches(ys, east, xs, -south, across.low, across.high)
    and sum_reaches(along, east, across, -south, xs.low * scale, xs.high * scale)
    and sum_reaches(along, south, across, east, ys.low * scale, ys.high * scale)
}

spec fn west_of(pair: Pair, x: Int) -> Pair { Pair { ..pair, xs: Range { ..pair.xs, high: x } } }

spec fn east_of(pair: Pair, x: Int) -> Pair { Pair { ..pair, xs: Range { ..pair.xs, low: x } } }

// The same two rectangles, described from a heading that's a quarter turn to the right.
spec fn turned(pair: Pair) -> Pair {
  claim overlap(result) == overlap(pair)

  Pair {
    ..pair,
    along: pair.across,
    across: negated(pair.along),
    east: -pair.south,
    south: pair.east,
  }
}

// Their mirror image, in which x and y change places.
spec fn mirrored(pair: Pair) -> Pair {
  claim overlap(result) == overlap(pair)

  Pair {
    ..pair,
    xs: pair.ys,
    ys: pair.xs,
    across: negated(pair.across),
    east: pair.south,
    south: pair.east,
  }
}

proof fn cut_at_y(pair: Pair, y: Int) {
  require overlap(pair) and pair.ys.low <= y <= pair.ys.high

  spec north = Pair { ..pair, ys: Range { ..pair.ys, high: y } }
  spec south = Pair { ..pair, ys: Range { ..pair.ys, low: y } }
  claim overlap(north) or overlap(south)

  cut_at_x(mirrored(pair), y)
  prove overlap(mirrored(north)) or overlap(mirrored(south))
}

spec fn turns_to_south_east(pair: Pair) -> Int {
  if pair.east >= 0 and pair.south >= 0 {
    0
  } else if pair.east >= 0 {
    1
  } else if pair.south <= 0 {
    2
  } else {
    3
  }
}

proof fn cut_at_x(pair: Pair, x: Int) {
  require overlap(pair) and pair.xs.low <= x <= pair.xs.high
  claim overlap(west_of(pair, x)) or overlap(east_of(pair, x))
  decreases turns_to_south_east(pair)

  if turns_to_south_east(pair) == 0 {
    cut_heading_south_east(pair, x)
  } else {
    cut_at_x(turned(pair), x)
    prove overlap(turned(west_of(pair, x))) or overlap(turned(east_of(pair, x)))
  }
}

// If neither part overlapped, the footprint would be beyond the cut's north end or its south end.
proof fn cut_heading_south_east(pair: Pair, x: Int) {
  require overlap(pair) and pair.xs.low <= x <= pair.xs.high
  require pair.east >= 0 and pair.south >= 0
  claim overlap(west_of(pair, x)) or overlap(east_of(pair, x))

  Pair { xs, ys, along, across, east, south } = pair
  scale = east * east + south * south
  is_ahead = x * east + ys.high * south < along.low
  is_behind = x * east + ys.low * south > along.high
  is_left = ys.low * east - x * south > across.high
  is_right = ys.high * east - x * south < across.low
  is_east = x * scale < along.low * east - across.high * south
  is_west = x * scale > along.high * east - across.low * south

  // Those are where the footprint can be, as seen from the cut. Each part has three ways to miss
  // it.
  prove overlap(west_of(pair, x)) or is_east or is_ahead or is_left
  prove overlap(east_of(pair, x)) or is_west or is_behind or is_right

  // No way for one part goes with a way for the other.
  prove not (is_ahead and is_right)  // It would be beyond the south end.
  prove not (is_behind and is_left)  // It would be beyond the north end.
  prove not (is_ahead and is_behind)
  prove not (is_left and is_right)
  prove not (is_east and is_west)
  prove if is_east and is_behind { is_left }
  prove if is_east and is_right { is_ahead }
  prove if is_west and is_ahead { is_right }
  prove if is_west and is_left { is_behind }
}
