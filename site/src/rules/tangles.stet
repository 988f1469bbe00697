// Finds what leaves a region without a clear inside. Lines may touch, as where a pond meets a
// fence.
import ./rings { Corner, Edge, Region }

// Each has a point that's near the trouble.
pub type Tangle = crossing(Corner) | stray_hole(Corner)

// Corners are rounded, so one that's on a line may seem to be up to this far over it.
const touching_mm = 2.0

// How far from an edge the ground beside it is tried, which is clear of any such rounding.
const beside_mm = 5.0

pub fn find(region: Region) -> Tangle? {
  edges = region.rings().flat_map(ring => ring.edges).filter(edge => edge.from != edge.to)
  if first_crossing(edges) is some(point) { return :crossing(point) }

  // Lines can also cross just at a corner. Some ground is then gone round twice, or backward.
  for edge in edges {
    for point in [beside(edge, beside_mm), beside(edge, -beside_mm)] {
      outer = region.outer.winding(point.x, point.y)
      holes = region.holes.map(hole => hole.winding(point.x, point.y))
      if outer is not 0 | 1 or holes.any(hole => hole is not 0 | 1) { return :crossing(point) }
      if holes.sum() > outer { return :stray_hole(point) }
    }
  }

  none
}

fn first_crossing(edges: [Edge]) -> Corner? {
  southward = edges.sorted_by(edge => min(edge.from.y, edge.to.y))
  for index, edge in southward {
    for other in southward[index + 1..] {
      if min(other.from.y, other.to.y) > max(edge.from.y, edge.to.y) { break }
      if share_before(edge, other) is some(share) and share_before(other, edge) is not none {
        return along(edge, share)
      }
    }
  }

  none
}

// How much of an edge comes before the line of another. It's none unless it goes clear across that.
fn share_before(edge: Edge, other: Edge) -> F64? {
  (start, end) = (other.side(edge.from.x, edge.from.y), other.side(edge.to.x, edge.to.y))
  if (start < 0) == (end < 0) { return none }
  if F64(min(start.abs(), end.abs())) <= touching_mm * length(other) { return none }
  F64(start) / F64(start - end)
}

fn length(edge: Edge) -> F64 {
  F64(edge.to.x - edge.from.x).hypot(F64(edge.to.y - edge.from.y))
}

// The point that's this far to the right of an edge's middle.
fn beside(edge: Edge, mm: F64) -> Corner {
  (middle, share) = (along(edge, 0.5), mm / length(edge))
  Corner {
    x: middle.x - part_of(edge.to.y - edge.from.y, share),
    y: middle.y + part_of(edge.to.x - edge.from.x, share),
  }
}

fn along(edge: Edge, share: F64) -> Corner {
  Corner {
    x: edge.from.x + part_of(edge.to.x - edge.from.x, share),
    y: edge.from.y + part_of(edge.to.y - edge.from.y, share),
  }
}

fn part_of(mm: Int, share: F64) -> Int {
  (F64(mm) * share).round().to_int() else panic("a share is finite")
}
