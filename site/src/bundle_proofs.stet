// Why nothing is missed by passing over a bundle whose box is out of reach.
import ./bundles { Bounded }
import ./geometry { Point, Segment, Triangle, distance_squared, side }
import ./geometry_proofs { Spot, is_inside, spot_along, spot_at, spot_side }

pub proof fn a_point_inside_is_in_bounds(triangle: Triangle, point: Point) {
  require is_inside(spot_at(point), triangle)
  claim triangle.bounds().meets(point.bounds(), 0)

  a_spot_inside_is_in_bounds(triangle, spot_at(point))
}

pub proof fn a_wire_overhead_is_in_bounds(
  triangle: Triangle,
  wire: Segment,
  part: Int,
  whole: Int,
) {
  require 0 <= part <= whole and whole > 0
  require is_inside(spot_along(wire, part, whole), triangle)
  claim triangle.bounds().meets(wire.bounds(), 0)

  a_spot_inside_is_in_bounds(triangle, spot_along(wire, part, whole))
}

// A spot in a triangle is a weighted mean of the triangle's corners.
proof fn a_spot_inside_is_in_bounds(triangle: Triangle, spot: Spot) {
  require spot.scale > 0 and is_inside(spot, triangle)

  spec box = triangle.bounds()
  claim box.left * spot.scale <= spot.x <= box.right * spot.scale
  claim box.top * spot.scale <= spot.y <= box.bottom * spot.scale

  (a, b, c, scale) = (triangle.a, triangle.b, triangle.c, spot.scale)
  (u, v, w) = (spot_side(b, c, spot), spot_side(c, a, spot), spot_side(a, b, spot))
  a_mean_is_in_range(u, v, w, a.x, b.x, c.x, spot.x, scale)
  a_mean_is_in_range(u, v, w, a.y, b.y, c.y, spot.y, scale)
}

proof fn a_mean_is_in_range(u: Int, v: Int, w: Int, a: Int, b: Int, c: Int, mean: Int, scale: Int) {
  require u >= 0 and v >= 0 and w >= 0 and u + v + w > 0 and scale > 0
  require u * (a * scale - mean) + v * (b * scale - mean) + w * (c * scale - mean) == 0
  claim min(min(a, b), c) * scale <= mean <= max(max(a, b), c) * scale
}

pub proof fn a_near_point_is_in_bounds(segment: Segment, point: Point, reach: u8) {
  require segment.is_near(point, reach)
  claim segment.bounds().meets(point.bounds(), reach)

  (from, to) = (segment.from, segment.to)
  (east, south, x, y) = (to.x - from.x, to.y - from.y, point.x - from.x, point.y - from.y)
  progress = east * x + south * y
  if progress <= 0 {
    // The nearest spot is the segment's start, its end, or somewhere between.
    a_leg_is_shorter(x, y, reach)
  } else if progress >= distance_squared(from, to) {
    a_leg_is_shorter(point.x - to.x, point.y - to.y, reach)
  } else {
    beside_is_in_range(east, south, x, y, reach)
    beside_is_in_range(south, east, y, x, reach)
  }
}

proof fn a_leg_is_shorter(x: Int, y: Int, reach: Int) {
  require reach >= 0 and x * x + y * y <= reach * reach
  claim -reach <= x <= reach and -reach <= y <= reach
}

// The point is some way along the segment, and then no more than `reach` to one side of it.
proof fn beside_is_in_range(east: Int, south: Int, x: Int, y: Int, reach: Int) {
  spec (length, progress) = (east * east + south * south, east * x + south * y)
  spec offset = east * y - south * x

  require reach >= 0 and 0 < progress < length and offset * offset <= reach * reach * length

  claim min(0, east) - reach <= x <= max(0, east) + reach

  // This splits its distance east into a part along the segment, and a part across it.
  prove x * length == progress * east - offset * south
  a_leg_is_shorter(offset * south, 0, reach * length)
  prove min(0, east) * length <= progress * east <= max(0, east) * length
}
