// What the tests in geometry.stet mean. They look only at ends and corners, and these proofs show
// that they answer for every spot in between.
import ./geometry { Point, Segment, Triangle, distance_squared, side }

// A position that needn't be on a whole foot. It's at (x / scale, y / scale).
pub spec data Spot { x: Int, y: Int, scale: Int }

pub spec fn spot_at(point: Point) -> Spot { Spot { x: point.x, y: point.y, scale: 1 } }

// The spot that's `part / whole` of the way along a segment.
pub spec fn spot_along(segment: Segment, part: Int, whole: Int) -> Spot {
  Spot {
    x: segment.from.x * whole + (segment.to.x - segment.from.x) * part,
    y: segment.from.y * whole + (segment.to.y - segment.from.y) * part,
    scale: whole,
  }
}

pub spec fn spot_side(from: Point, to: Point, spot: Spot) -> Int {
  (to.x - from.x) * (spot.y - from.y * spot.scale)
    - (to.y - from.y) * (spot.x - from.x * spot.scale)
}

pub spec fn is_inside(spot: Spot, triangle: Triangle) -> Bool {
  spot_side(triangle.a, triangle.b, spot) >= 0
    and spot_side(triangle.b, triangle.c, spot) >= 0
    and spot_side(triangle.c, triangle.a, spot) >= 0
}

pub spec fn is_within(spot: Spot, point: Point, reach: Int) -> Bool {
  (dx, dy) = (spot.x - point.x * spot.scale, spot.y - point.y * spot.scale)
  dx * dx + dy * dy <= reach * reach * spot.scale * spot.scale
}

// A wire that's over a triangle anywhere, however briefly, is found to touch it.
pub proof fn touching_misses_nothing(triangle: Triangle, wire: Segment, part: Int, whole: Int) {
  require 0 <= part <= whole and whole > 0
  require is_inside(spot_along(wire, part, whole), triangle)

  about is_inside(spot_along(wire, part, whole), triangle)
  claim triangle.touches(wire)

  an_end_is_on_the_right(triangle.a, triangle.b, wire, part, whole)
  an_end_is_on_the_right(triangle.b, triangle.c, wire, part, whole)
  an_end_is_on_the_right(triangle.c, triangle.a, wire, part, whole)
  spot = spot_along(wire, part, whole)
  a_corner_is_on_the_right(triangle, wire.from, wire.to, spot)
  a_corner_is_on_the_right(triangle, wire.to, wire.from, spot)
}

// A spot on a wire is a weighted mean of the wire's ends.
proof fn an_end_is_on_the_right(from: Point, to: Point, wire: Segment, part: Int, whole: Int) {
  require 0 <= part <= whole and whole > 0
  require spot_side(from, to, spot_along(wire, part, whole)) >= 0
  claim side(from, to, wire.from) >= 0 or side(from, to, wire.to) >= 0

  (first, last) = (side(from, to, wire.from), side(from, to, wire.to))
  prove spot_side(from, to, spot_along(wire, part, whole)) == (whole - part) * first + part * last
}

// A spot in a triangle is a weighted mean of the triangle's corners.
proof fn a_corner_is_on_the_right(triangle: Triangle, from: Point, to: Point, spot: Spot) {
  require spot.scale > 0 and is_inside(spot, triangle) and spot_side(from, to, spot) == 0
  claim side(from, to, triangle.a) >= 0
    or side(from, to, triangle.b) >= 0
    or side(from, to, triangle.c) >= 0

  (a, b, c) = (triangle.a, triangle.b, triangle.c)
  (u, v, w) = (spot_side(b, c, spot), spot_side(c, a, spot), spot_side(a, b, spot))

  // These are the weights. None is negative, and they aren't all zero.
  prove u + v + w == side(a, b, c) * spot.scale
  prove u * side(from, to, a) + v * side(from, to, b) + w * side(from, to, c)
    == side(a, b, c) * spot_side(from, to, spot)
}

// A point that's within reach of any spot on a segment is found to be near it.
pub proof fn nearness_misses_nothing(
  segment: Segment,
  point: Point,
  reach: u8,
  part: Int,
  whole: Int,
) {
  require 0 <= part <= whole and whole > 0
  require is_within(spot_along(segment, part, whole), point, reach)

  about is_within(spot_along(segment, part, whole), point, reach)
  claim segment.is_near(point, reach)

  (from, to) = (segment.from, segment.to)
  (start, length) = (distance_squared(from, point), distance_squared(from, to))
  progress = (to.x - from.x) * (point.x - from.x) + (to.y - from.y) * (point.y - from.y)
  least_of_parabola(start, progress, length, Int(reach) * reach, part, whole)
}

// The squared distance to a spot that moves along a segment is a parabola. It's least at the
// start, at the end or at its vertex.
proof fn least_of_parabola(
  start: Int,
  progress: Int,
  length: Int,
  limit: Int,
  part: Int,
  whole: Int,
) {
  require 0 <= part <= whole and whole > 0 and length >= 0
  require whole * whole * start - 2 * whole * part * progress + part * part * length
    <= limit * whole * whole
  claim if progress <= 0 { start <= limit }
  claim if progress >= length { start - 2 * progress + length <= limit }
  claim start * length - progress * progress <= limit * length

  square = whole * whole
  value = square * start - 2 * whole * part * progress + part * part * length

  if progress >= length { mul_nonnegative(whole * (whole - part), progress - length) }

  gap = whole * progress - part * length

  // This completes the square.
  prove value * length == (start * length - progress * progress) * square + gap * gap
  mul_monotonic(value, limit * square, length)
}
