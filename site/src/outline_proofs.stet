// What an outline encloses, by the rule that a browser fills a drawn path with, and why cutting
// off one corner after another leaves the same ground.
import ./geometry { Point, Triangle, side }
import ./geometry_proofs { Spot, is_inside, spot_side }

// A spot is within an outline if the outline winds round it, or runs through it.
pub spec fn encloses(outline: [Point], spot: Spot) -> Bool {
  spot.scale > 0 and (winding(outline, spot) != 0 or runs_through(outline, spot))
}

// The number of times that an outline goes clockwise round a spot.
pub spec fn winding(outline: [Point], spot: Spot) -> Int {
  last = outline.last() else return 0
  crossings(outline, spot) + crossing(last, outline[0], spot)
}

spec fn crossings(path: [Point], spot: Spot) -> Int {
  if path.size < 2 { return 0 }
  crossings(path[..path.size - 1], spot) + crossing(path[path.size - 2], path[path.size - 1], spot)
}

// This is 1 for an edge that's due east of the spot and goes south, and -1 for one that goes north.
spec fn crossing(from: Point, to: Point, spot: Spot) -> Int {
  (start, end) = (from.y * spot.scale, to.y * spot.scale)
  if start <= spot.y < end and spot_side(from, to, spot) > 0 { return 1 }
  if end <= spot.y < start and spot_side(from, to, spot) < 0 { return -1 }
  0
}

pub spec fn runs_through(outline: [Point], spot: Spot) -> Bool {
  any i in 0..outline.size { is_on_edge(outline[i], corner_after(outline, i), spot) }
}

pub spec fn corner_after(outline: [Point], index: Int) -> Point {
  require 0 <= index < outline.size

  outline[if index == outline.size - 1 { 0 } else { index + 1 }]
}

pub spec fn corner_before(outline: [Point], index: Int) -> Point {
  require 0 <= index < outline.size

  outline[if index == 0 { outline.size - 1 } else { index - 1 }]
}

spec fn is_on_edge(from: Point, to: Point, spot: Spot) -> Bool {
  spot_side(from, to, spot) == 0
    and is_between(from.x * spot.scale, spot.x, to.x * spot.scale)
    and is_between(from.y * spot.scale, spot.y, to.y * spot.scale)
}

spec fn is_between(a: Int, value: Int, b: Int) -> Bool { a <= value <= b or b <= value <= a }

// This checks the definitions above against a shape whose ground is plain to see.
pub proof fn a_rectangle_encloses_its_box(first: Point, last: Point, spot: Spot) {
  require first.x < last.x and first.y < last.y and spot.scale > 0

  spec outline = [first, Point { x: last.x, y: first.y }, last, Point { x: first.x, y: last.y }]
  claim encloses(outline, spot)
    == (first.x * spot.scale <= spot.x <= last.x * spot.scale
      and first.y * spot.scale <= spot.y <= last.y * spot.scale)
}

// Inside, and not on an edge.
pub spec fn is_well_inside(spot: Spot, triangle: Triangle) -> Bool {
  spot.scale > 0
    and spot_side(triangle.a, triangle.b, spot) > 0
    and spot_side(triangle.b, triangle.c, spot) > 0
    and spot_side(triangle.c, triangle.a, spot) > 0
}

pub spec fn is_ear_at(corners: [Point], index: Int, ear: Triangle) -> Bool {
  0 <= index < corners.size
    and ear.a == corner_before(corners, index)
    and ear.b == corners[index]
    and ear.c == corner_after(corners, index)
}

// Cutting off an ear takes away only ground that's in the ear, and all that's well inside it.
pub proof fn cutting_an_ear(corners: [Point], index: Int, ear: Triangle, spot: Spot) {
  require corners.size >= 3 and is_ear_at(corners, index, ear) and spot.scale > 0

  spec taken = winding(corners, spot) - winding(corners.without(index), spot)
  claim taken == 0 or (taken == 1 and is_inside(spot, ear))
  claim if is_well_inside(spot, ear) { taken == 1 }
  claim if runs_through(corners, spot) and not is_inside(spot, ear) {
    corners.size > 3 and runs_through(corners.without(index), spot)
  }

  crossings_without(corners, index, spot)
  going_back(ear.a, ear.c, spot)
  winding_of_a_triangle(ear, spot)
  edges_are_inside(ear, spot)
  rest = corners.without(index)
  prove every i in 0..corners.size {
    if is_on_edge(corners[i], corner_after(corners, i), spot) and not is_inside(spot, ear) {
      kept = if i < index { i } else { i - 1 }
      corners.size > 3 and i != index and is_on_edge(rest[kept], corner_after(rest, kept), spot)
    }
  }
}

pub proof fn two_corners_wind_round_nothing(corners: [Point], spot: Spot) {
  require corners.size == 2
  claim winding(corners, spot) == 0
}

proof fn going_back(from: Point, to: Point, spot: Spot) {
  claim crossing(to, from, spot) == -crossing(from, to, spot)
}

// A path that skips a corner loses the edges on each side of it, and gains the short cut.
proof fn crossings_without(path: [Point], index: Int, spot: Spot) {
  require 0 <= index < path.size

  spec (has_before, has_after) = (index > 0, index < path.size - 1)
  claim crossings(path, spot) - crossings(path.without(index), spot)
    == (if has_before { crossing(path[index - 1], path[index], spot) } else { 0 })
      + (if has_after { crossing(path[index], path[index + 1], spot) } else { 0 })
      - (if has_before and has_after {
        crossing(path[index - 1], path[index + 1], spot)
      } else {
        0
      })

  start = path[..path.size - 1]
  if has_after { crossings_without(start, index, spot) }
}

proof fn winding_of_a_triangle(triangle: Triangle, spot: Spot) {
  require spot.scale > 0

  spec (a, b, c) = (triangle.a, triangle.b, triangle.c)
  spec turns = crossing(a, b, spot) + crossing(b, c, spot) + crossing(c, a, spot)
  claim turns == 0 or (turns == 1 and is_inside(spot, triangle))
  claim if is_well_inside(spot, triangle) { turns == 1 }

  // The spot is the mean of the corners with these weights, so they balance about its level.
  (u, v, w) = (spot_side(b, c, spot), spot_side(c, a, spot), spot_side(a, b, spot))
  prove u + v + w == side(a, b, c) * spot.scale
  prove u * (a.y * spot.scale - spot.y)
      + v * (b.y * spot.scale - spot.y)
      + w * (c.y * spot.scale - spot.y)
    == 0
}

proof fn edges_are_inside(triangle: Triangle, spot: Spot) {
  require spot.scale > 0

  spec (a, b, c) = (triangle.a, triangle.b, triangle.c)
  claim if is_on_edge(a, b, spot) or is_on_edge(b, c, spot) or is_on_edge(c, a, spot) {
    is_inside(spot, triangle)
  }

  an_edge_is_inside(a, b, c, spot)
  an_edge_is_inside(b, c, a, spot)  // The same goes for the second edge,
  an_edge_is_inside(c, a, b, spot)  // and for the third.
}

proof fn an_edge_is_inside(a: Point, b: Point, c: Point, spot: Spot) {
  require spot.scale > 0 and side(a, b, c) > 0
  claim if is_on_edge(a, b, spot) { spot_side(b, c, spot) >= 0 and spot_side(c, a, spot) >= 0 }

  (u, v, scale) = (spot_side(b, c, spot), spot_side(c, a, spot), spot.scale)
  if is_on_edge(a, b, spot) and a.x != b.x {
    balanced_weights(u, v, a.x * scale - spot.x, b.x * scale - spot.x)
  } else if is_on_edge(a, b, spot) {
    // The edge runs north and south, so the weights are balanced that way.
    balanced_weights(u, v, a.y * scale - spot.y, b.y * scale - spot.y)
  }
}

// Two weights that balance on opposite sides of a pivot have the same sign.
proof fn balanced_weights(u: Int, v: Int, first: Int, second: Int) {
  require u + v > 0 and u * first + v * second == 0
  require first != second and is_between(first, 0, second)
  claim u >= 0 and v >= 0
}
