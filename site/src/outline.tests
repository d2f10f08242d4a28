import random
import ./geometry { East, South, points }
import ./helpers { at }

fn area(ring: [(East, South)]) -> F64 { region_within(points(ring)).square_feet() }

test "an outline may run either way, bend inward, and have doubled corners or corners in line" {
  ring: List<(East, South)> = [
    (0, 0), (0, 0), (50, 0), (100, 0), (100, 100), (200, 100), (200, 200), (200, 200), (0, 200),
    (0, 90), (0, 0),
  ]
  expect area(ring) == 30_000.0 and area(ring.reversed()) == 30_000.0
}

test "an outline whose corners are all in line has no area" {
  expect area([]) fails Flaw.no_area
  expect area([(5, 5), (5, 5), (5, 5)]) fails Flaw.no_area
  expect area([(0, 0), (10, 10), (30, 30)]) fails Flaw.no_area
  expect area([(0, 0), (10, 0), (0, 0), (10, 0)]) fails Flaw.no_area
}

test "an outline can't cross itself, touch itself or double back" {
  expect area([(0, 0), (10, 0), (0, 10), (10, 10)]) fails Flaw.meets_itself
  expect area([(0, 0), (10, 0), (10, 10), (5, 0), (0, 10)]) fails Flaw.meets_itself
  expect area([(0, 0), (5, 5), (10, 0), (10, 10), (5, 5), (0, 10)]) fails Flaw.meets_itself
  expect area([(0, 0), (20, 0), (10, 0), (10, 10)]) fails Flaw.meets_itself
  expect area([(0, 0), (9, 0), (0, 9), (0, 0), (9, 0), (0, 9)]) fails Flaw.meets_itself
}

// How many times an outline passes through a position.
fn passes(corners: [Point], x: Int, y: Int) -> Int {
  var found = 0
  for i, a in corners {
    b = corners[(i + 1) % corners.size]
    (ax, ay, bx, by) = (a.x - x, a.y - y, b.x - x, b.y - y)
    if ax * by == ay * bx and ax * bx + ay * by <= 0 and (bx, by) != (0, 0) { found += 1 }
  }

  found
}

// Whether a position that isn't on an outline is within it, by the edges that are due east of it.
fn is_within(corners: [Point], x: Int, y: Int) -> Bool {
  var is_inside = false
  for i, a in corners {
    b = corners[(i + 1) % corners.size]
    (ax, ay, bx, by) = (a.x - x, a.y - y, b.x - x, b.y - y)
    if (ay > 0) != (by > 0) and (ax * by > ay * bx) == (by > 0) { is_inside = not is_inside }
  }

  is_inside
}

// On so small a grid, corners are often doubled, in line or on another edge. The ring is grown a
// corner at a time, so that it gets to be long.
test "any ring is refused, or has just the points that are within it" (seed: u64) {
  var rng = random.new(seed)
  var ring = points([(0, 0), (6, 0), (0, 6)])
  for _ in 0..60 {
    var longer = copy ring
    longer.insert(rng.below(ring.size), at(rng.below(7), rng.below(7)))
    if rng.below(2) == 0 { longer.reverse() }
    region = region_within(longer) catch _ { continue }
    ring = longer
    for x in 0..7 {
      for y in 0..7 {
        times = passes(ring, x, y)
        expect times <= 1 and region.has(at(x, y)) == (times == 1 or is_within(ring, x, y))
      }
    }
  }
}
