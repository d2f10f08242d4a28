import ./geometry { points }

// A field in the shape of an L, whose top right quarter is someone else's.
const field = Region(points([(0, 0), (100, 0), (100, 100), (200, 100), (200, 200), (0, 200)]))

test "an outline that bends inward keeps its area" { expect field.square_feet() == 30_000.0 }

test "a point is in a region if it's inside or on the boundary" (x: u8, y: u8) {
  is_expected = x <= 200 and y <= 200 and (x <= 100 or y >= 100)
  expect field.has(Point { x, y }) == is_expected
}

test "a wire across the notch touches the field only if it reaches it" {
  start = Point { x: 101, y: 0 }
  expect not field.touches(Segment { from: start, to: Point { x: 200, y: 99 } })
  expect field.touches(Segment { from: start, to: Point { x: 200, y: 100 } })
}

test "a point borders a region if it's within reach of any edge, or of a corner" {
  near = points([(103, 50), (50, 203), (2, 50), (202, 202), (102, 98), (50, 0)])
  far = points([(104, 50), (50, 204), (4, 50), (203, 201), (104, 96)])
  expect near.all(point => field.borders(point, 3)) and not far.any(it => field.borders(it, 3))
}
