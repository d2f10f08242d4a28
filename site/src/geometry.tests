fn segment(from: (East, South), to: (East, South)) -> Segment {
  Segment { from: Point { x: from.0, y: from.1 }, to: Point { x: to.0, y: to.1 } }
}

const triangle = Triangle {
  a: Point { x: 100, y: 100 },
  b: Point { x: 200, y: 100 },
  c: Point { x: 100, y: 200 },
}

test "nearness is measured to the closest part of a segment" {
  road = segment((100, 100), (200, 100))
  expect road.is_near(Point { x: 150, y: 105 }, 5)
  expect not road.is_near(Point { x: 150, y: 106 }, 5)
  expect road.is_near(Point { x: 203, y: 104 }, 5)
  expect not road.is_near(Point { x: 204, y: 104 }, 5)
  expect not road.is_near(Point { x: 94, y: 100 }, 5)
}

test "segments that share an end don't cross" {
  expect segment((0, 0), (10, 10)).crosses(segment((0, 10), (10, 0)))
  expect not segment((0, 0), (10, 10)).crosses(segment((10, 10), (20, 0)))
  expect not segment((0, 0), (4, 4)).crosses(segment((0, 10), (10, 0)))
}

test "a segment passes near another that it crosses, or stops just short of" {
  road = segment((0, 100), (400, 100))
  expect road.passes_near(segment((50, 0), (50, 200)), 5)
  expect road.passes_near(segment((50, 0), (50, 95)), 5)
  expect not road.passes_near(segment((50, 0), (50, 94)), 5)
}

test "a wire touches a triangle that it passes through, grazes or lies inside" {
  expect triangle.touches(segment((0, 150), (300, 150)))
  expect triangle.touches(segment((200, 0), (200, 300)))
  expect triangle.touches(segment((110, 110), (120, 120)))
}

test "a wire that misses a corner by a foot doesn't touch the triangle" {
  expect not triangle.touches(segment((201, 0), (201, 300)))
  expect not triangle.touches(segment((201, 300), (201, 0)))
  expect not triangle.touches(segment((300, 300), (151, 150)))
}

test "a segment of no length touches what its point is in" (point: Point, shape: Triangle) {
  expect shape.touches(Segment { from: point, to: point }) == shape.has(point)
}
