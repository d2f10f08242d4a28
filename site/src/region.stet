// An area of the plan, such as a parcel, a pond or a barn.
import ./geometry { Point, Segment, Triangle, side }

// The outline is what's drawn. It's cut into triangles to test what touches it.
pub type Region { pub readonly outline: List<Point>, pub readonly triangles: List<Triangle> }

// The corners go clockwise. The outline may bend inward, but mustn't cross itself.
pub fn Region.new(outline: [Point]) -> Region {
  var corners: List<Point> = outline
  var triangles = List<Triangle>()
  while corners.size >= 3 {
    (index, ear) = find_ear(corners) else panic("an outline goes clockwise, and has no crossings")
    triangles.push(ear)
    corners.remove(index)
  }

  Region { outline, triangles }
}

// An ear is a corner that can be cut off, since it points outward and has no other corner in it.
fn find_ear(corners: [Point]) -> (Int, Triangle)? {
  for index, b in corners {
    a = corners[(index + corners.size - 1) % corners.size]
    c = corners[(index + 1) % corners.size]
    if side(a, b, c) <= 0 { continue }
    ear = Triangle { a, b, c }
    if corners.count(corner => ear.has(corner)) == 3 { return (index, ear) }
  }

  none
}

// A point on the boundary counts, so it's in the regions on both sides.
pub fn Region.has(self, point: Point) -> Bool { @triangles.any(triangle => triangle.has(point)) }

pub fn Region.touches(self, segment: Segment) -> Bool {
  @triangles.any(triangle => triangle.touches(segment))
}

pub fn Region.square_feet(self) -> F64 {
  F64(@triangles.sum(triangle => side(triangle.a, triangle.b, triangle.c))) / 2.0
}
