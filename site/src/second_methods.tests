// Second ways to work out what the program does, for tests to compare it with. They're kept apart
// from its code, so that one slip can't change both.
import ./geometry { Point, Segment, distance }
import ./line { Line }
import ./site { Farm }

// The least distance between two segments, by a method that shares nothing with the program's. The
// distance from a spot that moves along one of them has only one dip, so this closes in on it.
pub fn gap(a: Segment, b: Segment) -> F64 {
  var (low, high) = (0.0, 1.0)
  for _ in 0..70 {
    (early, late) = (low + (high - low) / 3.0, high - (high - low) / 3.0)
    if gap_at(a, early, b) < gap_at(a, late, b) { high = late } else { low = early }
  }

  // A gap of just so many feet is then exact.
  gap_at(a, low, b).round_to(7)
}

fn gap_at(a: Segment, share: F64, b: Segment) -> F64 {
  x = F64(a.from.x - b.from.x) + share * F64(a.to.x - a.from.x)
  y = F64(a.from.y - b.from.y) + share * F64(a.to.y - a.from.y)
  (east, south) = (F64(b.to.x - b.from.x), F64(b.to.y - b.from.y))
  if b.from == b.to { return x.hypot(y) }
  along = ((x * east + y * south) / (east * east + south * south)).clamp(0.0, 1.0)
  (x - along * east).hypot(y - along * south)
}

// Whether a position is inside an outline, by counting the edges that are due east of it. This
// knows nothing of the triangles that a region is cut into.
pub fn encloses(outline: [Point], x: F64, y: F64) -> Bool {
  var is_inside = false
  for i, a in outline {
    b = outline[(i + 1) % outline.size]
    if (F64(a.y) > y) == (F64(b.y) > y) { continue }
    if x < F64(a.x) + (y - F64(a.y)) * F64(b.x - a.x) / F64(b.y - a.y) { is_inside = not is_inside }
  }

  is_inside
}

// Whether a wire is inside an outline, or meets one of its edges.
pub fn meets(outline: [Point], wire: Segment) -> Bool {
  for i, corner in outline {
    if wire.passes_near(Segment { from: corner, to: outline[(i + 1) % outline.size] }, 0) {
      return true
    }
  }

  encloses(outline, F64(wire.from.x), F64(wire.from.y))
}

// The pole with a farm's transformer, and the wire from there to the meter.
pub fn service_to(farm: Farm, line: Line) -> (Size, Segment)? {
  feet = line.poles.map(pole => distance(pole.at, farm.meter))
  pole = try feet.find(try feet.min())
  if feet[pole] > 45.0 { return none }
  (pole, Segment { from: line.poles[pole].at, to: farm.meter })
}
