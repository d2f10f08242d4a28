// An area of the plan, such as a parcel, a pond or a barn.
import ./bundle_proofs { a_point_inside_is_in_bounds, a_wire_overhead_is_in_bounds }
import ./bundles { Bounded, Bundle, any_is_near, are_bundled, bundled }
import ./geometry { Point, Segment, Triangle, side }
import ./geometry_proofs { Spot, is_inside, spot_along, spot_at }
import ./outline_proofs { corner_after, encloses, is_ear_at, is_well_inside, runs_through, winding }

// The outline is what's drawn. It's cut into triangles to test what touches it.
pub type Region {
  pub readonly outline: List<Point>,
  pub readonly triangles: List<Triangle>,
  patches: List<Bundle<Triangle>>,
  boundary: List<Bundle<Segment>>,
}
  claim is_cut_into(@outline, @triangles)
  claim are_bundled(@triangles, @patches) and are_bundled(edges_of(@outline), @boundary)

pub fn edges_of(outline: [Point]) -> List<Segment> {
  claim result.size == outline.size
  claim every i, corner in outline {
    result[i] == Segment { from: corner, to: corner_after(outline, i) }
  }

  List.filled_by(outline.size, i => Segment {
    from: outline[i],
    to: outline[(i + 1) % outline.size],
  })
}

// The triangles leave out none of the ground in the outline, and take in none from outside it.
pub spec fn is_cut_into(outline: [Point], triangles: [Triangle]) -> Bool {
  opaque

  every spot: Spot {
    (if encloses(outline, spot) { triangles.any(piece => is_inside(spot, piece)) })
      and (if triangles.any(piece => is_well_inside(spot, piece)) { encloses(outline, spot) })
  }
}

// All that's been cut off so far is in the triangles, and the rest is within `corners`.
spec fn is_partly_cut(
  outline: [Point],
  corners: [Point],
  triangles: [Triangle],
  spot: Spot,
) -> Bool {
  taken = winding(outline, spot) - winding(corners, spot)
  is_covered = triangles.any(piece => is_inside(spot, piece))
  (taken == 0 or (taken > 0 and is_covered))
    and (if triangles.any(piece => is_well_inside(spot, piece)) { taken > 0 })
    and if runs_through(outline, spot) and not is_covered {
      corners.size >= 3 and runs_through(corners, spot)
    }
}

// The corners go clockwise. The outline may bend inward, but mustn't cross itself.
pub fn Region.new(outline: [Point]) -> Region {
  require outline.size >= 3
  claim result.outline == outline

  var corners: List<Point> = outline
  var triangles = List<Triangle>(), last_cut: Size = 0
  while corners.size >= 3 {
    invariant every spot: Spot {
      if spot.scale > 0 { is_partly_cut(outline, corners, triangles, spot) }
    }

    (index, ear) =
      find_ear(corners, last_cut) else panic("an outline goes clockwise, and has no crossings")
    prove every spot: Spot {
      if spot.scale > 0 {
        is_partly_cut(outline, corners.without(index), triangles + [ear], spot)
      }
    } by {
      outline_proofs.cutting_an_ear(corners, index, ear, spot)
    }

    triangles.push(ear)
    corners.remove(index)
    last_cut = index
  }

  prove every spot: Spot { winding(corners, spot) == 0 } by {
    outline_proofs.two_corners_wind_round_nothing(corners, spot)
  }

  Region { outline, triangles, patches: bundled(triangles), boundary: bundled(edges_of(outline)) }
}

// An ear is a corner that can be cut off, since it points outward and has no other corner in it.
// The search begins beside the last cut, where the next ear usually is.
fn find_ear(corners: [Point], last_cut: Size) -> (Int, Triangle)? {
  claim if result is some((index, ear)) { is_ear_at(corners, index, ear) }

  for step in 0..corners.size {
    index = (last_cut + corners.size - 1 + step) % corners.size
    a = corners[(index + corners.size - 1) % corners.size]
    b = corners[index]
    c = corners[(index + 1) % corners.size]
    if side(a, b, c) <= 0 { continue }
    ear = Triangle { a, b, c }
    if corners.count(corner => ear.has(corner)) == 3 { return (index, ear) }
  }

  none
}

// Whether a spot is within the outline that's drawn. This knows nothing of the triangles.
pub spec fn Region.encloses(self, spot: Spot) -> Bool { encloses(@outline, spot) }

// A point on the boundary counts, so it's in the regions on both sides.
pub fn Region.has(self, point: Point) -> Bool {
  claim if @encloses(spot_at(point)) { result }
  claim if result { @triangles.any(piece => is_inside(spot_at(point), piece)) }

  spot = point.bounds()
  prove every it in @triangles {
    if is_inside(spot_at(point), it) { it.bounds().meets(spot, 0) }
  } by {
    if is_inside(spot_at(point), it) { a_point_inside_is_in_bounds(it, point) }
  }

  @patches.any(patch => patch.bounds.meets(spot, 0) and patch.items.any(it => it.has(point)))
}

pub fn Region.touches(self, segment: Segment) -> Bool {
  extent = segment.bounds()
  @patches.any(
    patch => patch.bounds.meets(extent, 0) and patch.items.any(it => it.touches(segment))
  )
}

// The parts of a segment that are over the region, each from one share of its length to another.
pub fn Region.clip(self, segment: Segment) -> List<(F64, F64)> {
  extent = segment.bounds()
  var parts = List<(F64, F64)>()
  for patch in @patches {
    if patch.bounds.meets(extent, 0) {
      parts.append(patch.items.filter_map(it => it.clip(segment)))
    }
  }

  parts
}

// Whether a point is within `reach` feet of the boundary, on either side of it.
pub fn Region.borders(self, point: Point, reach: u8) -> Bool {
  claim result == any i, corner in @outline {
    (Segment { from: corner, to: corner_after(@outline, i) }).is_near(point, reach)
  }

  any_is_near(@boundary, point, reach)
}

// A wire that's within the outline anywhere, however briefly, is found to touch the region.
pub proof fn no_overhang_is_missed(region: Region, wire: Segment, part: Int, whole: Int) {
  require 0 <= part <= whole and whole > 0
  require region.encloses(spot_along(wire, part, whole))

  about region.encloses(spot_along(wire, part, whole))
  claim region.touches(wire)

  spot = spot_along(wire, part, whole)
  prove every it in region.triangles {
    if is_inside(spot, it) { it.touches(wire) and it.bounds().meets(wire.bounds(), 0) }
  } by {
    if is_inside(spot, it) { a_wire_overhead_is_in_bounds(it, wire, part, whole) }
  }
}

pub fn Region.square_feet(self) -> F64 {
  F64(@triangles.sum(triangle => side(triangle.a, triangle.b, triangle.c))) / 2.0
}
