// Outlines as a map has them, which may run either way round and needn't be sound.
import ./geometry { Point, Segment, side }
import ./region { Region, edges_of }

pub type Flaw = no_area | meets_itself

// The ground within a ring of corners, some of which may be doubled or in line.
pub fn region_within(ring: [Point]) -> Region fails Flaw {
  var corners = List<Point>()
  for i, corner in ring {
    if corner != ring[(i + 1) % ring.size] { corners.push(corner) }
  }

  if corners.all(corner => side(corners[0], corners[1], corner) == 0) { fail Flaw.no_area }

  edges = edges_of(corners)
  if meets_itself(edges) { fail Flaw.meets_itself }
  is_clockwise = edges.sum(edge => side(corners[0], edge.from, edge.to)) > 0
  Region(if is_clockwise { corners } else { corners.reversed() })
}

// Only edges that follow one another may touch. One that doubles back is found as well, since it
// ends on the edge that it follows, or runs over the end of the one before that.
fn meets_itself(edges: [Segment]) -> Bool {
  for i, edge in edges {
    for j in i + 2..edges.size - Int(i == 0) {
      if edge.passes_near(edges[j], 0) { return true }
    }
  }

  false
}
