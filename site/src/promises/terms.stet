// The files in this folder have the harms that a survey must never do, for every line, site and set
// of limits. They're stated from the ground, and not from the code's own tests. Each file follows a
// heading of README.md's "What's proved", in its order, and this one has the terms that they share.
import ../geometry { Point, Segment }
import ../geometry_proofs { is_within, spot_along }
import ../line { Line, Pole }
import ../site { Site }

// Whether a point is more than three feet from the edge of every road, driveway and creek. That's
// measured from the spots that are `part / whole` of the way along each stretch of a center line.
pub spec fn is_off_the_ways(point: Point, site: Site, part: Int, whole: Int) -> Bool {
  every way in site.ways {
    every stretch in way.stretches {
      not is_within(spot_along(stretch, part, whole), point, way.half_width + 3)
    }
  }
}

// The straight wire from a pole's feeder to the pole. At the tap it has no length.
pub spec fn wire_to(line: Line, pole: Pole) -> Segment {
  require pole.feeder < line.poles.size

  Segment { from: line.poles[pole.feeder].at, to: pole.at }
}
