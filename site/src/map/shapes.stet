// The text of SVG paths and transforms.
import ../geometry { Point, Segment }

pub fn outline_path(corners: [Point]) -> Text {
  "M " + corners.map(corner => "{corner.x} {corner.y}").join(" L ") + " Z"
}

pub fn segments_path(segments: [Segment]) -> Text {
  segments.map(it => "M {it.from.x} {it.from.y} L {it.to.x} {it.to.y}").join(" ")
}

// Whatever has this transform is drawn round a point of the plan, in pixels.
pub fn pinned(at: Point, scale: F64) -> Text { "translate({at.x} {at.y}) scale({scale})" }

// Degrees clockwise from east.
pub fn heading(segment: Segment) -> F64 {
  F64(segment.to.y - segment.from.y).atan2(F64(segment.to.x - segment.from.x)).to_degrees()
}

// The turn at which a label runs along a segment, and isn't upside down.
pub fn upright_heading(segment: Segment) -> F64 {
  (heading(segment) + 90.0).floor_mod(180.0) - 90.0
}

// For a label at the middle of a segment, which runs along it.
pub fn pinned_along(segment: Segment, scale: F64) -> Text {
  "{pinned(segment.middle(), scale)} rotate({upright_heading(segment).to_fixed(1)})"
}
