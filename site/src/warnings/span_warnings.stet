// The rules for a span: its length, what it passes over, and the wires that it meets.
import ../geometry { Point, Segment, distance_squared }
import ../guys/hindrance { wire_clearance }
import ../limits { Limits }
import ../line { Line, span_feet }
import ../site { Site }
import ./warning { Warning }
import ./warning_spec { has_its_span_warnings, meets_existing_line, meets_other_wires }

// A span may pass over this many feet of unmapped land, since rounding leaves slivers of it.
const sliver_feet = 5.0

// An end of the existing line that's at least this many feet from the tap is another pole.
const far_end_feet = 50

// These are for the span that feeds a pole.
pub fn span_warnings(line: Line, index: Size, site: Site, limits: Limits) -> List<Warning> {
  require 1 <= index < line.poles.size
  claim has_its_span_warnings(result, line.span_to(index), line, site, limits)
  claim result.all(it => it.subject() == :span)

  span = line.span_to(index)
  var warnings = List<Warning>()
  if is_too_long(span, limits) { warnings.push(:long_span(span_feet(span))) }
  if site.building_under(span) is some(name) { warnings.push(:over_building(name)) }
  if site.refuser_along(span) is some(owner) { warnings.push(:over_refused_land(owner)) }
  if clashes(line, index, site) { warnings.push(:clashing_wires) }
  if site.unmapped_feet(span) > sliver_feet { warnings.push(:unmapped_span) }
  warnings
}

pub fn is_too_long(span: Segment, limits: Limits) -> Bool {
  distance_squared(span.from, span.to) > limits.longest_span * limits.longest_span
}

fn clashes(line: Line, index: Size, site: Site) -> Bool {
  require 1 <= index < line.poles.size
  claim result == meets_other_wires(line.span_to(index), line, site)

  span = line.span_to(index)
  for other in 1..line.poles.size {
    wire = line.span_to(other)
    if span.crosses(wire) or ends_under(span, wire) or ends_under(wire, span) { return true }
  }

  clashes_with_existing_line(span, line.poles[0].at, site.existing_line)
}

fn clashes_with_existing_line(span: Segment, tap: Point, existing: Segment) -> Bool {
  claim result == meets_existing_line(span, tap, existing)

  if span.from != tap { return existing.passes_near(span, wire_clearance) }

  // The existing line is on the tap, so the tap's spans begin beside it and only have to get clear.
  existing.is_near(span.to, wire_clearance) or [existing.from, existing.to].any(end => {
    distance_squared(tap, end) >= far_end_feet * far_end_feet and span.is_near(end, wire_clearance)
  })
}

// Whether one of the span's poles stands under a wire that isn't attached to it.
pub fn ends_under(span: Segment, wire: Segment) -> Bool {
  [span.from, span.to].any(pole => {
    pole != wire.from and pole != wire.to and wire.is_near(pole, wire_clearance)
  })
}
