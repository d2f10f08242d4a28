// All that's worked out for one pole: its span, its pull, its guys and what's wrong with it.
import ./geometry { Point, Segment, distance_squared }
import ./guys/bracing { Bracing, first_run_into }
import ./guys/guy { can_hold }
import ./guys/hindrance { Hindrance, is_well_placed, wire_clearance }
import ./limits { Limits }
import ./line { Line }
import ./pull { Force, unbalanced_pull }
import ./service { Service, serves }
import ./site { Site }

// A span may pass over this many feet of unmapped land, since rounding leaves slivers of it.
const sliver_feet = 5.0

// An end of the existing line that's at least this many feet from the tap is another pole.
const far_end_feet = 50

// A pole's role decides its hardware. Wires rest on pins at a straight or an angle pole, and are
// tied off at the others.
pub table Role | label: Str | ties_off: Bool {
  tap          | "Tap"      | true
  straight     | "Straight" | false
  angle        | "Angle"    | false
  corner       | "Corner"   | true
  branch       | "Branch"   | true
  end          | "End"      | true
}

// A warning about a span belongs to the pole that the span feeds, and one about a service wire to
// the pole with its transformer.
pub type Warning =
  | unguyed(Hindrance)
  | clashing_guys(other: Size)
  | misplaced(obstruction: Text)
  | unmapped_pole
  | unmapped_anchor
  | long_span(feet: Int)
  | over_building(name: Text)
  | over_refused_land(owner: Text)
  | clashing_wires
  | unmapped_span
  | refused_service(farm: Text, owner: Text)

fn Warning.is_about_a_span(self) -> Bool {
  self is (:long_span(_)
    | :over_building(_)
    | :over_refused_land(_)
    | :clashing_wires
    | :unmapped_span)
}

pub data Station {
  key index: Size,
  at: Point,
  role: Role,
  // The degrees by which the line turns here. It's none unless just two spans meet.
  turn: Int?,
  span: Segment?,
  pull: Force,
  bracing: Bracing,
  warnings: List<Warning>,
}

pub fn Station.is_unguyed(self) -> Bool { @warnings.any(warning => warning is :unguyed(_)) }

pub spec fn Station.has_clashing_guys(self) -> Bool {
  @warnings.any(warning => warning is :clashing_guys(_))
}

pub fn Station.has_span_warning(self) -> Bool {
  @warnings.any(warning => warning.is_about_a_span())
}

// `bracings` has every pole's, since one pole's guys can run into another's.
pub fn Station.new(
  line: Line,
  index: Size,
  bracings: [Bracing],
  site: Site,
  limits: Limits,
) -> Station {
  require index < line.poles.size == bracings.size
  claim result.index == index and result.at == line.poles[index].at
  claim result.span == if index > 0 { some(line.span_to(index)) } else { none }
  claim identical(result.pull, unbalanced_pull(line, index, limits))
  claim result.bracing == bracings[index]
  claim is_rightly_warned(result, line, site, limits)
  claim result.has_clashing_guys() == (first_run_into(bracings, index) is not none)

  at = line.poles[index].at
  pull = unbalanced_pull(line, index, limits)
  bracing = bracings[index]
  var warnings = List<Warning>()
  if bracing is :impossible(hindrance) { warnings.push(:unguyed(hindrance)) }
  if first_run_into(bracings, index) is some(other) { warnings.push(:clashing_guys(other)) }
  if site.obstruction_at(at) is some(name) { warnings.push(:misplaced(name)) }
  if not site.is_mapped(at) { warnings.push(:unmapped_pole) }
  if bracing.has_unmapped_anchor(site) { warnings.push(:unmapped_anchor) }
  if index > 0 { warnings.append(span_warnings(line, index, site, limits)) }
  warnings.append(service_warnings(line, index, site))

  span = if index > 0 { some(line.span_to(index)) } else { none }
  turn = turn_at(line, index)
  Station { index, at, role: role_of(line, index, turn), turn, span, pull, bracing, warnings }
}

// A pole that's pulled past the limit has guys that hold it, or else a warning. One that isn't has
// no guy. Every guy runs from this pole, and is well placed.
pub spec fn is_safe(station: Station, site: Site, limits: Limits) -> Bool {
  guys = station.bracing.guys()
  is_held = guys.size >= 1 and can_hold(guys, station.pull, limits)
  guys.all(guy => guy.load <= limits.guy_rating)
    and guys.all(guy => guy.pole == station.at and is_well_placed(guy, site))
    and if station.pull.pounds() > limits.pole_limit {
      is_held or station.is_unguyed()
    } else {
      station.bracing is :unneeded
    }
}

// A pole has each kind of warning if it has that fault, and not otherwise.
pub spec fn is_rightly_warned(station: Station, line: Line, site: Site, limits: Limits) -> Bool {
  warnings = station.warnings
  station.is_unguyed() == (station.bracing is :impossible(_))
    and warnings.any(it => it is :misplaced(_)) == (site.obstruction_at(station.at) is not none)
    and warnings.any(it => it is :unmapped_pole) != site.is_mapped(station.at)
    and warnings.any(it => it is :unmapped_anchor) == station.bracing.has_unmapped_anchor(site)
    and warnings.any(it => it is :refused_service(_, _))
      == has_refused_service(line, station.index, site)
    and if station.span is some(span) {
      has_its_span_warnings(warnings, span, line, site, limits)
    } else {
      not station.has_span_warning()
    }
}

spec fn has_its_span_warnings(
  warnings: [Warning],
  span: Segment,
  line: Line,
  site: Site,
  limits: Limits,
) -> Bool {
  warnings.any(it => it is :long_span(_)) == is_too_long(span, limits)
    and warnings.any(it => it is :over_building(_)) == site.has_building_under(span)
    and warnings.any(it => it is :over_refused_land(_)) == site.has_refusal_under(span)
    and warnings.any(it => it is :clashing_wires) == meets_other_wires(span, line, site)
    and warnings.any(it => it is :unmapped_span) == (site.unmapped_feet(span) > 5.0)
}

spec fn has_refused_service(line: Line, index: Size, site: Site) -> Bool {
  any farm in site.farms {
    service = Service(line, farm)
    service.pole == index and service.wire is some(wire) and site.has_refusal_under(wire)
  }
}

pub spec fn meets_other_wires(span: Segment, line: Line, site: Site) -> Bool {
  meets_existing_line(span, line.poles[0].at, site.existing_line)
    or any other in 1..line.poles.size {
      wire = line.span_to(other)
      span.crosses(wire) or ends_under(span, wire) or ends_under(wire, span)
    }
}

spec fn meets_existing_line(span: Segment, tap: Point, existing: Segment) -> Bool {
  if span.from == tap {
    existing.is_near(span.to, 5) or any end in [existing.from, existing.to] {
      distance_squared(tap, end) >= 50 * 50 and span.is_near(end, 5)
    }
  } else {
    existing.passes_near(span, 5)
  }
}

pub fn is_too_long(span: Segment, limits: Limits) -> Bool {
  distance_squared(span.from, span.to) > limits.longest_span * limits.longest_span
}

// A span is rounded up, so that one which is over the limit never looks as if it's within it.
pub fn span_feet(span: Segment) -> Int { span.length().ceil().to_int_clamped() }

fn span_warnings(line: Line, index: Size, site: Site, limits: Limits) -> List<Warning> {
  require 1 <= index < line.poles.size
  claim has_its_span_warnings(result, line.span_to(index), line, site, limits)
  claim result.all(it => it.is_about_a_span())

  span = line.span_to(index)
  var warnings = List<Warning>()
  if is_too_long(span, limits) { warnings.push(:long_span(span_feet(span))) }
  if site.building_under(span) is some(name) { warnings.push(:over_building(name)) }
  if site.refuser_along(span) is some(owner) { warnings.push(:over_refused_land(owner)) }
  if clashes(line, index, site) { warnings.push(:clashing_wires) }
  if site.unmapped_feet(span) > sliver_feet { warnings.push(:unmapped_span) }
  warnings
}

fn service_warnings(line: Line, index: Size, site: Site) -> List<Warning> {
  require index < line.poles.size
  claim result.all(it => it is :refused_service(_, _))
  claim result.any(it => it is :refused_service(_, _)) == has_refused_service(line, index, site)

  var warnings = List<Warning>()
  for farm in site.farms {
    if not serves(line, index, farm) { continue }
    if Service(line, farm).refuser(site) is some(owner) {
      warnings.push(:refused_service(farm.name, owner))
    }
  }

  warnings
}

fn clashes(line: Line, index: Size, site: Site) -> Bool {
  require 1 <= index < line.poles.size
  claim result == meets_other_wires(line.span_to(index), line, site)

  span = line.span_to(index)
  for other in 1..line.poles.size {
    wire = line.span_to(other)
    if span.crosses(wire) or ends_under(span, wire) or ends_under(wire, span) { return true }
  }

  clashes_with_existing_line(span, line.poles[0].at, site.existing_line)
}

fn clashes_with_existing_line(span: Segment, tap: Point, existing: Segment) -> Bool {
  claim result == meets_existing_line(span, tap, existing)

  if span.from != tap { return existing.passes_near(span, wire_clearance) }

  // The existing line is on the tap, so the tap's spans begin beside it and only have to get clear.
  existing.is_near(span.to, wire_clearance) or [existing.from, existing.to].any(end => {
    distance_squared(tap, end) >= far_end_feet * far_end_feet and span.is_near(end, wire_clearance)
  })
}

// Whether one of the span's poles stands under a wire that isn't attached to it.
fn ends_under(span: Segment, wire: Segment) -> Bool {
  [span.from, span.to].any(pole => {
    pole != wire.from and pole != wire.to and wire.is_near(pole, wire_clearance)
  })
}

fn turn_at(line: Line, index: Size) -> Int? {
  if index == 0 { return none }
  [back, ahead] = line.neighbors(index) else return none
  (from, at, to) = (line.poles[back].at, line.poles[index].at, line.poles[ahead].at)
  (arriving, leaving) = (Force.toward(from, at, 1.0), Force.toward(at, to, 1.0))
  cosine = (arriving.x * leaving.x + arriving.y * leaving.y).clamp(-1.0, 1.0)
  cosine.acos().to_degrees().round().to_int_clamped()
}

fn role_of(line: Line, index: Size, turn: Int?) -> Role {
  if index == 0 { return :tap }
  degrees = turn else return if line.neighbors(index).size == 1 { :end } else { :branch }
  if degrees <= 2 { :straight } else if degrees <= 30 { :angle } else { :corner }
}
