// When a pole has to have each warning. This says the rules over again, with their figures written
// out, so that one slip can't change both them and the claims about them.
import ../geometry { Point, Segment, distance_squared }
import ../guys/guy { can_hold }
import ../guys/hindrance { is_well_placed }
import ../limits { Limits }
import ../line { Line }
import ../service { Service }
import ../site { Site }
import ../station { Station }
import ./span_warnings { ends_under, is_too_long }
import ./warning { Warning }

// A pole that's pulled past the limit has guys that hold it, or else a warning. One that isn't has
// no guy. Every guy runs from this pole, and is well placed.
pub spec fn is_safe(station: Station, site: Site, limits: Limits) -> Bool {
  guys = station.bracing.guys()
  is_held = guys.size >= 1 and can_hold(guys, station.pull, limits)
  guys.all(guy => guy.load <= limits.guy_rating)
    and guys.all(guy => guy.pole == station.at and is_well_placed(guy, site))
    and if station.pull.pounds() > limits.pole_limit {
      is_held or station.is_unguyed()
    } else {
      station.bracing is :unneeded
    }
}

// A pole has each kind of warning if it has that fault, and not otherwise.
pub spec fn is_rightly_warned(station: Station, line: Line, site: Site, limits: Limits) -> Bool {
  warnings = station.warnings
  station.is_unguyed() == (station.bracing is :impossible(_))
    and warnings.any(it => it is :misplaced(_)) == (site.obstruction_at(station.at) is not none)
    and warnings.any(it => it is :unmapped_pole) != site.is_mapped(station.at)
    and warnings.any(it => it is :unmapped_anchor) == station.bracing.has_unmapped_anchor(site)
    and warnings.any(it => it is :refused_service(_, _))
      == has_refused_service(line, station.index, site)
    and if station.span is some(span) {
      has_its_span_warnings(warnings, span, line, site, limits)
    } else {
      not station.has_span_warning()
    }
}

pub spec fn has_its_span_warnings(
  warnings: [Warning],
  span: Segment,
  line: Line,
  site: Site,
  limits: Limits,
) -> Bool {
  warnings.any(it => it is :long_span(_)) == is_too_long(span, limits)
    and warnings.any(it => it is :over_building(_)) == site.has_building_under(span)
    and warnings.any(it => it is :over_refused_land(_)) == site.has_refusal_under(span)
    and warnings.any(it => it is :clashing_wires) == meets_other_wires(span, line, site)
    and warnings.any(it => it is :unmapped_span) == (site.unmapped_feet(span) > 5.0)
}

pub spec fn has_refused_service(line: Line, index: Size, site: Site) -> Bool {
  any farm in site.farms {
    service = Service(line, farm)
    service.pole == index and service.wire is some(wire) and site.has_refusal_under(wire)
  }
}

pub spec fn meets_other_wires(span: Segment, line: Line, site: Site) -> Bool {
  meets_existing_line(span, line.poles[0].at, site.existing_line)
    or any other in 1..line.poles.size {
      wire = line.span_to(other)
      span.crosses(wire) or ends_under(span, wire) or ends_under(wire, span)
    }
}

pub spec fn meets_existing_line(span: Segment, tap: Point, existing: Segment) -> Bool {
  if span.from == tap {
    existing.is_near(span.to, 5) or any end in [existing.from, existing.to] {
      distance_squared(tap, end) >= 50 * 50 and span.is_near(end, 5)
    }
  } else {
    existing.passes_near(span, 5)
  }
}
