// What's promised of a line that's called ready to stake, which it is when it has no warnings.
import ../geometry { Point, Segment, distance_squared }
import ../geometry_proofs { is_within, spot_along, spot_at }
import ../limits { Limits }
import ../line { Line }
import ../passing_proofs { Shares, are_close, passing_misses_nothing }
import ../permissions { touches }
import ../pull { unbalanced_pull }
import ../site { Site }
import ../survey { Survey }
import ../warnings/warning_spec { meets_other_wires }
import ./terms { is_off_the_ways, wire_to }

// No pole is pulled past the limit without a guy.
pub proof fn ready_means_guyed(line: Line, site: Site, limits: Limits) {
  require Survey(line, site, limits).warning_count() == 0
  claim every pole, station in Survey(line, site, limits).stations {
    is_braced = not station.bracing.guys().is_empty()
    is_braced or unbalanced_pull(line, pole, limits).pounds() <= limits.pole_limit
  }
}

// No two poles' guys come within five feet of each other.
pub proof fn ready_means_guys_apart(line: Line, site: Site, limits: Limits, shares: Shares) {
  require Survey(line, site, limits).warning_count() == 0

  spec stations = Survey(line, site, limits).stations
  claim every pole, station in stations {
    every other, rival in stations {
      every guy in station.bracing.guys() {
        every theirs in rival.bracing.guys() {
          a = Segment { from: station.at, to: guy.anchor }
          b = Segment { from: rival.at, to: theirs.anchor }
          pole == other or not are_close(a, b, shares, 5)
        }
      }
    }
  } by {
    prove station.warnings.is_empty()
    prove pole == other or not station.bracing.runs_into(rival.bracing)
    prove guy.pole == station.at and theirs.pole == rival.at
  }
}

// No pole stands in or beside a road, a driveway or a creek, or in a pond or a building.
pub proof fn ready_means_poles_on_open_ground(
  line: Line,
  site: Site,
  limits: Limits,
  part: Int,
  whole: Int,
) {
  require 0 <= part <= whole and whole > 0
  require Survey(line, site, limits).warning_count() == 0
  claim every pole in line.poles {
    is_off_the_ways(pole.at, site, part, whole)
      and site.obstacles.all(it => not it.region.encloses(spot_at(pole.at)))
  }
}

// Whether a point stands on a parcel that's on the permission list.
spec fn is_on_listed_land(point: Point, found: Survey, site: Site) -> Bool {
  any index, parcel in site.parcels {
    parcel.region.has(point) and found.permissions.count(it => it.parcel == index) == 1
  }
}

// There's someone to ask about every pole and every anchor.
pub proof fn ready_means_on_listed_land(line: Line, site: Site, limits: Limits) {
  require Survey(line, site, limits).warning_count() == 0

  spec found = Survey(line, site, limits)
  claim every i, pole in line.poles { is_on_listed_land(pole.at, found, site) } by {
    prove found.stations[i].warnings.is_empty() and site.is_mapped(pole.at)
    prove every parcel in site.parcels {
      if parcel.region.has(pole.at) { touches(found.stations[i], parcel.region) }
    }
  }

  claim every station in found.stations {
    every guy in station.bracing.guys() { is_on_listed_land(guy.anchor, found, site) }
  } by {
    prove station.warnings.is_empty() and site.is_mapped(guy.anchor)
    prove every parcel in site.parcels {
      if parcel.region.has(guy.anchor) { touches(station, parcel.region) }
    }
  }
}

// No span is over the limit, and no spot on one is over a building or refused land.
pub proof fn ready_means_spans_allowed(
  line: Line,
  site: Site,
  limits: Limits,
  part: Int,
  whole: Int,
) {
  require 0 <= part <= whole and whole > 0
  require Survey(line, site, limits).warning_count() == 0
  claim every pole in 1..line.poles.size {
    wire = wire_to(line, line.poles[pole])
    spot = spot_along(wire, part, whole)
    distance_squared(wire.from, wire.to) <= limits.longest_span * limits.longest_span
      and site.obstacles.all(it => not (it.kind == :building and it.region.encloses(spot)))
      and site.parcels.all(it => not (it.is_refused and it.region.encloses(spot)))
  }
}

// Two spans come within five feet only if they share a pole.
pub proof fn ready_means_spans_apart(line: Line, site: Site, limits: Limits, shares: Shares) {
  require Survey(line, site, limits).warning_count() == 0
  claim every pole in 1..line.poles.size {
    every other in 1..line.poles.size {
      (a, b) = (wire_to(line, line.poles[pole]), wire_to(line, line.poles[other]))
      share_a_pole = a.from == b.from or a.from == b.to or a.to == b.from or a.to == b.to
      share_a_pole or not are_close(a, b, shares, 5)
    }
  } by {
    prove Survey(line, site, limits).stations[pole].warnings.is_empty()
    prove not meets_other_wires(line.span_to(pole), line, site)
    prove line.span_to(pole) == wire_to(line, line.poles[pole])
    if are_close(line.span_to(pole), line.span_to(other), shares, 5) {
      passing_misses_nothing(line.span_to(pole), line.span_to(other), shares, 5)
    }
  }
}

// Only the tap's spans come within five feet of the existing line.
pub proof fn ready_means_off_the_existing_line(
  line: Line,
  site: Site,
  limits: Limits,
  shares: Shares,
) {
  require Survey(line, site, limits).warning_count() == 0
  claim every pole in 1..line.poles.size {
    wire = wire_to(line, line.poles[pole])
    line.poles[pole].feeder == 0 or not are_close(site.existing_line, wire, shares, 5)
  } by {
    prove Survey(line, site, limits).stations[pole].warnings.is_empty()
    prove not meets_other_wires(line.span_to(pole), line, site)
  }
}

// Nor does even a tap's span have its far pole that close to the existing line, or come that close
// to an end of it that's 50 feet or more from the tap.
pub proof fn ready_means_leaving_the_existing_line(
  line: Line,
  site: Site,
  limits: Limits,
  part: Int,
  whole: Int,
) {
  require 0 <= part <= whole and whole > 0
  require Survey(line, site, limits).warning_count() == 0

  spec existing = site.existing_line
  claim every pole in 1..line.poles.size {
    wire = wire_to(line, line.poles[pole])
    if line.poles[pole].feeder == 0 {
      not is_within(spot_along(existing, part, whole), wire.to, 5)
        and every end in [existing.from, existing.to] {
          distance_squared(line.poles[0].at, end) < 50 * 50
            or not is_within(spot_along(wire, part, whole), end, 5)
        }
    }
  } by {
    prove Survey(line, site, limits).stations[pole].warnings.is_empty()
    prove not meets_other_wires(line.span_to(pole), line, site)
  }
}

// Every farm has a pole within 45 feet of its meter.
pub proof fn ready_means_farms_reached(line: Line, site: Site, limits: Limits) {
  require Survey(line, site, limits).warning_count() == 0
  claim every farm in site.farms {
    any pole in line.poles { distance_squared(pole.at, farm.meter) <= 45 * 45 }
  }
}

// Every farm has a service wire, and no spot on it is over refused land.
pub proof fn ready_means_no_refused_service(
  line: Line,
  site: Site,
  limits: Limits,
  part: Int,
  whole: Int,
) {
  require 0 <= part <= whole and whole > 0
  require Survey(line, site, limits).warning_count() == 0

  spec found = Survey(line, site, limits)
  claim found.services.all(it => it.pole is not none)
  claim every i, farm in site.farms {
    every parcel in site.parcels {
      if found.services[i].pole is some(pole) and parcel.is_refused {
        wire = Segment { from: line.poles[pole].at, to: farm.meter }
        not parcel.region.encloses(spot_along(wire, part, whole))
      }
    }
  } by {
    if found.services[i].pole is some(serving) {
      prove found.stations[serving].warnings.is_empty()
      prove not site.has_refusal_under(Segment { from: line.poles[serving].at, to: farm.meter })
    }
  }
}
