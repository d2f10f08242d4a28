// The harms that a survey must never do, stated from the ground and not from the code's own tests.
// Each holds for every line, site and set of limits.
import ./geometry { Point, Segment, distance_squared }
import ./geometry_proofs { is_within, spot_along, spot_at }
import ./guys/guy { left_by }
import ./guys/hindrance { is_clear_of, is_foreign, is_well_placed, hazards_around }
import ./guys/search_spec { stand_at }
import ./limits { Limits }
import ./line { Line, Pole }
import ./outline_proofs { corner_after }
import ./passing_proofs { Shares, a_close_point_is_near, are_close, passing_misses_nothing }
import ./permissions { touches }
import ./pull { unbalanced_pull }
import ./region
import ./sheet/permission_list { requests }
import ./site { Site }
import ./survey { Survey }
import ./warnings/warning_spec { meets_other_wires }

// Every pole that's pulled past the limit has a guy or a warning, and no other has either. No guy
// is loaded past its rating.
pub proof fn no_pole_is_left_to_lean(line: Line, site: Site, limits: Limits) {
  spec found = Survey(line, site, limits)
  claim every pole in 0..line.poles.size {
    station = found.stations[pole]
    has_guy = not station.bracing.guys().is_empty()
    has_warning = station.warnings.any(it => it is :unguyed(_))
    is_overloaded = unbalanced_pull(line, pole, limits).pounds() > limits.pole_limit
    is_overloaded == (has_guy or has_warning)
      and station.bracing.guys().all(guy => guy.load <= limits.guy_rating)
  }
}

// A pole that has no warning for its guys is left with no more pull than a bare pole can take.
pub proof fn every_pole_is_held(line: Line, site: Site, limits: Limits) {
  claim every pole, station in Survey(line, site, limits).stations {
    left = left_by(station.bracing.guys(), unbalanced_pull(line, pole, limits))
    left.pounds() <= limits.pole_limit or station.warnings.any(it => it is :unguyed(_))
  }
}

// A pole whose lead is set is never guyed at another lead.
pub proof fn a_set_lead_is_kept(line: Line, site: Site, limits: Limits) {
  claim every pole, station in Survey(line, site, limits).stations {
    if line.poles[pole].lead is some(feet) and station.bracing is :guyed(guys, _) {
      stand_at(guys, F64(feet), line.poles[pole].at, unbalanced_pull(line, pole, limits), site.plan)
    }
  }
}

// No two poles are closer than 50 feet.
pub proof fn no_poles_crowd(line: Line) {
  claim every pole in 0..line.poles.size {
    every other in 0..pole {
      distance_squared(line.poles[pole].at, line.poles[other].at) >= 50 * 50
    }
  }
}

// Whether a point is more than three feet from the edge of every road, driveway and creek. That's
// measured from the spots that are `part / whole` of the way along each stretch of a center line.
spec fn is_off_the_ways(point: Point, site: Site, part: Int, whole: Int) -> Bool {
  every way in site.ways {
    every stretch in way.stretches {
      not is_within(spot_along(stretch, part, whole), point, way.half_width + 3)
    }
  }
}

// No anchor is on a road or a driveway, or within three feet of its edge.
pub proof fn no_anchor_is_in_a_road(line: Line, site: Site, limits: Limits, part: Int, whole: Int) {
  require 0 <= part <= whole and whole > 0
  claim every station in Survey(line, site, limits).stations {
    every guy in station.bracing.guys() { is_off_the_ways(guy.anchor, site, part, whole) }
  }
}

// No anchor is in a pond or a building, or on refused land.
pub proof fn no_anchor_is_where_it_is_barred(line: Line, site: Site, limits: Limits) {
  claim every station in Survey(line, site, limits).stations {
    every guy in station.bracing.guys() {
      site.obstacles.all(it => not it.region.encloses(spot_at(guy.anchor)))
        and site.parcels.all(it => not (it.is_refused and it.region.encloses(spot_at(guy.anchor))))
    }
  } by {
    prove every it in site.parcels {
      if it.region.encloses(spot_at(guy.anchor)) { it.region.touches(guy.path()) }
    } by {
      region.no_overhang_is_missed(it.region, guy.path(), 1, 1)
    }
  }
}

// Nor is an anchor within three feet of any spot on a refused parcel's boundary.
pub proof fn no_anchor_is_beside_refused_land(
  line: Line,
  site: Site,
  limits: Limits,
  part: Int,
  whole: Int,
) {
  require 0 <= part <= whole and whole > 0
  claim every station in Survey(line, site, limits).stations {
    every guy in station.bracing.guys() {
      every parcel in site.parcels {
        every i, corner in parcel.region.outline {
          edge = Segment { from: corner, to: corner_after(parcel.region.outline, i) }
          not (parcel.is_refused and is_within(spot_along(edge, part, whole), guy.anchor, 3))
        }
      }
    }
  }
}

// No spot on a guy is over a road, a driveway, a creek, a pond, a building or refused land.
pub proof fn no_guy_is_in_the_way(line: Line, site: Site, limits: Limits, shares: Shares) {
  require 0 <= shares.first <= shares.whole and shares.whole > 0
  claim every station in Survey(line, site, limits).stations {
    every guy in station.bracing.guys() {
      cable = Segment { from: station.at, to: guy.anchor }
      spot = spot_along(cable, shares.first, shares.whole)
      site.obstacles.all(it => not it.region.encloses(spot))
        and site.parcels.all(it => not (it.is_refused and it.region.encloses(spot)))
        and every way in site.ways {
          every stretch in way.stretches { not are_close(stretch, cable, shares, way.half_width) }
        }
    }
  } by {
    // The search tested the guy's path, which is this cable.
    prove guy.pole == station.at and is_well_placed(guy, site)
  }
}

// The straight wire from a pole's feeder to the pole. At the tap it has no length.
spec fn wire_to(line: Line, pole: Pole) -> Segment {
  require pole.feeder < line.poles.size

  Segment { from: line.poles[pole.feeder].at, to: pole.at }
}

// No spot on a guy is within five feet of a wire that isn't on its own pole. The existing line is
// on the tap.
pub proof fn no_guy_is_near_a_wire(line: Line, site: Site, limits: Limits, shares: Shares) {
  claim every pole, station in Survey(line, site, limits).stations {
    every guy in station.bracing.guys() {
      cable = Segment { from: line.poles[pole].at, to: guy.anchor }
      (pole == 0 or not are_close(site.existing_line, cable, shares, 5))
        and every fed in 1..line.poles.size {
          is_on_the_pole = fed == pole or line.poles[fed].feeder == pole
          is_on_the_pole or not are_close(wire_to(line, line.poles[fed]), cable, shares, 5)
        }
    }
  } by {
    // The guy is clear of the wires that were looked at, and can't reach the others.
    prove guy.runs_from(line.poles[pole].at) and is_clear_of(guy, hazards_around(line, pole, site))
    prove pole == 0 or not site.existing_line.passes_near(guy.path(), 5)
    prove every fed in 1..line.poles.size {
      if is_foreign(line, fed, pole) { not line.span_to(fed).passes_near(guy.path(), 5) }
    }
  }
}

// A lead of over 45 feet could reach the next pole, but no spot on its guy is within five feet of
// one.
pub proof fn no_long_guy_is_near_a_pole(
  line: Line,
  site: Site,
  limits: Limits,
  shares: Shares,
  pole: Size,
) {
  require pole < line.poles.size and line.poles[pole].lead is some(feet) and feet > 45
  claim every guy in Survey(line, site, limits).stations[pole].bracing.guys() {
    every other, it in line.poles {
      cable = Segment { from: line.poles[pole].at, to: guy.anchor }
      other == pole or not are_close(Segment { from: it.at, to: it.at }, cable, shares, 5)
    }
  } by {
    // The guy is clear of its neighbors, and any other pole ends a span that it's clear of.
    prove guy.runs_from(line.poles[pole].at) and is_clear_of(guy, hazards_around(line, pole, site))
    if line.are_joined(pole, other) {
      prove not guy.path().is_near(it.at, 5)
      if are_close(Segment { from: it.at, to: it.at }, guy.path(), shares, 5) {
        a_close_point_is_near(it.at, guy.path(), shares, 5)
      }
    } else if other != pole {
      fed = max(other, 1)
      prove is_foreign(line, fed, pole) and not line.span_to(fed).passes_near(guy.path(), 5)
      end = Shares { ..shares, first: if other == 0 { 0 } else { shares.whole } }
      prove not are_close(line.span_to(fed), guy.path(), end, 5)
    }
  }
}

// If any spot on a span or a guy is within a parcel's outline, that parcel is listed exactly once.
pub proof fn no_wire_trespasses(line: Line, site: Site, limits: Limits, part: Int, whole: Int) {
  require 0 <= part <= whole and whole > 0

  spec found = Survey(line, site, limits)
  claim every index, parcel in site.parcels {
    every pole in 1..line.poles.size {
      if parcel.region.encloses(spot_along(wire_to(line, line.poles[pole]), part, whole)) {
        found.permissions.count(it => it.parcel == index) == 1
      }
    }
  }

  claim every index, parcel in site.parcels {
    every station in found.stations {
      every guy in station.bracing.guys() {
        cable = Segment { from: station.at, to: guy.anchor }
        if parcel.region.encloses(spot_along(cable, part, whole)) {
          found.permissions.count(it => it.parcel == index) == 1
        }
      }
    }
  }
}

// If any spot between a farm's transformer and its meter is within a parcel's outline, that parcel
// is listed exactly once.
pub proof fn no_service_trespasses(line: Line, site: Site, limits: Limits, part: Int, whole: Int) {
  require 0 <= part <= whole and whole > 0

  spec found = Survey(line, site, limits)
  claim every i, farm in site.farms {
    every index, parcel in site.parcels {
      if found.services[i].pole is some(pole) {
        wire = Segment { from: line.poles[pole].at, to: farm.meter }
        if parcel.region.encloses(spot_along(wire, part, whole)) {
          found.permissions.count(it => it.parcel == index) == 1
        }
      }
    }
  }
}

// If a pole or an anchor stands within a parcel's outline, that parcel is listed exactly once.
pub proof fn no_stake_trespasses(line: Line, site: Site, limits: Limits) {
  spec found = Survey(line, site, limits)
  claim every index, parcel in site.parcels {
    land = parcel.region
    has_pole = line.poles.any(pole => land.encloses(spot_at(pole.at)))
    has_anchor = any station in found.stations {
      station.bracing.guys().any(guy => land.encloses(spot_at(guy.anchor)))
    }

    if has_pole or has_anchor { found.permissions.count(it => it.parcel == index) == 1 }
  }
}

// The list that people read has a row for each parcel that's needed and no other, and every row
// says what it's needed for. A parcel is known there by its number.
pub proof fn the_list_names_each_parcel_once(line: Line, site: Site, limits: Limits) {
  require every i, a in site.parcels {
    every j, b in site.parcels { i == j or a.number != b.number }
  }

  spec found = Survey(line, site, limits)
  claim if requests(found, line, site) returns rows {
    rows.all(row => not row.uses.is_empty()) and every index, parcel in site.parcels {
      rows.count(row => row.parcel == parcel.number)
        == found.permissions.count(it => it.parcel == index)
    }
  }
}

// What it means for a line to be called ready to stake, which it is when it has no warnings.
pub proof fn ready_means_safe(line: Line, site: Site, limits: Limits, part: Int, whole: Int) {
  require 0 <= part <= whole and whole > 0
  require Survey(line, site, limits).warning_count() == 0

  // No pole is pulled past the limit without a guy.
  claim every pole, station in Survey(line, site, limits).stations {
    is_braced = not station.bracing.guys().is_empty()
    is_braced or unbalanced_pull(line, pole, limits).pounds() <= limits.pole_limit
  }

  // No pole stands in or beside a road, a driveway or a creek, or in a pond or a building.
  claim every pole in line.poles {
    is_off_the_ways(pole.at, site, part, whole)
      and site.obstacles.all(it => not it.region.encloses(spot_at(pole.at)))
  }

  // No span is over the limit, and no spot on one is over a building or refused land.
  claim every pole in 1..line.poles.size {
    wire = wire_to(line, line.poles[pole])
    spot = spot_along(wire, part, whole)
    distance_squared(wire.from, wire.to) <= limits.longest_span * limits.longest_span
      and site.obstacles.all(it => not (it.kind == :building and it.region.encloses(spot)))
      and site.parcels.all(it => not (it.is_refused and it.region.encloses(spot)))
  }

  // Every farm has a pole within 45 feet of its meter.
  claim every farm in site.farms {
    any pole in line.poles { distance_squared(pole.at, farm.meter) <= 45 * 45 }
  }
}

// On a line that's ready to stake, every farm has a service wire, and no spot on it is over refused
// land.
pub proof fn ready_means_no_refused_service(
  line: Line,
  site: Site,
  limits: Limits,
  part: Int,
  whole: Int,
) {
  require 0 <= part <= whole and whole > 0
  require Survey(line, site, limits).warning_count() == 0

  spec found = Survey(line, site, limits)
  claim found.services.all(it => it.pole is not none)
  claim every i, farm in site.farms {
    every parcel in site.parcels {
      if found.services[i].pole is some(pole) and parcel.is_refused {
        wire = Segment { from: line.poles[pole].at, to: farm.meter }
        not parcel.region.encloses(spot_along(wire, part, whole))
      }
    }
  } by {
    if found.services[i].pole is some(serving) {
      prove found.stations[serving].warnings.is_empty()
      prove not site.has_refusal_under(Segment { from: line.poles[serving].at, to: farm.meter })
    }
  }
}

// Whether a point stands on a parcel that's on the permission list.
spec fn is_on_listed_land(point: Point, found: Survey, site: Site) -> Bool {
  any index, parcel in site.parcels {
    parcel.region.has(point) and found.permissions.count(it => it.parcel == index) == 1
  }
}

// On a line that's ready to stake, there's someone to ask about every pole and every anchor.
pub proof fn ready_means_on_listed_land(line: Line, site: Site, limits: Limits) {
  require Survey(line, site, limits).warning_count() == 0

  spec found = Survey(line, site, limits)
  claim every i, pole in line.poles { is_on_listed_land(pole.at, found, site) } by {
    prove found.stations[i].warnings.is_empty() and site.is_mapped(pole.at)
    prove every parcel in site.parcels {
      if parcel.region.has(pole.at) { touches(found.stations[i], parcel.region) }
    }
  }

  claim every station in found.stations {
    every guy in station.bracing.guys() { is_on_listed_land(guy.anchor, found, site) }
  } by {
    prove station.warnings.is_empty() and site.is_mapped(guy.anchor)
    prove every parcel in site.parcels {
      if parcel.region.has(guy.anchor) { touches(station, parcel.region) }
    }
  }
}

// On a line that's ready to stake, two spans come within five feet only if they share a pole.
pub proof fn ready_means_untangled(line: Line, site: Site, limits: Limits, shares: Shares) {
  require Survey(line, site, limits).warning_count() == 0
  claim every pole in 1..line.poles.size {
    every other in 1..line.poles.size {
      (a, b) = (wire_to(line, line.poles[pole]), wire_to(line, line.poles[other]))
      share_a_pole = a.from == b.from or a.from == b.to or a.to == b.from or a.to == b.to
      share_a_pole or not are_close(a, b, shares, 5)
    }
  } by {
    prove Survey(line, site, limits).stations[pole].warnings.is_empty()
    prove not meets_other_wires(line.span_to(pole), line, site)
    prove line.span_to(pole) == wire_to(line, line.poles[pole])
    if are_close(line.span_to(pole), line.span_to(other), shares, 5) {
      passing_misses_nothing(line.span_to(pole), line.span_to(other), shares, 5)
    }
  }
}

// On a line that's ready to stake, only the tap's spans come within five feet of the existing line.
pub proof fn ready_means_off_the_existing_line(
  line: Line,
  site: Site,
  limits: Limits,
  shares: Shares,
) {
  require Survey(line, site, limits).warning_count() == 0
  claim every pole in 1..line.poles.size {
    wire = wire_to(line, line.poles[pole])
    line.poles[pole].feeder == 0 or not are_close(site.existing_line, wire, shares, 5)
  } by {
    prove Survey(line, site, limits).stations[pole].warnings.is_empty()
    prove not meets_other_wires(line.span_to(pole), line, site)
  }
}

// Nor does even a tap's span have its far pole that close to the existing line, or come that close
// to an end of it that's 50 feet or more from the tap.
pub proof fn ready_means_leaving_the_existing_line(
  line: Line,
  site: Site,
  limits: Limits,
  part: Int,
  whole: Int,
) {
  require 0 <= part <= whole and whole > 0
  require Survey(line, site, limits).warning_count() == 0

  spec existing = site.existing_line
  claim every pole in 1..line.poles.size {
    wire = wire_to(line, line.poles[pole])
    if line.poles[pole].feeder == 0 {
      not is_within(spot_along(existing, part, whole), wire.to, 5)
        and every end in [existing.from, existing.to] {
          distance_squared(line.poles[0].at, end) < 50 * 50
            or not is_within(spot_along(wire, part, whole), end, 5)
        }
    }
  } by {
    prove Survey(line, site, limits).stations[pole].warnings.is_empty()
    prove not meets_other_wires(line.span_to(pole), line, site)
  }
}

// On a line that's ready to stake, no two poles' guys come within five feet of each other.
pub proof fn ready_means_guys_apart(line: Line, site: Site, limits: Limits, shares: Shares) {
  require Survey(line, site, limits).warning_count() == 0

  spec stations = Survey(line, site, limits).stations
  claim every pole, station in stations {
    every other, rival in stations {
      every guy in station.bracing.guys() {
        every theirs in rival.bracing.guys() {
          a = Segment { from: station.at, to: guy.anchor }
          b = Segment { from: rival.at, to: theirs.anchor }
          pole == other or not are_close(a, b, shares, 5)
        }
      }
    }
  } by {
    prove station.warnings.is_empty()
    prove pole == other or not station.bracing.runs_into(rival.bracing)
    prove guy.pole == station.at and theirs.pole == rival.at
  }
}
