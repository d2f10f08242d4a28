// What's promised of guys and their anchors.
import ../geometry { Segment }
import ../geometry_proofs { is_within, spot_along, spot_at }
import ../guys/guy { left_by }
import ../guys/hindrance {
  Hazard, hazards_around, is_clear_of, is_foreign, is_well_placed, may_hinder,
}
import ../guys/search_spec { stand_at }
import ../limits { Limits }
import ../line { Line }
import ../outline_proofs { corner_after }
import ../passing_proofs { Shares, a_close_point_is_near, are_close }
import ../pull { unbalanced_pull }
import ../region
import ../site { Site }
import ../survey { Survey }
import ./terms { is_off_the_ways, wire_to }

// Every pole that's pulled past the limit has a guy or a warning, and no other has either. No guy
// is loaded past its rating.
pub proof fn no_pole_is_left_to_lean(line: Line, site: Site, limits: Limits) {
  spec found = Survey(line, site, limits)
  claim every pole in 0..line.poles.size {
    station = found.stations[pole]
    has_guy = not station.bracing.guys().is_empty()
    has_warning = station.warnings.any(it => it is :unguyed(_))
    is_overloaded = unbalanced_pull(line, pole, limits).pounds() > limits.pole_limit
    is_overloaded == (has_guy or has_warning)
      and station.bracing.guys().all(guy => guy.load <= limits.guy_rating)
  }
}

// A pole that has no warning for its guys is left with no more pull than a bare pole can take.
pub proof fn every_pole_is_held(line: Line, site: Site, limits: Limits) {
  claim every pole, station in Survey(line, site, limits).stations {
    left = left_by(station.bracing.guys(), unbalanced_pull(line, pole, limits))
    left.pounds() <= limits.pole_limit or station.warnings.any(it => it is :unguyed(_))
  }
}

// A pole whose lead is set is never guyed at another lead.
pub proof fn a_set_lead_is_kept(line: Line, site: Site, limits: Limits) {
  claim every pole, station in Survey(line, site, limits).stations {
    if line.poles[pole].lead is some(feet) and station.bracing is :guyed(guys, _) {
      stand_at(guys, F64(feet), line.poles[pole].at, unbalanced_pull(line, pole, limits), site.plan)
    }
  }
}

// No anchor is on a road or a driveway, or within three feet of its edge.
pub proof fn no_anchor_is_in_a_road(line: Line, site: Site, limits: Limits, part: Int, whole: Int) {
  require 0 <= part <= whole and whole > 0
  claim every station in Survey(line, site, limits).stations {
    every guy in station.bracing.guys() { is_off_the_ways(guy.anchor, site, part, whole) }
  }
}

// Nor is an anchor within three feet of any spot on a refused parcel's boundary.
pub proof fn no_anchor_is_beside_refused_land(
  line: Line,
  site: Site,
  limits: Limits,
  part: Int,
  whole: Int,
) {
  require 0 <= part <= whole and whole > 0
  claim every station in Survey(line, site, limits).stations {
    every guy in station.bracing.guys() {
      every parcel in site.parcels {
        every i, corner in parcel.region.outline {
          edge = Segment { from: corner, to: corner_after(parcel.region.outline, i) }
          not (parcel.is_refused and is_within(spot_along(edge, part, whole), guy.anchor, 3))
        }
      }
    }
  }
}

// No anchor is in a pond or a building, or on refused land.
pub proof fn no_anchor_is_where_it_is_barred(line: Line, site: Site, limits: Limits) {
  claim every station in Survey(line, site, limits).stations {
    every guy in station.bracing.guys() {
      site.obstacles.all(it => not it.region.encloses(spot_at(guy.anchor)))
        and site.parcels.all(it => not (it.is_refused and it.region.encloses(spot_at(guy.anchor))))
    }
  } by {
    prove every it in site.parcels {
      if it.region.encloses(spot_at(guy.anchor)) { it.region.touches(guy.path()) }
    } by {
      region.no_overhang_is_missed(it.region, guy.path(), 1, 1)
    }
  }
}

// No spot on a guy is over a road, a driveway, a creek, a pond, a building or refused land.
pub proof fn no_guy_is_in_the_way(line: Line, site: Site, limits: Limits, shares: Shares) {
  require 0 <= shares.first <= shares.whole and shares.whole > 0
  claim every station in Survey(line, site, limits).stations {
    every guy in station.bracing.guys() {
      cable = Segment { from: station.at, to: guy.anchor }
      spot = spot_along(cable, shares.first, shares.whole)
      site.obstacles.all(it => not it.region.encloses(spot))
        and site.parcels.all(it => not (it.is_refused and it.region.encloses(spot)))
        and every way in site.ways {
          every stretch in way.stretches { not are_close(stretch, cable, shares, way.half_width) }
        }
    }
  } by {
    // The search tested the guy's path, which is this cable.
    prove guy.pole == station.at and is_well_placed(guy, site)
  }
}

// No spot on a guy is within five feet of a wire that isn't on its own pole. The existing line is
// on the tap.
pub proof fn no_guy_is_near_a_wire(line: Line, site: Site, limits: Limits, shares: Shares) {
  claim every pole, station in Survey(line, site, limits).stations {
    every guy in station.bracing.guys() {
      cable = Segment { from: line.poles[pole].at, to: guy.anchor }
      (pole == 0 or not are_close(site.existing_line, cable, shares, 5))
        and every fed in 1..line.poles.size {
          is_on_the_pole = fed == pole or line.poles[fed].feeder == pole
          is_on_the_pole or not are_close(wire_to(line, line.poles[fed]), cable, shares, 5)
        }
    }
  } by {
    // The guy is clear of the wires that were looked at, and can't reach the others.
    prove guy.runs_from(line.poles[pole].at) and is_clear_of(guy, hazards_around(line, pole, site))
    if pole > 0 {
      prove hazards_around(line, pole, site).has(:existing_line(site.existing_line))
      prove not Hazard.existing_line(site.existing_line).is_near(guy)
      prove not site.existing_line.passes_near(guy.path(), 5)
    }

    prove every fed in 1..line.poles.size {
      if is_foreign(line, fed, pole) { not line.span_to(fed).passes_near(guy.path(), 5) }
    } by {
      if is_foreign(line, fed, pole) and line.span_to(fed).may_pass_near(guy.path(), 5) {
        prove may_hinder(line.span_to(fed), line.poles[pole].at)
        prove hazards_around(line, pole, site).has(:span(fed, line.span_to(fed)))
      }
    }
  }
}

// A lead of over 45 feet could reach the next pole, but no spot on its guy is within five feet of
// one.
pub proof fn no_long_guy_is_near_a_pole(
  line: Line,
  site: Site,
  limits: Limits,
  shares: Shares,
  pole: Size,
) {
  require pole < line.poles.size and line.poles[pole].lead is some(feet) and feet > 45
  claim every guy in Survey(line, site, limits).stations[pole].bracing.guys() {
    every other, it in line.poles {
      cable = Segment { from: line.poles[pole].at, to: guy.anchor }
      other == pole or not are_close(Segment { from: it.at, to: it.at }, cable, shares, 5)
    }
  } by {
    // The guy is clear of its neighbors, and any other pole ends a span that it's clear of.
    prove guy.runs_from(line.poles[pole].at) and is_clear_of(guy, hazards_around(line, pole, site))
    if line.are_joined(pole, other) {
      prove not guy.path().is_near(it.at, 5)
      if are_close(Segment { from: it.at, to: it.at }, guy.path(), shares, 5) {
        a_close_point_is_near(it.at, guy.path(), shares, 5)
      }
    } else if other != pole {
      fed = max(other, 1)
      prove is_foreign(line, fed, pole) and not line.span_to(fed).passes_near(guy.path(), 5)
      end = Shares { ..shares, first: if other == 0 { 0 } else { shares.whole } }
      prove not are_close(line.span_to(fed), guy.path(), end, 5)
    }
  }
}
