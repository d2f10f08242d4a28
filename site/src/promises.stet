// The harms that a survey must never do, stated from the ground and not from the code's own tests.
// Each holds for every line, site and set of limits.
import ./geometry { Segment, distance_squared }
import ./geometry_proofs { is_within, spot_along, spot_at }
import ./limits { Limits }
import ./line { Line, Pole }
import ./pull { unbalanced_pull }
import ./site { Site }
import ./survey { Survey }

// No anchor is on a road or a driveway, or within three feet of its edge. That's measured from any
// spot on its center line, which is `part / whole` of the way along one of its stretches.
pub proof fn no_anchor_is_in_a_road(line: Line, site: Site, limits: Limits, part: Int, whole: Int) {
  require 0 <= part <= whole and whole > 0
  claim every station in Survey(line, site, limits).stations {
    every guy in station.bracing.guys() {
      every way in site.ways {
        every stretch in way.stretches {
          not is_within(spot_along(stretch, part, whole), guy.anchor, way.half_width + 3)
        }
      }
    }
  }
}

// The straight wire from a pole's feeder to the pole. At the tap it has no length.
spec fn wire_to(line: Line, pole: Pole) -> Segment {
  require pole.feeder < line.poles.size

  Segment { from: line.poles[pole.feeder].at, to: pole.at }
}

// If any spot on a span or a guy is within a parcel's outline, that parcel is listed exactly once.
pub proof fn no_wire_trespasses(line: Line, site: Site, limits: Limits, part: Int, whole: Int) {
  require 0 <= part <= whole and whole > 0

  spec found = Survey(line, site, limits)
  claim every index, parcel in site.parcels {
    every pole in 1..line.poles.size {
      if parcel.region.encloses(spot_along(wire_to(line, line.poles[pole]), part, whole)) {
        found.permissions.count(it => it.parcel == index) == 1
      }
    }
  }

  claim every index, parcel in site.parcels {
    every station in found.stations {
      every guy in station.bracing.guys() {
        cable = Segment { from: station.at, to: guy.anchor }
        if parcel.region.encloses(spot_along(cable, part, whole)) {
          found.permissions.count(it => it.parcel == index) == 1
        }
      }
    }
  }
}

// If a pole or an anchor stands within a parcel's outline, that parcel is listed exactly once.
pub proof fn no_stake_trespasses(line: Line, site: Site, limits: Limits) {
  spec found = Survey(line, site, limits)
  claim every index, parcel in site.parcels {
    land = parcel.region
    has_pole = line.poles.any(pole => land.encloses(spot_at(pole.at)))
    has_anchor = any station in found.stations {
      station.bracing.guys().any(guy => land.encloses(spot_at(guy.anchor)))
    }

    if has_pole or has_anchor { found.permissions.count(it => it.parcel == index) == 1 }
  }
}

// A line that's called ready to stake has no span over the limit, and no pole that's pulled past
// the limit without a guy.
pub proof fn ready_means_safe(line: Line, site: Site, limits: Limits) {
  claim if Survey(line, site, limits) returns found and found.warning_count() returns 0 {
    every pole, station in found.stations {
      is_braced = not station.bracing.guys().is_empty()
      span = distance_squared(line.poles[line.poles[pole].feeder].at, line.poles[pole].at)
      (is_braced or unbalanced_pull(line, pole, limits).pounds() <= limits.pole_limit)
        and (pole == 0 or span <= limits.longest_span * limits.longest_span)
    }
  }
}
