// The harms that a survey must never do, stated from the ground and not from the code's own tests.
// Each holds for every line, site and set of limits.
import ./geometry { distance_squared }
import ./geometry_proofs { is_inside, is_within, spot_along }
import ./limits { Limits }
import ./line { Line }
import ./pull { unbalanced_pull }
import ./site { Site }
import ./survey { Survey }

// No anchor is on a road or a driveway, or within three feet of its edge. That's measured from any
// spot on its center line, which is `part / whole` of the way along one of its stretches.
pub proof fn no_anchor_is_in_a_road(line: Line, site: Site, limits: Limits, part: Int, whole: Int) {
  require 0 <= part <= whole and whole > 0
  claim every station in Survey(line, site, limits).stations {
    every guy in station.bracing.guys() {
      every way in site.ways {
        every stretch in way.stretches {
          not is_within(spot_along(stretch, part, whole), guy.anchor, way.half_width + 3)
        }
      }
    }
  }
}

// If any spot on any span is over any piece of a parcel, that parcel is on the list exactly once.
pub proof fn no_wire_trespasses(line: Line, site: Site, limits: Limits, part: Int, whole: Int) {
  require 0 <= part <= whole and whole > 0
  claim every pole in 1..line.poles.size {
    every index, parcel in site.parcels {
      every piece in parcel.region.triangles {
        if is_inside(spot_along(line.span_to(pole), part, whole), piece) {
          Survey(line, site, limits).permissions.count(it => it.parcel == index) == 1
        }
      }
    }
  }
}

// If a pole or an anchor stands on any piece of a parcel, that parcel is on the list exactly once.
pub proof fn no_stake_trespasses(line: Line, site: Site, limits: Limits) {
  spec found = Survey(line, site, limits)
  claim every index, parcel in site.parcels {
    every piece in parcel.region.triangles {
      has_pole = line.poles.any(pole => piece.has(pole.at))
      has_anchor = found.stations.any(it => it.bracing.guys().any(guy => piece.has(guy.anchor)))
      if has_pole or has_anchor { found.permissions.count(it => it.parcel == index) == 1 }
    }
  }
}

// A line that's called ready to stake has no span over the limit, and no pole that's pulled past
// the limit without a guy.
pub proof fn ready_means_safe(line: Line, site: Site, limits: Limits) {
  claim if Survey(line, site, limits) returns found and found.warning_count() returns 0 {
    every pole, station in found.stations {
      is_braced = not station.bracing.guys().is_empty()
      span = distance_squared(line.poles[line.poles[pole].feeder].at, line.poles[pole].at)
      (is_braced or unbalanced_pull(line, pole, limits).pounds() <= limits.pole_limit)
        and (pole == 0 or span <= limits.longest_span * limits.longest_span)
    }
  }
}
