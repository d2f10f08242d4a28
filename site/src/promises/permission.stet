// What's promised of the permission list.
import ../geometry { Segment }
import ../geometry_proofs { spot_along, spot_at }
import ../limits { Limits }
import ../line { Line }
import ../sheet/permission_list { requests }
import ../site { Site }
import ../survey { Survey }
import ./terms { wire_to }

// If a pole or an anchor stands within a parcel's outline, that parcel is listed exactly once.
pub proof fn no_stake_trespasses(line: Line, site: Site, limits: Limits) {
  spec found = Survey(line, site, limits)
  claim every index, parcel in site.parcels {
    land = parcel.region
    has_pole = line.poles.any(pole => land.encloses(spot_at(pole.at)))
    has_anchor = any station in found.stations {
      station.bracing.guys().any(guy => land.encloses(spot_at(guy.anchor)))
    }

    if has_pole or has_anchor { found.permissions.count(it => it.parcel == index) == 1 }
  }
}

// If any spot on a span or a guy is within a parcel's outline, that parcel is listed exactly once.
pub proof fn no_wire_trespasses(line: Line, site: Site, limits: Limits, part: Int, whole: Int) {
  require 0 <= part <= whole and whole > 0

  spec found = Survey(line, site, limits)
  claim every index, parcel in site.parcels {
    every pole in 1..line.poles.size {
      if parcel.region.encloses(spot_along(wire_to(line, line.poles[pole]), part, whole)) {
        found.permissions.count(it => it.parcel == index) == 1
      }
    }
  }

  claim every index, parcel in site.parcels {
    every station in found.stations {
      every guy in station.bracing.guys() {
        cable = Segment { from: station.at, to: guy.anchor }
        if parcel.region.encloses(spot_along(cable, part, whole)) {
          found.permissions.count(it => it.parcel == index) == 1
        }
      }
    }
  }
}

// If any spot between a farm's transformer and its meter is within a parcel's outline, that parcel
// is listed exactly once.
pub proof fn no_service_trespasses(line: Line, site: Site, limits: Limits, part: Int, whole: Int) {
  require 0 <= part <= whole and whole > 0

  spec found = Survey(line, site, limits)
  claim every i, farm in site.farms {
    every index, parcel in site.parcels {
      if found.services[i].pole is some(pole) {
        wire = Segment { from: line.poles[pole].at, to: farm.meter }
        if parcel.region.encloses(spot_along(wire, part, whole)) {
          found.permissions.count(it => it.parcel == index) == 1
        }
      }
    }
  }
}

// The list that people read has a row for each parcel that's needed and no other, and every row
// says what it's needed for. A parcel is known there by its number.
pub proof fn the_list_names_each_parcel_once(line: Line, site: Site, limits: Limits) {
  require every i, a in site.parcels {
    every j, b in site.parcels { i == j or a.number != b.number }
  }

  spec found = Survey(line, site, limits)
  claim if requests(found, line, site) returns rows {
    rows.all(row => not row.uses.is_empty()) and every index, parcel in site.parcels {
      rows.count(row => row.parcel == parcel.number)
        == found.permissions.count(it => it.parcel == index)
    }
  }
}
