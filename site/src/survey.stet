// Everything that follows from a line, a site and the crew's limits. The map and the lists are all
// drawn from one survey, so they can't disagree.
import ./guys/bracing { first_run_into }
import ./guys/search { brace, bracings_of }
import ./guys/search_spec { can_be_guyed }
import ./guys/situation { situation_at }
import ./limits { Limits }
import ./line { Line }
import ./permissions { Permission, is_itemized, is_needed, permissions_for }
import ./pull { unbalanced_pull }
import ./service { Service, reaches }
import ./site { Site }
import ./station { Station }
import ./warnings/warning_spec { is_rightly_warned, is_safe }

pub data Survey { stations: List<Station>, permissions: List<Permission>, services: List<Service> }

pub fn Survey.new(line: Line, site: Site, limits: Limits) -> Survey {
  // There's a station for each pole, with that pole's span and pull, and a guy or a warning.
  claim result.stations.size == line.poles.size
  claim every i, station in result.stations {
    station.index == i
      and station.at == line.poles[i].at
      and station.span == (if i > 0 { some(line.span_to(i)) } else { none })
      and identical(station.pull, unbalanced_pull(line, i, limits))
      and station.bracing == brace(situation_at(line, i, site, limits), site, limits)
      and is_safe(station, site, limits)
  }

  // Every fault has its warning, and there's no warning without a fault.
  claim every station in result.stations { is_rightly_warned(station, line, site, limits) }
  claim every i, station in result.stations {
    if station.is_unguyed() {
      not can_be_guyed(situation_at(line, i, site, limits), site, limits)
    }
  }

  claim every i, station in result.stations {
    station.has_clashing_guys()
      == any j, other in result.stations { i != j and station.bracing.runs_into(other.bracing) }
  }

  // There's a service for each farm, which has a pole just when one is within reach.
  claim result.services.size == site.farms.size
  claim every i, farm in site.farms {
    result.services[i] == Service(line, farm)
      and result.services[i].farm == farm
      and (result.services[i].pole is not none) == line.poles.any(pole => reaches(pole.at, farm))
  }

  // Each parcel that's touched is on the permission list exactly once, and no other is.
  claim every index, parcel in site.parcels {
    result.permissions.count(it => it.parcel == index)
      == if is_needed(parcel.region, result.stations, result.services) { 1 } else { 0 }
  }

  // Each permission says what it's for, which is never nothing.
  claim every it in result.permissions {
    it.parcel < site.parcels.size
      and is_itemized(it, result.stations, result.services, site.parcels[it.parcel].region)
      and it.has_a_reason()
  }

  bracings = bracings_of(line, site, limits)
  var stations = List<Station>()
  for index in 0..line.poles.size {
    invariant stations.size == index and every i, station in stations {
      station.bracing == bracings[i]
        and station.has_clashing_guys() == (first_run_into(bracings, i) is not none)
    }

    stations.push(Station(line, index, bracings, site, limits))
  }

  services = site.farms.map(farm => Service(line, farm))
  permissions = permissions_for(stations, services, site.parcels)
  Survey { stations, permissions, services }
}

pub fn Survey.warning_count(self) -> Int {
  claim (result == 0)
    == (@stations.all(it => it.warnings.is_empty()) and @services.all(it => it.pole is not none))

  @stations.sum(station => station.warnings.size) + @services.count(service => service.pole is none)
}

pub fn Survey.needs(self, parcel: Int) -> Bool { @permissions.any(it => it.parcel == parcel) }

// An owner who has several of the parcels is named once.
pub fn Survey.owners(self, site: Site) -> Set<Text> {
  Set.of(@permissions.map(permission => site.parcels[permission.parcel].owner))
}
