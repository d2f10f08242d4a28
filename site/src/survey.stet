// Everything that follows from a line, a site and the crew's limits. The map and the lists are all
// drawn from one survey, so they can't disagree.
import ./geometry { distance_squared }
import ./limits { Limits }
import ./line { Line }
import ./permissions { Permission, permissions_for, touches }
import ./pull { unbalanced_pull }
import ./site { Farm, Site, service_reach }
import ./station { Station, is_safe, is_too_long }

// `pole` carries the farm's transformer. It's none until the line reaches the farm.
pub data Service { farm: Farm, pole: Size? }

pub data Survey { stations: List<Station>, permissions: List<Permission>, services: List<Service> }

pub fn Survey.new(line: Line, site: Site, limits: Limits) -> Survey {
  // There's a station for each pole, with that pole's span and pull, and a guy or a warning.
  claim result.stations.size == line.poles.size
  claim every i, station in result.stations {
    station.index == i
      and station.at == line.poles[i].at
      and (i == 0 or station.span == line.span_to(i))
      and identical(station.pull, unbalanced_pull(line, i, limits))
      and is_safe(station, site, limits)
  }

  // A span that's over the limit has a warning.
  claim every i in 1..line.poles.size {
    if is_too_long(line.span_to(i), limits) {
      result.stations[i].warnings.any(warning => warning is :long_span(_))
    }
  }

  // Each parcel that's touched is on the permission list exactly once, and no other is.
  claim every index, parcel in site.parcels {
    is_needed = result.stations.any(station => touches(station, parcel.region))
    result.permissions.count(it => it.parcel == index) == if is_needed { 1 } else { 0 }
  }

  var stations = List<Station>()
  for index in 0..line.poles.size { stations.push(Station(line, index, site, limits)) }
  permissions = permissions_for(stations, site.parcels)
  services = site.farms.map(farm => Service { farm, pole: serving_pole(line, farm) })
  Survey { stations, permissions, services }
}

// The pole that's nearest to the farm's meter, if it's within reach.
pub fn serving_pole(line: Line, farm: Farm) -> Size? {
  var nearest: Size? = none
  var least = service_reach * service_reach + 1
  for index, pole in line.poles {
    gap = distance_squared(pole.at, farm.meter)
    if gap < least { (nearest, least) = (index, gap) }
  }

  nearest
}

pub fn Survey.warning_count(self) -> Int {
  @stations.sum(station => station.warnings.size) + @services.count(service => service.pole is none)
}

pub fn Survey.guy_count(self) -> Int { @stations.sum(station => station.bracing.guys().size) }

pub fn Survey.needs(self, parcel: Int) -> Bool { @permissions.any(it => it.parcel == parcel) }

// An owner who has several of the parcels is named once.
pub fn Survey.owners(self, site: Site) -> Set<Text> {
  Set.of(@permissions.map(permission => site.parcels[permission.parcel].owner))
}
