// Whose permission the line needs, and for what.
import ./guys/guy { Guy }
import ./region { Region }
import ./service { Service }
import ./site { Parcel }
import ./station { Station }

// `parcel` is a place in the site's list of parcels. The lists have the poles that stand on the
// parcel, that are anchored on it (once for each anchor), whose spans pass over it, and whose guys
// pass over it on their way to other land. `services` names the farms whose service wires do.
pub data Permission {
  key parcel: Size,
  poles: List<Size>,
  anchors: List<Size>,
  spans: List<Size>,
  guys_overhead: List<Size>,
  services: List<Text>,
}

pub spec fn Permission.has_a_reason(self) -> Bool {
  @poles.size + @anchors.size + @spans.size + @guys_overhead.size + @services.size > 0
}

// A permission names all that's on its land or over it, and nothing else.
pub spec fn is_itemized(
  permission: Permission,
  stations: [Station],
  services: [Service],
  land: Region,
) -> Bool {
  permission.poles == stations.filter(it => land.has(it.at)).map(it => it.index)
    and permission.spans
      == stations.filter(it => it.span is some(span) and land.touches(span)).map(it => it.index)
    and permission.anchors == stations.flat_map(it => anchors_on(land, it))
    and permission.guys_overhead
      == stations
        .filter(it => it.bracing.guys().any(guy => only_passes_over(guy, land)))
        .map(it => it.index)
    and permission.services == services.filter(it => it.passes_over(land)).map(it => it.farm.name)
}

pub spec fn is_needed(land: Region, stations: [Station], services: [Service]) -> Bool {
  stations.any(station => touches(station, land)) or services.any(it => it.passes_over(land))
}

spec fn anchors_on(land: Region, station: Station) -> [Size] {
  station.bracing.guys().filter(guy => land.has(guy.anchor)).map(_ => station.index)
}

// Each parcel that the line touches is listed exactly once, and no other is.
pub fn permissions_for(
  stations: [Station],
  services: [Service],
  parcels: [Parcel],
) -> List<Permission> {
  claim every index, parcel in parcels {
    result.count(permission => permission.parcel == index)
      == if is_needed(parcel.region, stations, services) { 1 } else { 0 }
  }

  claim every it in result {
    it.parcel < parcels.size and is_itemized(it, stations, services, parcels[it.parcel].region)
  }

  claim if every station in stations { station.bracing.guys().all(guy => guy.pole == station.at) } {
    result.all(it => it.has_a_reason())
  }

  var permissions = List<Permission>()
  for index, parcel in parcels {
    land = parcel.region
    if stations.any(station => touches(station, land)) or services.any(it => it.passes_over(land)) {
      permissions.push(itemize(stations, services, index, land))
    }
  }

  permissions
}

pub fn touches(station: Station, land: Region) -> Bool {
  land.has(station.at)
    or (station.span is some(span) and land.touches(span))
    or station.bracing.guys().any(guy => land.has(guy.anchor) or land.touches(guy.path()))
}

fn itemize(stations: [Station], services: [Service], parcel: Size, land: Region) -> Permission {
  claim result.parcel == parcel and is_itemized(result, stations, services, land)
  claim if services.any(it => it.passes_over(land)) { result.has_a_reason() }
  claim every station in stations {
    if touches(station, land) and station.bracing.guys().all(guy => guy.pole == station.at) {
      result.has_a_reason()
    }
  }

  farms = services.filter(it => it.passes_over(land)).map(it => it.farm.name)
  var found = Permission {
    parcel,
    poles: [],
    anchors: [],
    spans: [],
    guys_overhead: [],
    services: farms,
  }

  for station in stations {
    guys = station.bracing.guys()
    if land.has(station.at) { found.poles.push(station.index) }
    if station.span is some(span) and land.touches(span) { found.spans.push(station.index) }
    for guy in guys {
      if land.has(guy.anchor) { found.anchors.push(station.index) }
    }

    if guys.any(guy => only_passes_over(guy, land)) { found.guys_overhead.push(station.index) }
  }

  found
}

fn only_passes_over(guy: Guy, land: Region) -> Bool {
  land.touches(guy.path()) and not land.has(guy.pole) and not land.has(guy.anchor)
}
