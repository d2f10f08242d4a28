// How a farm gets its power from the line.
import ./geometry { Point, Segment, distance_squared }
import ./line { Line }
import ./region { Region }
import ./site { Farm, Site, service_reach }

// `pole` carries the farm's transformer, and `wire` runs straight from there to the meter. Both are
// none until the line reaches the farm.
pub data Service { farm: Farm, pole: Size?, wire: Segment? }

pub fn Service.new(line: Line, farm: Farm) -> Service {
  pole = serving_pole(line, farm)
  wire = pole.map(index => Segment { from: line.poles[index].at, to: farm.meter })
  Service { farm, pole, wire }
}

pub fn Service.passes_over(self, land: Region) -> Bool {
  @wire is some(wire) and land.touches(wire)
}

// The owner of the first parcel under the wire for which permission has been refused.
pub fn Service.refuser(self, site: Site) -> Text? { site.refuser_along(try @wire) }

// Whether this pole carries the farm's transformer. Most are ruled out without a look at the
// others.
pub fn serves(line: Line, pole: Size, farm: Farm) -> Bool {
  require pole < line.poles.size
  claim result == (serving_pole(line, farm) == pole)

  distance_squared(line.poles[pole].at, farm.meter) <= service_reach * service_reach
    and serving_pole(line, farm) == pole
}

pub spec fn reaches(pole: Point, farm: Farm) -> Bool {
  distance_squared(pole, farm.meter) <= service_reach * service_reach
}

// The pole that's nearest to the farm's meter, if it's within reach.
pub fn serving_pole(line: Line, farm: Farm) -> Size? {
  claim (result is not none) == line.poles.any(pole => reaches(pole.at, farm))
  claim if result is some(index) {
    index < line.poles.size and every pole in line.poles {
      distance_squared(line.poles[index].at, farm.meter) <= distance_squared(pole.at, farm.meter)
    }
  }

  var nearest: Size? = none
  var least = service_reach * service_reach + 1
  for index, pole in line.poles {
    invariant every earlier in line.poles[..index] {
      least <= distance_squared(earlier.at, farm.meter)
    }

    invariant if nearest is some(best) {
      best < index
        and least
          == distance_squared(line.poles[best].at, farm.meter)
          <= service_reach * service_reach
    } else {
      least == service_reach * service_reach + 1
    }

    gap = distance_squared(pole.at, farm.meter)
    if gap < least { (nearest, least) = (index, gap) }
  }

  nearest
}
