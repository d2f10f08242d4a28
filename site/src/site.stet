// The plan that a line is laid out on: who owns what, and what's in the way.
import ./bundles { Bundle, any_is_near, any_passes_near, are_bundled, bundled }
import ./geometry { East, Point, Segment, South, points }
import ./plan { Plan }
import ./region { Region }

const square_feet_per_acre = 43_560.0

// A file doesn't say what grows on a parcel, or where its label goes.
pub type Cover = crops | pasture | woods | yard | verge | unknown

// `number` is the assessor's. One owner may have several parcels.
pub data Parcel {
  key number: Text,
  owner: Text,
  cover: Cover = :unknown,
  region: Region,
  label_at: Point? = none,
  is_refused: Bool = false,
}

pub fn Parcel.new(
  number: Str,
  owner: Str,
  cover: Cover,
  label_at: (East, South),
  corners: [(East, South)],
) -> Parcel {
  region = Region(points(corners))
  Parcel { number, owner, cover, region, label_at: Point { x: label_at.0, y: label_at.1 } }
}

pub fn Parcel.acres(self) -> F64 { @region.square_feet() / square_feet_per_acre }

pub type WayKind = road | driveway | creek

// A road, a driveway or a creek is all the ground within `half_width` of its center line.
pub type Way {
  pub readonly name: Text,
  pub readonly kind: WayKind,
  pub readonly half_width: Int,
  pub readonly stretches: List<Segment>,
  bundles: List<Bundle<Segment>>,
} where 1 <= half_width <= 50
  claim are_bundled(@stretches, @bundles)

pub fn Way.new(name: Str, kind: WayKind, half_width: Int, center: [Point]) -> Way {
  claim result.kind == kind and result.half_width == half_width
  claim result.stretches.size == max(center.size - 1, 0)
  claim every i, it in result.stretches { it.from == center[i] and it.to == center[i + 1] }

  var stretches = List<Segment>()
  for i in 1..center.size {
    stretches.push(Segment { from: center[i - 1], to: center[i] })
  }

  Way { name, kind, half_width, stretches, bundles: bundled(stretches) }
}

// Poles and anchors keep more than this many feet from the edge of a way, and anchors from the edge
// of refused land.
pub const setback = 3

pub fn Way.is_near(self, point: Point) -> Bool {
  claim result == @stretches.any(stretch => stretch.is_near(point, u8(@half_width + setback)))

  any_is_near(@bundles, point, u8(@half_width + setback))
}

pub fn Way.is_under(self, wire: Segment) -> Bool {
  claim result == @stretches.any(stretch => stretch.passes_near(wire, u8(@half_width)))

  any_passes_near(@bundles, wire, u8(@half_width))
}

pub type ObstacleKind = building | pond
pub data Obstacle { name: Text, kind: ObstacleKind, region: Region }

pub fn Obstacle.building(
  name: Str,
  left: East,
  top: South,
  right: East,
  bottom: South,
) -> Obstacle {
  corners = points([(left, top), (right, top), (right, bottom), (left, bottom)])
  Obstacle { name, kind: :building, region: Region(corners) }
}

pub fn Obstacle.pond(name: Str, shore: [(East, South)]) -> Obstacle {
  Obstacle { name, kind: :pond, region: Region(points(shore)) }
}

// A pole within this many feet of a farm's meter can carry its transformer.
pub const service_reach = 45

pub data Farm { name: Text, meter: Point }

pub data Site {
  plan: Plan,
  parcels: List<Parcel>,
  ways: List<Way>,
  obstacles: List<Obstacle>,
  farms: List<Farm>,
  // The line that's already there adds no pull at the tap. It either runs straight through it, or
  // ends there and is taken as already guyed.
  existing_line: Segment,
  // The JSON with which the site's file names its coordinate system. It's passed on as it is.
  crs: Text? = none,
}

// The name of whatever keeps a pole or an anchor from being set here.
pub fn Site.obstruction_at(self, point: Point) -> Text? {
  claim (result is none)
    == (@ways.all(way => not way.is_near(point)) and @obstacles.all(it => not it.region.has(point)))

  if @ways.first_where(way => way.is_near(point)) is some(way) { return way.name }
  @obstacles.first_where(obstacle => obstacle.region.has(point))?.name
}

// The name of whatever keeps a guy from running here. It comes down to the ground, so unlike a
// span it can't pass over a road.
pub fn Site.obstruction_along(self, guy: Segment) -> Text? {
  claim (result is none)
    == (@ways.all(way => not way.is_under(guy))
      and @obstacles.all(it => not it.region.touches(guy)))

  if @ways.first_where(way => way.is_under(guy)) is some(way) { return way.name }
  @obstacles.first_where(obstacle => obstacle.region.touches(guy))?.name
}

pub spec fn Site.has_building_under(self, span: Segment) -> Bool {
  any it in @obstacles { it.kind == :building and it.region.touches(span) }
}

pub spec fn Site.has_refusal_under(self, wire: Segment) -> Bool {
  any parcel in @parcels { parcel.is_refused and parcel.region.touches(wire) }
}

pub fn Site.building_under(self, span: Segment) -> Text? {
  claim (result is not none) == @has_building_under(span)

  @obstacles.first_where(it => it.kind == :building and it.region.touches(span))?.name
}

// An owner who has refused permission, and whose land this passes over.
pub fn Site.refuser_along(self, wire: Segment) -> Text? {
  claim (result is not none) == @has_refusal_under(wire)

  @parcels.first_where(parcel => parcel.is_refused and parcel.region.touches(wire))?.owner
}

// An owner who has refused permission, and whose boundary is too close for an anchor here.
pub fn Site.refuser_beside(self, anchor: Point) -> Text? {
  claim (result is none)
    == @parcels.all(it => not (it.is_refused and it.region.borders(anchor, setback)))

  @parcels.first_where(
    parcel => parcel.is_refused and parcel.region.borders(anchor, setback)
  )?.owner
}

// Ground that's in no parcel is unmapped.
pub fn Site.is_mapped(self, point: Point) -> Bool {
  @parcels.any(parcel => parcel.region.has(point))
}

// How much of a span is over unmapped land, in all. It's rounded to a millionth of a foot, so that
// a gap of just so many feet is exact.
pub fn Site.unmapped_feet(self, span: Segment) -> F64 {
  var (reached, missed) = (0.0, 0.0)
  for (enters, leaves) in @parcels.flat_map(it => it.region.clip(span)).sorted_by(part => part.0) {
    missed += max(enters - reached, 0.0)
    reached = max(reached, leaves)
  }

  ((missed + 1.0 - reached) * span.length()).round_to(6)
}

// The same site, where permission has been refused for just the parcels with these numbers.
pub fn Site.with_refusals(self, numbers: [Text]) -> Site {
  claim identical(result, Site { ..self, parcels: result.parcels })
  claim result.parcels.size == @parcels.size
  claim every i, parcel in @parcels {
    identical(result.parcels[i], Parcel { ..parcel, is_refused: numbers.has(parcel.number) })
  }

  parcels = @parcels.map(parcel => Parcel { ..parcel, is_refused: numbers.has(parcel.number) })
  Site { ..self, parcels }
}
