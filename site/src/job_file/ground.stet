// The site that a job file's features make up.
import json { Node }
import ../geometry { Point, Segment, longest_side }
import ../lead { Lead }
import ../line { Line }
import ../outline { region_within }
import ../plan { Plan, Position }
import ../region { Region }
import ../site { Farm, Obstacle, Parcel, Site, Way }
import ./feature { Fault, Feature, name_of, read_feature }

const most_features = 500
const most_points = 10_000
const shortest_side = 100

// The tap is at most this many feet from the existing line.
const tap_tolerance = 2

// Why a file wasn't opened, in whole sentences.
pub data Rejection { message: Text }

// `index` is the feature's place in the file, counting from 0.
pub fn blame(fault: Fault, index: Int, entry: Node) -> Rejection {
  name = name_of(entry).map(it => ", {it},") else ""
  Rejection { message: "Feature {index + 1}{name} {fault.reason}." }
}

// `listed` has the site's features, each with its place in the file, and `plan` holds them.
data Listing { listed: List<(Int, Feature)> = [], plan: Plan? = none, points: Int = 0 }

// Returns the site, and a line of just its tap. `entries` is the file's list of features.
pub fn read_ground(entries: Node) -> (Site, Line) fails Rejection {
  var listing = Listing {}, unreadable: Rejection? = none, index = 0
  for entry in entries.as_list() else json.no_items {
    listing.add(index, entry) catch fault {
      unreadable = blame(fault, index, entry)
      break
    }

    index += 1
  }

  plan = listing.plan else fail (unreadable else Rejection { message: "It has no site in it." })

  // This comes first, since a file in degrees has outlines with no area too.
  if unreadable is none and min(plan.width, plan.height) < shortest_side {
    fail Rejection {
      message: "Its plan is {size_text(plan.width, plan.height)}, and has to be at least"
        + " {shortest_side} ft each way. Its coordinates must be feet, not degrees.",
    }
  }

  // One of the features before an unreadable one may be faulty too, and that's the one to name.
  var draft = Draft { plan }
  for (place, feature) in listing.listed {
    draft.add(feature) catch fault { fail blame(fault, place, entries.item(place)) }
    if draft.is_tap_astray() {
      fault = Fault { reason: "is over {tap_tolerance} ft from the existing line" }
      (at, _) = listing.listed.first_where(it => it.1.subject is :tap(_)) else panic("it has a tap")
      fail blame(fault, at, entries.item(at))
    }
  }

  if unreadable is some(rejection) { fail rejection }
  draft.finish()
}

fn Listing.add(edit self, index: Int, entry: Node) fails Fault {
  feature = read_feature(entry) else return
  if @listed.size == most_features {
    fail Fault { reason: "takes the file over the limit of {most_features} features" }
  }

  @points += feature.positions.size
  if @points > most_points {
    fail Fault { reason: "takes the file over the limit of {most_points.with_commas()} points" }
  }

  held = @plan.map(it => [it.corner, it.position_of(Point { x: it.width, y: 0 })].list()) else []
  @plan = plan_around(held + feature.positions)
  @listed.push((index, feature))
}

fn plan_around(positions: [Position]) -> Plan fails Fault {
  var (low, high) = (positions[0], positions[0])
  for it in positions {
    low = Position { east: min(low.east, it.east), north: min(low.north, it.north) }
    high = Position { east: max(high.east, it.east), north: max(high.north, it.north) }
  }

  (width, height) = (high.east - low.east, high.north - low.north)
  if max(width, height) > longest_side {
    limit = "over the limit of {longest_side.with_commas()} ft each way"
    fail Fault { reason: "takes the plan to {size_text(width, height)}, {limit}" }
  }

  Plan { corner: low, width, height }
}

fn size_text(width: Int, height: Int) -> Text {
  "{width.with_commas()} by {height.with_commas()} ft"
}

data Draft {
  plan: Plan,
  parcels: List<Parcel> = [],
  ways: List<Way> = [],
  obstacles: List<Obstacle> = [],
  farms: List<Farm> = [],
  existing_line: Segment? = none,
  tap: Point? = none,
  tap_lead: Lead? = none,
}

fn Draft.add(edit self, feature: Feature) fails Fault {
  points =
    feature.positions.map(it => @plan.point_at(it) else panic("the plan holds every feature"))
  match feature.subject {
    :parcel(number, owner, is_refused) => {
      if @parcels.any(other => other.number == number) {
        fail Fault { reason: "has the same number as an earlier parcel" }
      }

      @parcels.push(Parcel { number, owner, region: region_of(points), is_refused })
    }
    :way(name, kind, half_width) => @ways.push(Way(name, kind, half_width, points))
    :obstacle(name, kind) => @obstacles.push(Obstacle { name, kind, region: region_of(points) })
    :farm(name) => @farms.push(Farm { name, meter: points[0] })
    :existing_line if @existing_line is none => @existing_line = Segment {
      from: points[0],
      to: points[1],
    }
    :existing_line => fail Fault { reason: "is a second existing line, and there can be only one" }
    :tap(lead) if @tap is none => (@tap, @tap_lead) = (points[0], lead)
    :tap(_) => fail Fault { reason: "is a second tap, and there can be only one" }
  }
}

fn region_of(ring: [Point]) -> Region fails Fault {
  region_within(ring) catch flaw {
    what = if flaw == :no_area { "has no area" } else { "meets itself" }
    fail Fault { reason: "has an outline that {what}, once it's rounded to whole feet" }
  }
}

fn Draft.is_tap_astray(self) -> Bool {
  @tap is some(tap) and @existing_line is some(wire) and not wire.is_near(tap, tap_tolerance)
}

fn Draft.finish(take self) -> (Site, Line) fails Rejection {
  existing_line = @existing_line else fail Rejection { message: "It has no existing line." }
  tap = @tap else fail Rejection { message: "It has no tap." }
  var line = Line(tap)
  line.set_lead(0, @tap_lead)
  site = Site {
    plan: @plan,
    parcels: @parcels,
    ways: @ways,
    obstacles: @obstacles,
    farms: @farms,
    existing_line,
  }

  (site, line)
}
