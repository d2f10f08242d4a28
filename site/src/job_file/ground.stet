// The site that a job file's features make up. They're gone through twice, since a feature can't be
// put on the plan until they've all been read, and the plan's corner is known.
import json { Node }
import ../geometry { Point, Segment, longest_side }
import ../lead { Lead }
import ../line { Line }
import ../outline { region_within }
import ../plan { Plan, Position }
import ../region { Region }
import ../site { Farm, Obstacle, Parcel, Site, Way }
import ./feature { Fault, Feature, name_of, read_feature }

const most_features = 500
const most_points_in_all = 10_000
const shortest_side = 100

// The tap is at most this many feet from the existing line.
const tap_tolerance = 2

// Why a file wasn't opened, in whole sentences.
pub data Rejection { message: Text }

// `index` is the feature's place in the file, counting from 0.
pub fn blame(fault: Fault, index: Int, entry: Node) -> Rejection {
  name = name_of(entry).map(it => ", {it},") else ""
  Rejection { message: "Feature {index + 1}{name} {fault.reason}." }
}

// Returns the site, and a line of just its tap. `entries` is the file's list of features.
pub fn read_ground(entries: Node) -> (Site, Line) fails Rejection {
  var listing = Listing {}
  listing.read(entries) catch unreadable {
    // One of the features before this one may have a fault that only shows on the plan, and that's
    // the one to name.
    if listing.extent is some(extent) { _ = draft_of(listing.features, extent.plan(), entries) }
    fail unreadable
  }

  plan = (listing.extent else fail Rejection { message: "It has no site in it." }).plan()

  // This comes before the draft, since a file in degrees has outlines with no area too.
  if min(plan.width, plan.height) < shortest_side {
    fail Rejection {
      message: "Its plan is {size_text(plan.width, plan.height)}, and has to be at least"
        + " {shortest_side} ft each way. Its coordinates must be feet, not degrees.",
    }
  }

  draft_of(listing.features, plan, entries).finish()
}

// The site's features that have been read, each with its place in the file.
data Listing { features: List<(Int, Feature)> = [], extent: Extent? = none, points: Int = 0 }

// This stops at the first feature that's faulty by itself, or that takes the file over a limit.
fn Listing.read(edit self, entries: Node) fails Rejection {
  var index = 0
  for entry in entries.as_list() else json.no_items {
    @add(index, entry) catch fault { fail blame(fault, index, entry) }
    index += 1
  }
}

fn Listing.add(edit self, index: Int, entry: Node) fails Fault {
  feature = read_feature(entry) else return
  if @features.size == most_features {
    fail Fault { reason: "takes the file over the limit of {most_features} features" }
  }

  @points += feature.positions.size
  if @points > most_points_in_all {
    fail Fault {
      reason: "takes the file over the limit of {most_points_in_all.with_commas()} points",
    }
  }

  var extent = @extent else Extent { low: feature.positions[0], high: feature.positions[0] }
  for position in feature.positions { extent.widen_to(position) }
  if max(extent.width(), extent.height()) > longest_side {
    limit = "over the limit of {longest_side.with_commas()} ft each way"
    fail Fault { reason: "takes the plan to {size_text(extent.width(), extent.height())}, {limit}" }
  }

  @extent = extent
  @features.push((index, feature))
}

// The southwest and northeast corners of the smallest rectangle round some positions. Unlike a
// plan, it can be any size.
data Extent { low: Position, high: Position }

fn Extent.width(self) -> Int { @high.east - @low.east }
fn Extent.height(self) -> Int { @high.north - @low.north }
fn Extent.plan(self) -> Plan { Plan { corner: @low, width: @width(), height: @height() } }

fn Extent.widen_to(edit self, it: Position) {
  @low = Position { east: min(@low.east, it.east), north: min(@low.north, it.north) }
  @high = Position { east: max(@high.east, it.east), north: max(@high.north, it.north) }
}

fn size_text(width: Int, height: Int) -> Text {
  "{width.with_commas()} by {height.with_commas()} ft"
}

// `index` is the tap's place in the file.
data Tap { index: Int, at: Point, lead: Lead? }

// The features that have been put on the plan so far.
data Draft {
  plan: Plan,
  parcels: List<Parcel> = [],
  ways: List<Way> = [],
  obstacles: List<Obstacle> = [],
  farms: List<Farm> = [],
  existing_line: Segment? = none,
  tap: Tap? = none,
}

// This stops at the first feature that's faulty on the plan, or doesn't go with those before it.
fn draft_of(features: [(Int, Feature)], plan: Plan, entries: Node) -> Draft fails Rejection {
  var draft = Draft { plan }
  for (index, feature) in features {
    draft.add(index, feature) catch fault { fail blame(fault, index, entries.item(index)) }

    // The tap is blamed, even if it's the existing line that has just come.
    if draft.stray_tap() is some(tap) {
      fault = Fault { reason: "is over {tap_tolerance} ft from the existing line" }
      fail blame(fault, tap.index, entries.item(tap.index))
    }
  }

  draft
}

fn Draft.add(edit self, index: Int, feature: Feature) fails Fault {
  points =
    feature.positions.map(it => @plan.point_at(it) else panic("the plan holds every feature"))
  match feature.subject {
    :parcel(number, owner, is_refused) => {
      if @parcels.any(other => other.number == number) {
        fail Fault { reason: "has the same number as an earlier parcel" }
      }

      @parcels.push(Parcel { number, owner, region: region_of(points), is_refused })
    }
    :way(name, kind, half_width) => @ways.push(Way(name, kind, half_width, points))
    :obstacle(name, kind) => @obstacles.push(Obstacle { name, kind, region: region_of(points) })
    :farm(name) => @farms.push(Farm { name, meter: points[0] })
    :existing_line if @existing_line is none => @existing_line = Segment {
      from: points[0],
      to: points[1],
    }
    :existing_line => fail Fault { reason: "is a second existing line, and there can be only one" }
    :tap(lead) if @tap is none => @tap = Tap { index, at: points[0], lead }
    :tap(_) => fail Fault { reason: "is a second tap, and there can be only one" }
  }
}

fn region_of(ring: [Point]) -> Region fails Fault {
  region_within(ring) catch flaw {
    what = if flaw == :no_area { "has no area" } else { "meets itself" }
    fail Fault { reason: "has an outline that {what}, once it's rounded to whole feet" }
  }
}

fn Draft.stray_tap(self) -> Tap? {
  (tap, wire) = (try @tap, try @existing_line)
  if wire.is_near(tap.at, tap_tolerance) { none } else { tap }
}

fn Draft.finish(take self) -> (Site, Line) fails Rejection {
  existing_line = @existing_line else fail Rejection { message: "It has no existing line." }
  tap = @tap else fail Rejection { message: "It has no tap." }
  var line = Line(tap.at)
  line.set_lead(0, tap.lead)
  site = Site {
    plan: @plan,
    parcels: @parcels,
    ways: @ways,
    obstacles: @obstacles,
    farms: @farms,
    existing_line,
  }

  (site, line)
}
