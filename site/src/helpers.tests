import ./geometry { East, Point, Segment, South, points }
import ./line { Line }
import ./plan { made_up_plan }
import ./site { Farm, Obstacle, Parcel, Site, Way }

pub fn at(x: East, y: South) -> Point { Point { x, y } }

fn strip(number: Str, owner: Str, left: East, right: East) -> Parcel {
  Parcel(number, owner, :pasture, (left, 0), [(left, 0), (right, 0), (right, 900), (left, 900)])
}

// A site whose answers are easy to work out by hand. Three parcels stand side by side, a road runs
// across them at y = 600, and a driveway goes north from it at x = 1200.
pub const square_site = Site {
  plan: made_up_plan,
  parcels: [
    strip("A", "Ames", 0, 500),
    strip("B", "Bell", 500, 1000),
    strip("C", "Ames", 1000, 1400),
  ],
  ways: [
    Way("Main Road", :road, 12, points([(0, 600), (1400, 600)])),
    Way("the driveway", :driveway, 6, points([(1200, 600), (1200, 300)])),
  ],
  obstacles: [Obstacle.building("the barn", 700, 100, 760, 140)],
  farms: [Farm { name: "Bell farm", meter: at(600, 300) }],
  existing_line: Segment { from: at(100, 0), to: at(100, 900) },
}

// The same, with unmapped land from x = 200 to 204, from 260 to 262, and east of 500.
pub const gappy_site = Site {
  ..square_site,
  parcels: [strip("A", "Ames", 0, 200), strip("B", "Bell", 204, 260), strip("C", "Cole", 262, 500)],
}

// A line with no branches, whose first point is the tap.
pub fn line_through(pairs: [(East, South)]) -> Line {
  stops = points(pairs)
  var line = Line(stops[0])
  for feeder, stop in stops[1..] { expect line.extend(feeder, stop) is not none }
  line
}

// A point that's given as the staking list gives it, in feet east and north.
pub fn staked(east: East, north: South) -> Point { at(east, 900 - north) }

// A line from Quarry Lane's tap. Each pole is its east, its north and the pole that feeds it.
pub fn quarry_line(poles: [(East, South, Size)]) -> Line {
  var line = Line(staked(142, 228))
  for (east, north, feeder) in poles { expect line.extend(feeder, staked(east, north)) is not none }
  line
}

// A point on a made-up site.
pub data Click { x: Int, y: Int } where 0 <= x <= 1400 and 0 <= y <= 900

// What a person can do to a line. A pole's number wraps round to one that exists.
pub type Edit = extend(u8, Click) | move(u8, Click) | split(u8, Click) | remove(u8)

pub fn edited(take line: Line, edits: [Edit]) -> Line {
  for change in edits {
    count = line.poles.size
    match change {
      :extend(pole, to) => _ = line.extend(pole % count, at(to.x, to.y))
      :move(pole, to) => _ = line.move(pole % count, at(to.x, to.y))
      :split(pole, to) => if pole % count > 0 { _ = line.split(pole % count, at(to.x, to.y)) }
      :remove(pole) => if pole % count > 0 { line.remove(pole % count) }
    }
  }

  line
}
