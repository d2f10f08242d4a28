import ./geometry { East, Point, Segment, South, points }
import ./line { Line }
import ./region { Region }
import ./site { Farm, Obstacle, Parcel, Site, Way }

pub fn at(x: East, y: South) -> Point { Point { x, y } }

fn box(left: East, top: South, right: East, bottom: South) -> Region {
  Region(points([(left, top), (right, top), (right, bottom), (left, bottom)]))
}

fn parcel(number: Str, owner: Str, region: Region) -> Parcel {
  Parcel { number, owner, cover: :pasture, region, label_at: region.outline[0] }
}

// A site whose answers are easy to work out by hand. Three parcels stand side by side, a road runs
// across them at y = 600, and a driveway goes north from it at x = 1200.
pub const square_site = Site {
  parcels: [
    parcel("A", "Ames", box(0, 0, 500, 900)),
    parcel("B", "Bell", box(500, 0, 1000, 900)),
    parcel("C", "Ames", box(1000, 0, 1400, 900)),
  ],
  ways: [
    Way("Main Road", :road, 12, points([(0, 600), (1400, 600)])),
    Way("the driveway", :driveway, 6, points([(1200, 600), (1200, 300)])),
  ],
  obstacles: [Obstacle { name: "the barn", kind: :building, region: box(700, 100, 760, 140) }],
  farms: [Farm { name: "Bell farm", meter: at(600, 300) }],
  existing_line: Segment { from: at(100, 0), to: at(100, 900) },
}

// A line with no branches, whose first point is the tap.
pub fn line_through(pairs: [(East, South)]) -> Line {
  stops = points(pairs)
  var line = Line(stops[0])
  for feeder, stop in stops[1..] { expect line.extend(feeder, stop) is not none }
  line
}

// What a person can do to a line. A pole's number wraps round to one that exists.
pub type Edit = extend(u8, Point) | move(u8, Point) | split(u8, Point) | remove(u8)

pub fn edited(take line: Line, edits: [Edit]) -> Line {
  for change in edits {
    count = line.poles.size
    match change {
      :extend(pole, to) => _ = line.extend(pole % count, to)
      :move(pole, to) => _ = line.move(pole % count, to)
      :split(pole, to) => if pole % count > 0 { _ = line.split(pole % count, to) }
      :remove(pole) => if pole % count > 0 { line.remove(pole % count) }
    }
  }

  line
}
