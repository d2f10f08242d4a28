// The sites that come with the page.
import ./geometry { Point }
import ./line { Line }
import ./places/mill_creek
import ./places/quarry_lane
import ./site { Site }

pub table Place | title: Str {
  quarry_lane   | "Quarry Lane"
  mill_creek    | "Mill Creek"
}

pub fn Place.site(self) -> Site {
  match self {
    :quarry_lane => quarry_lane.ground
    :mill_creek => mill_creek.ground
  }
}

// The existing pole at which every line on this site begins.
pub fn Place.tap(self) -> Point {
  match self {
    :quarry_lane => quarry_lane.tap
    :mill_creek => mill_creek.tap
  }
}

pub fn Place.example_line(self) -> Line {
  route = match self {
    :quarry_lane => quarry_lane.route
    :mill_creek => mill_creek.route
  }

  var line = Line(@tap())
  for feeder, point in route {
    _ = line.extend(feeder, point) else panic("an example's poles are well apart")
  }

  line
}
