// The sites that come with the page.
import ./line { Line }
import ./places/mill_creek
import ./places/quarry_lane
import ./site { Site }

pub table Place | title: Str {
  quarry_lane   | "Quarry Lane"
  mill_creek    | "Mill Creek"
}

pub fn Place.site(self) -> Site {
  match self {
    :quarry_lane => quarry_lane.plan
    :mill_creek => mill_creek.plan
  }
}

pub fn Place.example_line(self) -> Line {
  route = match self {
    :quarry_lane => quarry_lane.route
    :mill_creek => mill_creek.route
  }

  var line = Line(route[0])
  for feeder, point in route[1..] {
    _ = line.extend(feeder, point) else panic("an example's poles are well apart")
  }

  line
}
