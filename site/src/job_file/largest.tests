// Files that are at the limits: a mile each way, with 10,000 points.
import ./files { Drawn, drawn, geojson, route }

// Many small parcels; a few that wind in a spiral, one on top of another; or long winding creeks.
pub type Crowding = lots | spirals | creeks

// Each has a line of 24 poles that zigzags across it, so every pole needs a guy.
pub fn largest_file(crowding: Crowding) -> Text {
  ground = match crowding {
    :lots => List.filled_by(484, i => lot(i))
    :spirals => List.filled_by(19, i => spiral(i))
    :creeks => List.filled_by(19, i => creek(i))
  }

  wires = [
    drawn("existing line", "", [(60.0, 0.0), (60.0, 5280.0)]),
    drawn("tap", "", [(60.0, 2500.0)]),
    drawn("parcel", `"number":"X","owner":"County"`, [(0.0, 0.0), (5280.0, 0.0), (0.0, 9.0)]),
  ]

  // Roads with a point every few feet make up the rest.
  spare = 10_000 - (ground + wires).sum(it => it.points.size)
  road_count = if crowding == :lots { 13 } else { 1 }
  roads = List.filled_by(road_count, road => {
    count = (spare + road) / road_count
    points = List.filled_by(count, i => (5280.0 * F64(i) / F64(count), 400.0 * F64(road) + 30.0))
    drawn("road", `"name":"Section Road","width":24`, points)
  })

  zigzag =
    List.filled_by(24, i => (260.0 + 200.0 * F64(i), if i % 2 == 0 { 2600.0 } else { 2500.0 }))
  geojson(ground + wires + roads + route(zigzag))
}

fn parcel(index: Int, points: [(F64, F64)]) -> Drawn {
  drawn("parcel", "\"number\":{index},\"owner\":\"Owner {index}\"", points)
}

fn lot(index: Int) -> Drawn {
  (west, south) = (240.0 * F64(index % 22), 240.0 * F64(index / 22))
  parcel(index, List.filled_by(20, i => {
    along = 48.0 * F64(i % 5)
    match i / 5 {
      0 => (west + along, south)
      1 => (west + 240.0, south + along)
      2 => (west + 240.0 - along, south + 240.0)
      else => (west, south + 240.0 - along)
    }
  }))
}

fn spiral(index: Int) -> Drawn {
  parcel(index, List.filled_by(500, i => {
    step = F64(min(i, 499 - i))
    radius = 200.0 + 9.0 * step + if i < 250 { 0.0 } else { 120.0 }
    angle = F64(index) + 0.2 * step
    (2640.0 + radius * angle.cos(), 2640.0 + radius * angle.sin())
  }))
}

fn creek(index: Int) -> Drawn {
  drawn("creek", "\"name\":\"Creek {index}\",\"width\":8", List.filled_by(500, i => {
    (2640.0 + 2500.0 * (F64(index) + 0.02 * F64(i)).sin(), 10.5 * F64(i))
  }))
}
