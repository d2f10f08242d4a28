// Where a label fits within an outline, for a parcel whose label wasn't placed by hand.
import ../geometry { Point }
import ../region { edges_of }
import ./shapes { upright_heading }

// Lines are tried at these shares of the way across an outline, the middle first.
const shares = [0.5, 0.375, 0.625, 0.25, 0.75, 0.125, 0.875, 0.03, 0.97]

// A label that's centered here and turned by `degrees` is within the outline, so long as it's drawn
// at no more than `scale` feet to the pixel.
pub data Room { x: F64, y: F64, degrees: F64, scale: F64 }

pub data Rooms { level: Room, turned: Room }

// The label's size is in pixels. If it's turned, it runs along the outline's longest edge.
pub fn Rooms.new(outline: [Point], width: F64, height: F64) -> Rooms {
  longest = edges_of(outline).max_by(edge => edge.length()) else panic("an outline has edges")
  Rooms {
    level: widest_room(outline, 0.0, width, height),
    turned: widest_room(outline, upright_heading(longest), width, height),
  }
}

// A label is level unless that would make it much smaller, and is never drawn larger than `scale`.
pub fn Rooms.at(self, scale: F64) -> Room {
  room = if 1.4 * @level.scale >= min(@turned.scale, scale) { @level } else { @turned }
  Room { ..room, scale: min(room.scale, scale) }
}

// The outline is turned and squeezed until the label is an upright square of side 2, at a scale
// of 1.
fn widest_room(outline: [Point], degrees: F64, width: F64, height: F64) -> Room {
  (sine, cosine) = (degrees.to_radians().sin(), degrees.to_radians().cos())
  corners = outline.map(it => {
    (x, y) = (F64(it.x), F64(it.y))
    (2.0 * (x * cosine + y * sine) / width, 2.0 * (y * cosine - x * sine) / height)
  })

  centers = middles(corners) + middles(corners.map(it => (it.1, it.0))).map(it => (it.1, it.0))
  var best = corners[0], scale = 0.0
  for center in centers {
    // Of rooms that are much the same, the first is the most central.
    room = clearance(corners, center)
    if room > scale * 1.01 { (best, scale) = (center, room) }
  }

  (along, across) = (best.0 * width / 2.0, best.1 * height / 2.0)
  Room { x: along * cosine - across * sine, y: along * sine + across * cosine, degrees, scale }
}

// The middle of the longest run that's inside the outline, on each of some level lines.
fn middles(corners: [(F64, F64)]) -> List<(F64, F64)> {
  heights = corners.map(it => it.1).sorted()
  shares.filter_map(share => {
    y = heights[0] + share * (heights[heights.size - 1] - heights[0])
    var crossings = List<F64>()
    for i, a in corners {
      b = corners[(i + 1) % corners.size]
      if (a.1 > y) != (b.1 > y) { crossings.push(a.0 + (b.0 - a.0) * (y - a.1) / (b.1 - a.1)) }
    }

    crossings.sort()
    run = try crossings.chunks(2).list().max_by(pair => pair[1] - pair[0])
    ((run[0] + run[1]) / 2.0, y)
  })
}

// Half the side of the largest upright square round `center` that no edge enters. A growing square
// first meets an edge at one of the edge's ends, or with one of its own corners.
fn clearance(corners: [(F64, F64)], center: (F64, F64)) -> F64 {
  var least = F64.infinity()
  for i, a in corners {
    b = corners[(i + 1) % corners.size]
    (x, y, dx, dy) = (a.0 - center.0, a.1 - center.1, b.0 - a.0, b.1 - a.1)
    for share in [0.0, (y - x) / (dx - dy), -(x + y) / (dx + dy)] {
      if 0.0 <= share <= 1.0 {
        least = min(least, max((x + share * dx).abs(), (y + share * dy).abs()))
      }
    }
  }

  least
}
