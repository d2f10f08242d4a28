import random
import ../geometry { points }
import ../helpers { at }
import ../outline { region_within }
import ../second_methods { encloses }

test "a label is centered in a rectangle, and is turned only if it would be much smaller level" {
  rooms = Rooms(points([(0, 0), (100, 0), (100, 400), (0, 400)]), 100.0, 40.0)
  expect rooms.at(0.5) == Room { x: 50.0, y: 200.0, degrees: 0.0, scale: 0.5 }
  expect rooms.at(1.2) == Room { x: 50.0, y: 200.0, degrees: 0.0, scale: 1.0 }
  turned = rooms.at(5.0)
  expect turned.degrees == -90.0 and turned.scale.is_near(2.5, 1e-9)
}

test "a label is within any outline, however that bends" (seed: u64) {
  var rng = random.new(seed)
  var outline = points([(0, 0), (1, 0), (0, 20)])
  for _ in 0..rng.below(40) {
    var longer = copy outline
    longer.insert(rng.below(outline.size), at(rng.below(21), rng.below(21)))
    outline = (region_within(longer) catch _ { continue }).outline
  }

  rooms = Rooms(outline, 90.0, 36.0)
  for room in [rooms.level, rooms.turned] {
    expect room.scale > 0.0
    (sine, cosine) = (room.degrees.to_radians().sin(), room.degrees.to_radians().cos())
    for i in -5..=5 {
      for j in -2..=2 {
        (along, across) = (8.99 * F64(i) * room.scale, 8.99 * F64(j) * room.scale)
        (x, y) = (room.x + along * cosine - across * sine, room.y + along * sine + across * cosine)
        expect encloses(outline, x, y)
      }
    }
  }
}
