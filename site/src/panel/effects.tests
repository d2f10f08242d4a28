import ../geometry { East, Point, South }
import ../helpers { at, line_through, square_site }
import ../limits { Limits, Strength }
import ../samples { crowded_line }

// How the bracing of a one-span line's end is said to change when it's moved.
fn end_moved(from: (East, South), to: (East, South), guy_rating: Strength = 4000) -> List<Text> {
  surveys = [from, to].map(end => {
    Survey(line_through([(300, 400), end]), square_site, Limits { guy_rating })
  })

  Effects(surveys[0], surveys[1], square_site).poles.map(effect => effect.bracing)
}

test "a move is reported if it changes a pole's bracing, though the pull is the same" {
  expect end_moved((400, 400), (410, 400)) == []
  expect end_moved((400, 400), (480, 400)) == ["guyed on Bell land"]
  expect end_moved((400, 400), (480, 400), guy_rating: 2000) == ["two guys on Bell land"]
  expect end_moved((300, 500), (300, 580)) == ["can't be guyed"]
}

test "a pole that's no neighbor of the moved one is listed just when its guys have changed" (
  seed: u64,
  choice: u8,
  east: i8,
  south: i8,
) {
  line = crowded_line(seed, at(100, 200))
  pole = choice % line.poles.size
  var moved = copy line
  start = line.poles[pole].at
  _ = moved.move(pole, Point { x: start.x + east / 4, y: start.y + south / 4 })
  (before, after) = (Survey(line, square_site, Limits {}), Survey(moved, square_site, Limits {}))
  listed = Effects(before, after, square_site).poles.map(effect => effect.pole)
  for other, now in after.stations {
    if other == pole or line.neighbors(other).has(pole) { continue }
    expect listed.has(other) == (now.bracing.guys() != before.stations[other].bracing.guys())
  }
}
