import ./geometry { East, South }
import ./helpers { Edit, at, edited, line_through }

// Two wires at 900 lb make 1,800 lb in each span.
fn pull_at_p1(next: (East, South)) -> Force {
  unbalanced_pull(line_through([(100, 400), (300, 400), next]), 1, Limits {})
}

test "the pulls on a straight run cancel, however unequal the spans" {
  expect pull_at_p1((360, 400)).pounds() == 0
}

test "a right angle pulls 1.414 times as hard as a span, into the corner" {
  expect pull_at_p1((300, 200)).pounds() == 2546
  expect pull_at_p1((300, 200)).azimuth() == 315
}

test "an end takes the whole tension of every wire" {
  line = line_through([(100, 400), (300, 400)])
  limits = Limits { wire_tension: 1000, circuit: :three_phase }
  expect unbalanced_pull(line, 0, limits) == Force { x: 4000.0 }
  expect unbalanced_pull(line, 1, limits).azimuth() == 270
}

test "a branch off a straight run pulls along the branch" {
  var line = line_through([(100, 400), (300, 400), (500, 400)])
  expect line.extend(1, at(300, 550)) == 3
  expect unbalanced_pull(line, 1, Limits {}) == Force { y: 1800.0 }
}

test "a corner's pull matches the lineman's formula, 2T sin(angle / 2)" (
  next: Point,
  limits: Limits,
) {
  var line = line_through([(100, 400), (300, 400)])
  if line.extend(1, next) is none { return }
  angle = F64(next.y - 400).atan2(F64(next.x - 300)).abs()
  expected = 2.0 * F64(limits.wire_tension * (limits.circuit.phases + 1)) * (angle / 2.0).sin()
  expect unbalanced_pull(line, 1, limits).size().is_near(expected, 0.001)
}

test "the pulls on all the poles of a line add up to nothing" (edits: List<Edit>) {
  line = edited(line_through([(100, 400), (300, 400)]), edits)
  var total = Force {}
  for index in 0..line.poles.size { total += unbalanced_pull(line, index, Limits {}) }
  expect total.pounds() == 0
}

test "on any line, a pole's pull is that of the spans that end on it" (
  edits: List<Edit>,
  limits: Limits,
) {
  line = edited(line_through([(100, 400), (300, 400)]), edits)
  wires = [2, 3, 4][Int(limits.circuit)]

  // This goes span by span, and works from each one's angle.
  var east = List.filled(line.poles.size, 0.0), south = List.filled(line.poles.size, 0.0)
  for index in 1..line.poles.size {
    feeder = line.poles[index].feeder
    (from, to) = (line.poles[feeder].at, line.poles[index].at)
    angle = F64(to.y - from.y).atan2(F64(to.x - from.x))
    for (pole, sign) in [(Int(feeder), 1), (index, -1)] {
      east[pole] += F64(sign * wires * limits.wire_tension) * angle.cos()
      south[pole] += F64(sign * wires * limits.wire_tension) * angle.sin()
    }
  }

  for index in 0..line.poles.size {
    pull = unbalanced_pull(line, index, limits)
    expect pull.x.is_near(east[index], 0.001) and pull.y.is_near(south[index], 0.001)
    expect F64(pull.pounds()).is_near(east[index].hypot(south[index]), 0.501)
  }
}

test "a pull is rounded to the nearest pound, and a bearing to the nearest degree" {
  expect [500.4, 500.6].map(x => Force { x }.pounds()) == [500, 501]
  expect [-0.9, -0.8, 0.8, 0.9].map(x => Force { x, y: -100.0 }.azimuth()) == [359, 0, 0, 1]
}
