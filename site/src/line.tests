import ./helpers { Edit, at, edited, line_through }

// P1 feeds both P2 and P3, and P3 feeds P4.
fn forked() -> Line {
  var line = line_through([(100, 100), (300, 100), (500, 100)])
  expect line.extend(1, at(300, 300)) == 3
  expect line.extend(3, at(300, 500)) == 4
  line
}

fn feeders(line: Line) -> List<Size> { line.poles[1..].map(pole => pole.feeder) }

test "a branch pole has three neighbors, and an end has one" {
  expect forked().neighbors(1) == [0, 2, 3]
  expect forked().neighbors(0) == [1]
  expect forked().neighbors(4) == [3]
}

test "the tap stays where it is" {
  var line = forked()
  expect not line.move(0, at(100, 400))
}

test "poles stand at least 50 feet apart" {
  var line = forked()
  expect not line.move(2, at(349, 100))
  expect line.move(2, at(350, 100))
  expect line.move(2, at(351, 100))
  expect line.extend(4, at(329, 540)) is none
  expect not line.split(1, at(120, 100))
}

test "splitting a span renumbers the later poles, and keeps their spans" {
  var line = forked()
  expect line.split(3, at(320, 200))
  expect line.poles.map(pole => pole.at.y) == [100, 100, 100, 200, 300, 500]
  expect feeders(line) == [0, 1, 1, 3, 4]
}

test "removing a branch pole joins both its branches to its feeder" {
  var line = forked()
  line.remove(1)
  expect line.poles.map(pole => pole.at) == [at(100, 100), at(500, 100), at(300, 300), at(300, 500)]
  expect feeders(line) == [0, 0, 2]
}

test "removing a pole undoes putting it in" (edits: List<Edit>, choice: u8, point: Point) {
  before = edited(forked(), edits)
  index = choice % before.poles.size
  var line = copy before
  if index > 0 and line.split(index, point) { line.remove(index) }
  expect line == before
}

test "a saved line whose tap is fed by a pole that isn't there is refused" {
  expect json.try_decode<Line>(`{"poles":[{"at":{"x":2,"y":0},"feeder":0}]}`) is not none
  expect json.try_decode<Line>(`{"poles":[{"at":{"x":2,"y":0},"feeder":1}]}`) is none
}

test "a lead stays with its pole through moves and renumbering, and a new pole has none" {
  var line = forked()
  for (pole, lead) in [(0, 10), (1, 21), (3, 43), (4, 60)] { line.set_lead(pole, Lead(lead)) }
  expect line.move(3, at(310, 310)) and line.split(3, at(320, 200))
  expect line.extend(5, at(300, 700)) == 6
  expect line.poles.map(pole => pole.lead else 0) == [10, 21, 0, 0, 43, 60, 0]
  line.remove(1)
  line.set_lead(0, none)
  expect line.poles.map(pole => pole.lead else 0) == [0, 0, 0, 43, 60, 0]
}

test "a saved pole may have no lead, but not one that's out of range" {
  saved = `{"poles":[{"at":{"x":2,"y":0},"feeder":0,"lead":60}]}`
  expect json.decode<Line>(saved).poles[0].lead == 60
  expect json.decode<Line>(saved.replace(`,"lead":60`, "")).poles[0].lead is none
  expect json.try_decode<Line>(saved.replace("60", each("9", "61"))) is none
}

test "a pole feeds its neighbors, apart from the one that feeds it" (edits: List<Edit>) {
  line = edited(forked(), edits)
  for pole in 0..line.poles.size {
    feeder: List<Size> = if pole == 0 { [] } else { [line.poles[pole].feeder] }
    expect feeder + line.fed_from(pole) == line.neighbors(pole)
  }
}
