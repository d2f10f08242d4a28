import random
import ./geometry { East, South, distance_squared }
import ./guys/search { bracings_of }
import ./helpers { at, line_through, square_site }
import ./line { span_feet }
import ./second_methods { gap }
import ./site { Obstacle }

fn station_of(line: Line, pole: Size, site: Site = square_site) -> Station {
  Station(line, pole, bracings_of(line, site, Limits {}), site, Limits {})
}

fn last_station(pairs: [(East, South)], site: Site = square_site) -> Station {
  station_of(line_through(pairs), pairs.size - 1, site: site)
}

fn p1_before(next: (East, South)) -> Station {
  station_of(line_through([(100, 400), (300, 400), next]), 1)
}

test "a pole's role follows from how the line turns there" {
  expect p1_before((500, 407)) is Station { role: :straight, turn: some(2), .. }
  expect p1_before((500, 390)) is Station { role: :angle, turn: some(3), .. }
  expect p1_before((473, 300)) is Station { role: :angle, turn: some(30), .. }
  expect p1_before((200, 300)) is Station { role: :corner, turn: some(135), .. }
  expect last_station([(100, 400), (300, 400)]) is Station { role: :end, turn: none, .. }
}

test "three spans make a branch" {
  var line = line_through([(100, 400), (300, 400), (500, 400)])
  expect line.extend(1, at(300, 200)) == 3
  expect station_of(line, 1).role == :branch
}

test "a span of just the limit is allowed, and one that's an inch longer isn't" {
  expect last_station([(100, 400), (350, 400)]).warnings == []
  expect last_station([(100, 400), (350, 406)]).warnings == [:long_span(251)]
}

test "an end that can't be guyed gets a warning" {
  warnings = last_station([(100, 400), (200, 400), (200, 580)]).warnings
  expect warnings == [:unguyed(:obstruction("Main Road"))]
}

test "a pole in the road gets a warning, and a span over the road doesn't" {
  line = line_through([(100, 500), (200, 600), (300, 700)])
  expect station_of(line, 1).warnings == [:misplaced("Main Road")]
  expect last_station([(100, 500), (250, 650)]).warnings == []
}

test "a span over a building, or over refused land, gets a warning" {
  expect last_station([(650, 120), (850, 120)]).warnings == [:over_building("the barn")]
  refused = square_site.with_refusals(["A"])
  expect last_station([(400, 300), (600, 300)], site: refused).warnings
    == [:over_refused_land("Ames")]
}

test "wires that cross or double back get a warning" {
  expect last_station([(100, 400), (300, 400), (300, 300), (200, 450)]).warnings
    == [:clashing_wires]
  expect last_station([(100, 400), (300, 400), (200, 400)]).warnings
    == [:unguyed(:span(1)), :clashing_wires]
  expect last_station([(100, 400), (200, 300), (60, 200)]).warnings == [:clashing_wires]
  expect last_station([(100, 400), (100, 200)]).warnings
    == [:unguyed(:existing_line), :clashing_wires]
}

test "a branch pole in the road gets a warning too" {
  var line = line_through([(100, 500), (200, 600), (300, 700)])
  expect line.extend(1, at(300, 500)) == 3
  expect station_of(line, 1).warnings.has(:misplaced("Main Road"))
}

test "a pole has to stand more than five feet from wires that aren't its own" {
  beside_a_span = [395, 394].map(y => last_station([(100, 400), (300, 400), (300, 300), (200, y)]))
  expect beside_a_span.map(it => it.warnings)
    == [[:unguyed(:span(1)), :clashing_wires], [:unguyed(:span(1))]]
  beside_the_old_line = [105, 106].map(x => last_station([(100, 400), (x, 200)]))
  expect beside_the_old_line.map(it => it.warnings)
    == [[:unguyed(:existing_line), :clashing_wires], []]
}

test "a span that passes another's pole gets a warning, and so does that pole's span" {
  var line = line_through([(100, 400), (200, 300), (400, 300)])
  expect line.extend(0, at(250, 400)) == 3 and line.extend(3, at(250, 303)) == 4
  expect [2, 4].map(pole => station_of(line, pole).warnings)
    == [[:clashing_wires], [:unguyed(:span(2)), :clashing_wires]]
}

test "a span may pass over a pond, though a pole can't stand in one" {
  pond = Obstacle.pond("the pond", [(200, 380), (250, 380), (250, 420), (200, 420)])
  site = Site { ..square_site, obstacles: [pond] }
  expect last_station([(100, 400), (300, 400)], site: site).warnings == []
  line = line_through([(100, 400), (220, 400), (300, 400)])
  expect station_of(line, 1, site: site).warnings == [:misplaced("the pond")]
}

test "a span's feet are its true length, rounded up" (span: Segment) {
  (feet, squared) = (span_feet(span), distance_squared(span.from, span.to))
  expect squared <= feet * feet and (feet == 0 or (feet - 1) * (feet - 1) < squared)
}

test "a span from a tap that's just beside the existing line may leave it on either side" {
  expect [98, 102].all(x => last_station([(East(x), 400), (300, 400)]).warnings == [])
  expect [98, 102].all(x => last_station([(East(x), 400), (40, 400)]).warnings == [])
  expect last_station([(98, 400), (102, 200)]).warnings.has(:clashing_wires)
}

// The line's spans never meet each other, and the existing line's ends are often just beside one.
test "a span is warned of the existing line just when it's too close, wherever that line ends" (
  seed: u64,
) {
  var rng = random.new(seed)
  line = line_through([(300, 300), (400, 330), (430, 430)])
  tap = line.poles[0].at
  for _ in 0..50 {
    ends = List.filled_by(2, _ => {
      span = line.span_to(1 + rng.below(2))
      on_span = span.from.toward(span.to, 110.0 * rng.float())
      reach = if rng.below(3) == 0 { 150 } else { 9 }
      at(on_span.x - reach + rng.below(2 * reach + 1), on_span.y - reach + rng.below(2 * reach + 1))
    })

    existing_line = Segment { from: ends[0], to: ends[1] }
    is_warned = [1, 2].map(pole => {
      station_of(line, pole, site: Site { ..square_site, existing_line }).warnings
        .has(:clashing_wires)
    })

    passes_an_end = ends.any(end => {
      gap(Segment { from: end, to: end }, line.span_to(1)) <= 5.0
        and F64(end.x - tap.x).hypot(F64(end.y - tap.y)) >= 50.0
    })

    far_pole = Segment { from: line.poles[1].at, to: line.poles[1].at }
    expect is_warned[0] == (passes_an_end or gap(far_pole, existing_line) <= 5.0)
    expect is_warned[1] == (gap(existing_line, line.span_to(2)) <= 5.0)
  }
}
