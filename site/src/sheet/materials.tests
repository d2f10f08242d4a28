import ../geometry { Point, distance_squared, side }
import ../helpers { at, line_through, square_site }
import ../samples { sample }

test "a branched three-phase line is counted as it would be by hand" {
  // The tap, a straight pole, a branch and two ends, of which one is at the farm.
  var line = line_through([(100, 300), (250, 300), (400, 300), (600, 300)])
  expect line.extend(2, at(400, 401)) == 4
  limits = Limits { circuit: :three_phase, wire_tension: 500 }
  expect Materials(Survey(line, square_site, limits), line, limits) == Materials {
    poles: 4,
    route_feet: 601,
    phase_feet: 1896,
    neutral_feet: 632,
    pin_insulators: 4,
    dead_ends: 24,
    anchors: 4,
    guy_feet: 196,
    transformers: 1,
  }
}

test "a pair of guys takes two anchors" {
  line = line_through([(100, 300), (250, 300)])
  limits = Limits { guy_rating: 2000 }
  expect Materials(Survey(line, square_site, limits), line, limits).anchors == 4
}

test "a lone tap needs nothing" {
  line = line_through([(100, 300)])
  materials = Materials(Survey(line, square_site, Limits {}), line, Limits {})
  expect materials.items().all(item => item.quantity == 0)
}

// The least whole number whose square is at least this.
fn root_rounded_up(square: Int) -> Int {
  var root = 0
  while root * root < square { root += 1 }
  root
}

test "the materials of a drawn line are those counted pole by pole" (seed: u64) {
  it = sample(seed)
  wires = [2, 3, 4][Int(it.limits.circuit)]
  var route_feet = 0, pins = 0, dead_ends = 0, anchors = 0, guy_feet = 0
  for index, pole in it.line.poles {
    route_feet += root_rounded_up(distance_squared(it.line.poles[pole.feeder].at, pole.at))
    fed = it.line.poles[1..].filter(other => other.feeder == index)
    if index > 0 and fed is [next] and is_gentle(it.line.poles[pole.feeder].at, pole.at, next.at) {
      pins += wires
    } else {
      dead_ends += wires * (fed.size + min(index, 1))
    }

    for guy in it.survey.stations[index].bracing.guys() {
      anchors += 1
      guy_feet += root_rounded_up(distance_squared(pole.at, guy.anchor) + 30 * 30) + 6
    }
  }

  neutral_feet = (route_feet * 105 + 99) / 100
  expect Materials(it.survey, it.line, it.limits) == Materials {
    poles: it.line.poles.size - 1,
    route_feet,
    phase_feet: neutral_feet * (wires - 1),
    neutral_feet,
    pin_insulators: pins,
    dead_ends,
    anchors,
    guy_feet,
    transformers: it.site.farms.count(farm => {
      it.line.poles.any(pole => distance_squared(pole.at, farm.meter) <= 45 * 45)
    }),
  }
}

// Whether the line turns by 30° or less, to the nearest degree.
fn is_gentle(from: Point, via: Point, to: Point) -> Bool {
  ahead = (via.x - from.x) * (to.x - via.x) + (via.y - from.y) * (to.y - via.y)
  F64(side(from, via, to).abs()).atan2(F64(ahead)).to_degrees() < 30.5
}
