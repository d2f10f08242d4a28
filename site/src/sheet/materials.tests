import ../helpers { at, line_through, square_site }

test "a branched three-phase line is counted as it would be by hand" {
  // The tap, a straight pole, a branch and two ends, of which one is at the farm.
  var line = line_through([(100, 300), (250, 300), (400, 300), (600, 300)])
  expect line.extend(2, at(400, 401)) == 4
  limits = Limits { circuit: :three_phase, wire_tension: 500 }
  expect Materials(Survey(line, square_site, limits), line, limits) == Materials {
    poles: 4,
    route_feet: 601,
    phase_feet: 1896,
    neutral_feet: 632,
    pin_insulators: 4,
    dead_ends: 24,
    anchors: 4,
    guy_feet: 196,
    transformers: 1,
  }
}

test "a pair of guys takes two anchors" {
  line = line_through([(100, 300), (250, 300)])
  limits = Limits { guy_rating: 2000 }
  expect Materials(Survey(line, square_site, limits), line, limits).anchors == 4
}

test "a lone tap needs nothing" {
  line = line_through([(100, 300)])
  materials = Materials(Survey(line, square_site, Limits {}), line, Limits {})
  expect materials.items().all(item => item.quantity == 0)
}
