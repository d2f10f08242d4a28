import ./geometry { East, South }
import ./guys/guy { Guy }
import ./helpers { at, gappy_site, line_through, square_site }
import ./place { Place }
import ./samples { crowded_line, sample, with_farms, with_leads }
import ./site { Parcel }
import ./survey { Survey }

fn stands_clear(line: Line, pole: Size, site: Site) -> Bool {
  is_clear(line, pole, bracings_of(line, site, Limits {}), site, Limits {})
}

test "every clear spot for the example's P2 leaves the whole line with no warnings" {
  (line, site) = (Place.quarry_lane.example_line(), Place.quarry_lane.site())
  expect not stands_clear(line, 2, site)
  spots = clear_spots(line, 2, site, Limits {})
  expect spots.has(at(570, 720)) and spots.has(at(540, 620))
  for spot in spots {
    var moved = copy line
    expect moved.move(2, spot) and Survey(moved, site, Limits {}).warning_count() == 0
  }
}

test "a pole isn't clear if it pulls its neighbor's guy into the road" {
  expect stands_clear(line_through([(100, 580), (300, 580), (500, 580)]), 2, square_site)
  expect not stands_clear(line_through([(100, 580), (300, 580), (400, 400)]), 2, square_site)
}

test "a long span counts against the poles at its ends, and no others" {
  line = line_through([(100, 400), (400, 400), (600, 400)])
  expect [0, 1, 2].map(pole => stands_clear(line, pole, square_site)) == [false, false, true]
}

test "the pole that serves a farm is only offered spots in its ring" {
  spots = clear_spots(line_through([(450, 300), (600, 300)]), 1, square_site, Limits {})
  expect spots.size == 69 and spots.all(spot => distance_squared(spot, at(600, 300)) <= 45 * 45)
}

test "the tap has nowhere to go" {
  expect clear_spots(line_through([(100, 400), (300, 400)]), 0, square_site, Limits {}) == []
}

// What's wrong with a line, leaving out the figures and any name but a farm's.
fn faults(survey: Survey) -> List<(Size, Text)> {
  var found = List<(Size, Text)>()
  for station in survey.stations {
    for warning in station.warnings { found.push((station.index, kind_of(warning))) }
  }

  for service in survey.services {
    if service.pole is none { found.push((0, service.farm.name)) }
  }

  found
}

fn kind_of(warning: Warning) -> Text {
  match warning {
    :unguyed(_) => "unguyed"
    :clashing_guys(_) => "clashing guys"
    :misplaced(_) => "misplaced"
    :unmapped_pole => "unmapped pole"
    :unmapped_anchor => "unmapped anchor"
    :unmapped_span => "unmapped span"
    :long_span(_) => "long span"
    :over_building(_) => "over a building"
    :over_refused_land(_) => "over refused land"
    :clashing_wires => "clashing wires"
    :refused_service(farm, _) => "service to {farm}"
  }
}

test "moving a pole to a green dot clears it, and adds no warning anywhere" (
  seed: u64,
  choice: u8,
) {
  it = sample(seed)
  pole = choice % it.line.poles.size
  before = faults(it.survey)
  spots = clear_spots(it.line, pole, it.site, it.limits)
  for spot in spots.chunks(40).list().map(some_spots => some_spots[0]) {
    var moved = copy it.line
    expect moved.move(pole, spot)
    expect faults(Survey(moved, it.site, it.limits))
      .all(fault => fault.0 != pole and before.has(fault))
  }
}

// Whether a spot deserves a dot, found by surveying the whole line again.
fn deserves_a_dot(line: Line, pole: Size, spot: Point, site: Site) -> Bool {
  var moved = copy line
  if not moved.move(pole, spot) { return false }
  (was, now) = (Survey(line, site, Limits {}), Survey(moved, site, Limits {}))
  before = faults(was)
  faults(now).all(fault => fault.0 != pole and before.has(fault))
    and moved.neighbors(pole).all(other => {
      station = now.stations[other]
      not station.is_unguyed()
        and not station.warnings.has(:unmapped_anchor)
        and not (other > pole and station.has_span_warning())
    })
}

test "on a crowded line, the dots are just the spots that a whole new survey would pass" (
  seed: u64,
  choice: u8,
) {
  blank = crowded_line(seed, at(100, 200))
  line = if each(false, true) { with_leads(blank, seed) } else { blank }
  pole = choice % line.poles.size
  site = if each(false, true) { gappy_site } else { square_site }
  spots = clear_spots(line, pole, site, Limits {})
  grid = grid_around(line.poles[pole].at, site.plan)
  for spot in (spots.chunks(20).list() + grid.chunks(101).list()).map(chunk => chunk[0]) {
    expect spots.has(spot) == deserves_a_dot(line, pole, spot, site)
  }
}

// The same site, with a refused plot of six feet square round each of these points.
fn with_refused_plots(site: Site, centers: [Point]) -> Site {
  plots = centers.map(it => {
    (left, right) = (East(max(it.x - 3, 0)), East(it.x + 3))
    (top, bottom) = (South(max(it.y - 3, 0)), South(it.y + 3))
    corners = [(left, top), (right, top), (right, bottom), (left, bottom)]
    Parcel { ..Parcel("{it.x}-{it.y}", "Dean", :crops, (left, top), corners), is_refused: true }
  })

  Site { ..site, parcels: site.parcels + plots }
}

test "there's no dot where a farm would be served over refused land, by this pole or another" {
  line = line_through([(400, 300), (560, 300), (620, 330)])
  site = with_refused_plots(square_site, [at(580, 300), at(600, 320)])
  (open, refused) =
    (clear_spots(line, 2, square_site, Limits {}), clear_spots(line, 2, site, Limits {}))

  // P2 would serve the farm from the first of these, and leave it to P1 from the second.
  for spot in [at(600, 330), at(620, 400)] { expect open.has(spot) and not refused.has(spot) }
  expect refused.has(at(610, 280))
}

test "among farms and refused plots, the dots are just the spots that a new survey would pass" (
  seed: u64,
  choice: u8,
) {
  line = crowded_line(seed, at(100, 200))
  pole = choice % line.poles.size
  farms = with_farms(square_site, line, seed).farms

  // Each plot lies between a meter and some pole that could serve it.
  centers = farms.filter_map(farm => {
    near = try line.poles.last_where(it => distance_squared(it.at, farm.meter) <= 45 * 45)
    farm.meter.toward(near.at, 8.0)
  })

  site = with_refused_plots(Site { ..square_site, farms }, centers)
  spots = clear_spots(line, pole, site, Limits {})
  grid = grid_around(line.poles[pole].at, site.plan)
  for spot in (spots.chunks(20).list() + grid.chunks(101).list()).map(chunk => chunk[0]) {
    expect spots.has(spot) == deserves_a_dot(line, pole, spot, site)
  }
}

test "bracing only the poles that a move could affect comes to the same as bracing them all" (
  seed: u64,
  choice: u8,
) {
  blank = crowded_line(seed, at(100, 200))
  line = if each(false, true) { with_leads(blank, seed) } else { blank }
  pole = choice % line.poles.size
  (start, before) = (line.poles[pole].at, bracings_of(line, square_site, Limits {}))
  for chunk in grid_around(start, square_site.plan).chunks(101) {
    var moved = copy line
    if not moved.move(pole, chunk[0]) { continue }
    expect rebraced(before, moved, pole, start, square_site, Limits {})
      == bracings_of(moved, square_site, Limits {})
  }
}

test "a pole gets its guy back when a span is moved far away from it" {
  var line = line_through([(100, 450), (300, 400), (300, 150)])
  expect line.extend(1, at(420, 200)) == 3 and line.extend(3, at(310, 200)) == 4
  before = bracings_of(line, square_site, Limits {})
  expect before[4] == :impossible(:span(2)) and line.move(2, at(450, 450))
  expect rebraced(before, line, 2, at(300, 150), square_site, Limits {})[4] is :guyed(_, none)
}

// Guys that run side by side, so that two meet if they're five feet apart or less.
fn guys_at(easts: [East]) -> List<Bracing> {
  easts.map(x => :guyed([Guy { pole: at(x, 100), anchor: at(x, 130), load: 1000 }], none))
}

test "a kind of warning that a pole had already isn't new, whatever its cause is now" {
  expect not gains_a_guy_warning([:impossible(:span(1))], [:impossible(:span(2))], square_site)
  expect gains_a_guy_warning(guys_at([100]), [:impossible(:span(2))], square_site)

  // The first two meet, and so do the next two. The last meets none, until one of them is moved.
  before = guys_at([100, 104, 200, 204, 300])
  expect not gains_a_guy_warning(before, guys_at([100, 196, 200, 204, 300]), square_site)
  expect gains_a_guy_warning(before, guys_at([100, 296, 200, 204, 300]), square_site)
  expect gains_a_guy_warning(before, guys_at([100, 104, 200, 204, 208]), square_site)
}

test "any pole's anchor that moves onto unmapped land is a new warning, unless it was there already" {
  expect gains_a_guy_warning(guys_at([100, 190]), guys_at([100, 202]), gappy_site)
  expect not gains_a_guy_warning(guys_at([100, 201]), guys_at([100, 202]), gappy_site)
}

test "a pole isn't clear if it pulls its neighbor's anchor onto unmapped land" {
  expect stands_clear(line_through([(172, 300), (172, 200)]), 1, gappy_site)
  expect not stands_clear(line_through([(172, 300), (110, 300)]), 1, gappy_site)
}
