import ./clear_ground { clear_spots }
import ./guys/search { bracing_at }
import ./helpers { at, line_through, square_site }
import ./limits { Limits }
import ./sheet/staking_list { stakes }
import ./site { Site }
import ./survey { Survey }

// This is the square site, cut short and moved to where a county might have it.
const county_site = Site {
  ..square_site,
  plan: Plan { corner: Position { east: 2_150_003, north: -206 }, width: 480, height: 500 },
}

test "a position off the plan isn't a point, but has a nearest one" {
  expect made_up_plan.point(1401, 5) is none and made_up_plan.point(5, -1) is none
  expect made_up_plan.nearest(-20.0, 10.6) == Point { x: 0, y: 11 }
  expect county_site.plan.point(480, 500) == at(480, 500) and county_site.plan.point(0, 501) is none
  expect county_site.plan.nearest(900.0, 900.0) == at(480, 500)
}

test "poles and anchors are listed in the site's own coordinates" {
  line = line_through([(100, 400), (300, 400)])
  stake = stakes(Survey(line, county_site, Limits {}), line, county_site, Limits {})[1]
  expect (stake.east, stake.north) == (2_150_303, -106)
  expect stake.guys == ["30 ft at 090° (2150333 east, -106 north), on Ames land"]
}

test "an anchor keeps to its own site's plan" {
  line = line_through([(300, 400), (478, 400)])
  expect bracing_at(line, 1, county_site, Limits {}) == :impossible(:edge_of_plan)
}

test "the green dots keep to the plan, at round figures of the site's coordinates" {
  spots = clear_spots(line_through([(300, 400), (440, 440)]), 1, county_site, Limits {})
  expect not spots.is_empty() and spots.all(spot => county_site.plan.has(spot))
  positions = spots.map(spot => county_site.plan.position_of(spot))
  expect positions.all(it => it.east % 10 == 0 and it.north % 10 == 0)
}
