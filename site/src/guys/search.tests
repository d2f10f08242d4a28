import random
import ../geometry { East, Segment, points }
import ../helpers { at, line_through, square_site }
import ../lead { Lead }
import ../limits { Strength }
import ../line { pole_name }
import ../samples { crowded_line, sample, with_leads }
import ../second_methods { gap }
import ../station { Station }
import ../survey { Survey }
import ../wording { warning_text }
import ./hindrance { Hazard }

const northward = Force { y: -1800.0 }
const westward = Force { x: -1800.0 }

// The bracing of a pole that has no other part of the line near it.
fn braced(pole: Point, pull: Force, site: Site, limits: Limits, set_lead: Lead? = none) -> Bracing {
  brace(Situation { pole, pull, set_lead }, site, limits)
}

fn anchors(bracing: Bracing) -> List<Point> { bracing.guys().map(guy => guy.anchor) }
fn loads(bracing: Bracing) -> List<Int> { bracing.guys().map(guy => guy.load) }

test "a pull of just the limit needs no guy, and a pound more does" {
  expect braced(at(300, 300), Force { x: 500.0 }, square_site, Limits {}) is :unneeded
  expect braced(at(300, 300), Force { x: 501.0 }, square_site, Limits {}) is :guyed(_, none)
}

test "the usual guy is 30 feet straight behind the pull, and slants at 45 degrees" {
  bracing = braced(at(300, 300), northward, square_site, Limits {})
  expect anchors(bracing) == [at(300, 330)] and loads(bracing) == [2546]
}

test "a guy is shortened to keep out of the road, and carries more" {
  bracing = braced(at(300, 562), northward, square_site, Limits {})
  expect bracing is :guyed(_, some(:obstruction("Main Road")))
  expect anchors(bracing) == [at(300, 582)] and loads(bracing) == [3245]
}

test "a guy is lengthened if that brings it within its rating" {
  bracing = braced(at(300, 300), northward, square_site, Limits { guy_rating: 2400 })
  expect anchors(bracing) == [at(300, 335)] and loads(bracing) == [2371]
}

test "two guys share a pull that's too much for one" {
  bracing = braced(at(300, 300), northward, square_site, Limits { guy_rating: 2000 })
  expect bracing is :guyed(_, some(:overload))
  expect anchors(bracing) == [at(310, 328), at(290, 328)] and loads(bracing) == [1358, 1358]
}

test "a pole at the roadside can't be guyed into the road, or across it" {
  expect braced(at(300, 580), northward, square_site, Limits {})
    == :impossible(:obstruction("Main Road"))
}

test "a guy doesn't reach over a driveway to the clear ground beyond" {
  expect braced(at(1188, 400), westward, square_site, Limits {})
    == :impossible(:obstruction("the driveway"))
}

test "an anchor is kept off land whose owner has refused" {
  site = square_site.with_refusals(["B"])
  expect anchors(braced(at(472, 300), westward, square_site, Limits {})) == [at(502, 300)]
  expect anchors(braced(at(472, 300), westward, site, Limits {})) == [at(492, 300)]
  expect braced(at(495, 300), westward, site, Limits {}) == :impossible(:refusal("Bell"))
}

test "the owner whose land a guy is over is blamed before one whose land it's only beside" {
  site = square_site.with_refusals(["A", "B"])
  expect braced(at(502, 300), northward, site, Limits {}) == :impossible(:refusal("Bell"))
}

test "an anchor isn't placed beyond the plan, where nobody knows what's there" {
  expect braced(at(1398, 100), westward, square_site, Limits {}) == :impossible(:edge_of_plan)
}

test "a pull that no guy can hold is reported" {
  expect braced(at(300, 300), northward, square_site, Limits { guy_rating: 100 })
    == :impossible(:overload)
}

test "on open ground, guys that are strong enough cancel the pull" (east: i16, south: i16) {
  pull = Force { x: F64(east), y: F64(south) }
  bracing = braced(at(300, 300), pull, square_site, Limits { guy_rating: 50_000 })
  expect bracing is not :impossible(_)

  // This works out each guy's level pull from the angle at which it slants.
  var (x, y) = (pull.x, pull.y)
  for guy in bracing.guys() {
    (dx, dy) = (F64(guy.anchor.x - 300), F64(guy.anchor.y - 300))
    level = F64(guy.load) * 30.0.atan2(dx.hypot(dy)).cos()
    x += level * dy.atan2(dx).cos()
    y += level * dy.atan2(dx).sin()
  }

  expect x.hypot(y) < 500.5
}

test "round the driveway's mouth, no anchor is on the pavement" (
  x: u8,
  y: u8,
  east: i16,
  south: i16,
) {
  pole = at(1140 + x / 2, 520 + y / 2)
  pull = Force { x: F64(east) / 10.0, y: F64(south) / 10.0 }
  for anchor in anchors(braced(pole, pull, square_site, Limits {})) {
    expect not (585 <= anchor.y <= 615)
    expect not (1191 <= anchor.x <= 1209 and anchor.y <= 600)
  }
}

test "a pair whose anchors stand unevenly still cancels the pull to the pound" {
  pull = Force { x: -1000.0, y: -1500.0 }
  [first, second] = braced(at(300, 300), pull, square_site, Limits { guy_rating: 2000 }).guys()
    else panic("it takes a pair")
  expect first.load != second.load and (pull + first.hold() + second.hold()).size() < 1.0
}

// Worked by hand: a guy with a lead of L holds 1,800 lb with a load of 1800 × √(L² + 30²) / L.
test "each longer lead is used when the one before it would be overloaded" {
  found = [2546, 2545, 2370, 2249, 2162].map(guy_rating => {
    bracing = braced(at(300, 300), northward, square_site, Limits { guy_rating })
    (anchors(bracing)[0].y - 300, loads(bracing))
  })

  expect found == [(30, [2546]), (35, [2371]), (40, [2250]), (45, [2163]), (28, [1358, 1358])]
}

// An anchor has to be at y = 584 or less, to be more than three feet from the road.
test "nearer the road, each shorter lead is used, and then each wider pair" {
  found = [554, 555, 560, 565, 570, 571, 573, 575].map(y => {
    anchors(braced(at(300, y), northward, square_site, Limits { guy_rating: 5000 }))
  })

  expect found == [
    [at(300, 584)],
    [at(300, 580)],
    [at(300, 580)],
    [at(300, 580)],
    [at(305, 584), at(295, 584)],
    [at(309, 583), at(291, 583)],
    [at(311, 583), at(289, 583)],
    [],
  ]
}

// The README's rule over again, sharing no code with the search. It returns each anchor's east,
// south and load.
fn plain_guys(
  x: Int,
  y: Int,
  pull: Force,
  rating: Int,
  set_lead: Lead?,
  may_anchor: fn(Int, Int) -> Bool,
) -> List<(Int, Int, Int)> {
  size = pull.x.hypot(pull.y)
  for spread in [0.0, 20.0, 35.0, 50.0] {
    for feet in set_lead.map(it => [Int(it)].list()) else [30, 25, 20, 15, 35, 40, 45] {
      lead = F64(feet)
      turns: List<F64> = if spread == 0.0 { [0.0] } else { [-spread, spread] }
      offsets = turns.map(degrees => {
        (sine, cosine) = (degrees.to_radians().sin(), degrees.to_radians().cos())
        (
          (-lead * (pull.x * cosine - pull.y * sine) / size).round(),
          (-lead * (pull.x * sine + pull.y * cosine) / size).round(),
        )
      })

      // Each guy of a pair takes its share by the law of sines.
      angles = offsets.map(((dx, dy)) => dy.atan2(dx) - pull.y.atan2(pull.x))
      levels: List<F64> = match angles {
        [a, b] => [b, a].map(other => (size * other.sin() / (b - a).sin()).abs())
        else => [size]
      }

      var guys = List<(Int, Int, Int)>(), left_x = pull.x, left_y = pull.y
      for i, (dx, dy) in offsets {
        cable = (dx * dx + dy * dy + 900.0).sqrt()
        load = (levels[i] * cable / dx.hypot(dy)).round()
        left_x += load * dx / cable
        left_y += load * dy / cable
        guys.push((x + dx.to_int_clamped(), y + dy.to_int_clamped(), load.to_int_clamped()))
      }

      is_allowed = guys.all(((east, south, load)) => may_anchor(east, south) and load <= rating)
      if is_allowed and left_x.hypot(left_y) < 500.5 { return guys }
    }
  }

  []
}

fn staked_guys(bracing: Bracing) -> List<(Int, Int, Int)> {
  bracing.guys().map(guy => (Int(guy.anchor.x), Int(guy.anchor.y), guy.load))
}

test "between a road and refused land, the guys are those of a plain search" (seed: u64) {
  var rng = random.new(seed)
  site = square_site.with_refusals(["B"])
  for _ in 0..20 {
    (x, y) = (450 + rng.below(50), 535 + rng.below(50))
    (pounds, angle) = (501.0 + 20_000.0 * rng.float() * rng.float(), 6.283 * rng.float())
    pull = Force { x: pounds * angle.cos(), y: pounds * angle.sin() }
    guy_rating = (pounds * (0.5 + 2.0 * rng.float())).to_int_clamped(100, 50_000)
    for set_lead in [none, Lead.of(10 + rng.below(51))] {
      bracing = braced(at(x, y), pull, site, Limits { guy_rating }, set_lead: set_lead)
      expect staked_guys(bracing)
        == plain_guys(x, y, pull, guy_rating, set_lead, (east, south) => east < 497 and south < 585)
      expect (bracing is :impossible(_)) == bracing.guys().is_empty()
    }
  }
}

// The guy runs 7 ft from the driveway's end, and only leads of 20 to 30 ft would anchor too near
// it.
test "the shortest lead is tried before any longer one" {
  found = [5000, 4000].map(guy_rating => {
    anchors(braced(at(1175, 293), westward, square_site, Limits { guy_rating }))
  })

  expect found == [[at(1190, 293)], [at(1210, 293)]]
}

// The name of the first wire that's within five feet of a guy, and isn't on the guy's pole. For a
// long lead, any other pole counts too.
fn plain_wire_near(line: Line, pole: Size, east: Int, south: Int) -> Text? {
  cable = Segment { from: line.poles[pole].at, to: at(east, south) }
  if pole != 0 and gap(cable, square_site.existing_line) <= 5.0 { return "the existing line" }
  for fed in 1..line.poles.size {
    feeder = line.poles[fed].feeder
    span = Segment { from: line.poles[feeder].at, to: line.poles[fed].at }
    if pole != fed and pole != feeder and gap(cable, span) <= 5.0 {
      return "span {pole_name(feeder)}–{pole_name(fed)}"
    }

    if (line.poles[pole].lead else 0) <= 45 { continue }
    for end in [feeder, fed] {
      foot = Segment { from: line.poles[end].at, to: line.poles[end].at }
      if end != pole and gap(foot, cable) <= 5.0 { return pole_name(end) }
    }
  }

  none
}

// The lines keep to open ground, where only wires can be in the way. A long lead may also reach
// past the plan's west or north edge.
fn plain_objection(line: Line, pole: Size, east: Int, south: Int) -> Text? {
  if east < 0 or south < 0 { return "the anchor would be off the plan" }
  plain_wire_near(line, pole, east, south).map(name => "{name} is in the way")
}

test "among wires, the guys and the reasons for having none are those of a plain search" (
  seed: u64,
) {
  (blank, limits) = (crowded_line(seed, at(100, 200)), Limits {})
  line = if each(false, true) { with_leads(blank, seed) } else { blank }
  site = Site { ..square_site, ways: [] }
  for pole, station in Survey(line, site, limits).stations {
    if station.bracing is :unneeded { continue }
    (x, y, pull, lead) = (station.at.x, station.at.y, station.pull, line.poles[pole].lead)
    expect staked_guys(station.bracing)
      == plain_guys(x, y, pull, 4000, lead, (e, s) => plain_objection(line, pole, e, s) is none)
    if not station.bracing.guys().is_empty() { continue }

    (east, south, _) = plain_guys(x, y, pull, 50_000, lead, (_, _) => true)[0]
    reason = plain_objection(line, pole, east, south)
      else "the pull is too much for the guys that fit here"
    expect warning_text(station.warnings[0], station, line, limits).ends_with(", but {reason}.")
  }
}

test "a wire is blamed after the ground and a refusal, and before an overload" {
  hazards: List<Hazard> = [:span(3, Segment { from: at(0, 588), to: at(900, 588) })]
  refused = square_site.with_refusals(["B"])
  reasons = [
    brace(Situation { pole: at(300, 580), pull: northward, hazards }, square_site, Limits {}),
    brace(Situation { pole: at(495, 584), pull: westward, hazards }, refused, Limits {}),
    brace(Situation { pole: at(467, 584), pull: westward, hazards }, refused, Limits {}),
    brace(Situation { pole: at(300, 584), pull: westward, hazards }, square_site, Limits {
      guy_rating: 100,
    }),
  ]
  expect reasons == [
    :impossible(:obstruction("Main Road")),
    :impossible(:refusal("Bell")),
    :impossible(:refusal("Bell")),
    :impossible(:span(3)),
  ]
}

test "the existing line is blamed before a span, and a span before those that feed later poles" {
  // P4's usual guy runs west under both of the first two spans, and from 128 to the existing line.
  reasons = points([(128, 250), (138, 250)]).map(end => {
    line = line_through([(110, 100), (110, 400), (120, 200), (300, 250), (end.x, end.y)])
    bracing_at(line, 4, square_site, Limits { guy_rating: 100 })
  })

  expect reasons == [:impossible(:existing_line), :impossible(:span(1))]
}

// The loads are worked by hand, as above.
test "a set lead gives one guy if that will do, and otherwise a pair at the same lead" {
  found = [60, 40, 10].map(feet => {
    bracing = braced(at(300, 300), northward, square_site, Limits {}, set_lead: Lead(feet))
    (anchors(bracing), loads(bracing))
  })

  expect found[0] == ([at(300, 360)], [2012]) and found[1] == ([at(300, 340)], [2250])
  expect found[2] == ([at(303, 309), at(297, 309)], [3146, 3146])
}

test "a pole goes without a guy rather than have one at another lead" {
  expect braced(at(300, 562), northward, square_site, Limits {}) is :guyed(_, _)
  expect braced(at(300, 562), northward, square_site, Limits {}, set_lead: 40)
    == :impossible(:obstruction("Main Road"))
  expect braced(at(1365, 100), westward, square_site, Limits {}, set_lead: 60)
    == :impossible(:edge_of_plan)
}

// Rounding moves an anchor by up to half a foot each way.
test "at every lead and bearing, each anchor is within a rounding of the lead" {
  limits = Limits { guy_rating: each(50_000, 1950), pole_limit: 100 }
  var counts = Set<Int>()
  for feet in 10..=60 {
    for degrees in 0..360 {
      angle = F64(degrees).to_radians()
      pull = Force { x: 1800.0 * angle.cos(), y: 1800.0 * angle.sin() }
      guys = braced(at(300, 300), pull, square_site, limits, set_lead: Lead(feet)).guys()
      expect guys.all(guy => (guy.lead() - F64(feet)).abs() < 0.71)
      counts.add(guys.size)
    }
  }

  expect counts.has(if limits.guy_rating == 1950 { 2 } else { 1 })
}

test "the longest guy keeps clear of a span that's beyond the reach of the page's own leads" {
  found = [East(365), East(366)].map(x => {
    var line = line_through([(x, 100), (x, 500), (200, 500), (200, 300), (300, 300)])
    line.set_lead(4, 60)
    anchors(bracing_at(line, 4, square_site, Limits {}))
  })

  expect found == [[at(356, 279), at(356, 321)], [at(360, 300)]]
}

test "a pole's guys go by its own lead, and never by another's" (seed: u64) {
  it = sample(seed)
  line = with_leads(it.line, seed)
  for pole, station in Survey(line, it.site, it.limits).stations {
    if line.poles[pole].lead is some(feet) {
      expect station.bracing.guys().all(guy => (guy.lead() - F64(feet)).abs() < 0.71)
    } else {
      expect station.bracing == it.survey.stations[pole].bracing
    }
  }
}

// Three spans pull P1 west, and a spur of 55 ft runs east to P2, which is too lightly pulled to
// have a guy that P1's could run into.
fn behind_a_spur(lead: Lead, guy_rating: Strength = 4000) -> (Line, Station) {
  var line = line_through([(100, 300), (300, 300), (355, 300)])
  expect line.extend(1, at(150, 230)) == 3 and line.extend(1, at(150, 370)) == 4
  line.set_lead(1, lead)
  (line, Survey(line, square_site, Limits { wire_tension: 240, guy_rating }).stations[1])
}

test "a long guy isn't anchored at the next pole, or run through it" {
  expect anchors(behind_a_spur(49).1.bracing) == [at(349, 300)]
  expect behind_a_spur(each(50, 55, 60)).1.bracing is :guyed([_, _], some(:pole(2)))
  (line, station) = behind_a_spur(55, guy_rating: 100)
  expect station.warnings.map(it => warning_text(it, station, line, Limits {}))
    == ["P1 needs a guy for 870 lb, but P2 is in the way."]
}

test "a lead that the page might pick is held to no more than it would be then" {
  var line = line_through([(100, 300), (300, 300), (350, 300)])
  expect line.extend(1, at(150, 230)) == 3 and line.extend(1, at(150, 370)) == 4
  line.set_lead(1, 45)
  expect anchors(bracing_at(line, 1, square_site, Limits { wire_tension: 240 })) == [at(345, 300)]
}
