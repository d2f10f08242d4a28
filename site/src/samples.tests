// Projects such as a person might draw. A generated Line or Limits is mostly too wild to be guyed.
import random
import ./geometry { Point, distance_squared }
import ./lead { Lead }
import ./limits { Circuit, Limits, SpanLimit, Strength, Tension }
import ./line { Line }
import ./place { Place }
import ./plan { made_up_plan }
import ./project { Job, Project }
import ./site { Farm, Site }
import ./survey { Survey }

pub data Sample { project: Project, line: Line, site: Site, limits: Limits, survey: Survey }

// The line wanders from the tap and sometimes branches, and about one parcel in eight is refused.
pub fn sample(seed: u64) -> Sample {
  var rng = random.new(seed)
  place = Place.all[rng.below(Place.all.size)]
  var line = Line(place.example_line().poles[0].at)
  for _ in 0..12 {
    feeder = if rng.below(4) == 0 { rng.below(line.poles.size) } else { line.poles.size - 1 }
    goal = Point { x: rng.below(1401), y: rng.below(901) }
    _ = line.extend(feeder, line.poles[feeder].at.toward(goal, 50.0 + 230.0 * rng.float()))
  }

  var refusals = List<Text>()
  for parcel in place.site().parcels {
    if rng.below(8) == 0 { refusals.push(parcel.number) }
  }

  limits = Limits {
    longest_span: SpanLimit(200 + rng.below(100)),
    wire_tension: Tension(300 + rng.below(900)),
    circuit: Circuit.all[rng.below(3)],
    pole_limit: Strength(200 + rng.below(1500)),
    guy_rating: Strength(2000 + rng.below(5000)),
  }

  site = place.site().with_refusals(refusals)
  project = Project().showing(:made_up(place)).with_job(Job { line, refusals, limits })
  Sample { project, line, site, limits, survey: Survey(line, site, limits) }
}

// A line whose guys and spans are often in each other's way. It keeps within 270 ft of its tap.
pub fn crowded_line(seed: u64, tap: Point) -> Line {
  if seed % 2 == 0 { tangle(seed, tap) } else { wheel(seed, tap) }
}

// The same line, with a lead set on about half of its poles.
pub fn with_leads(take line: Line, seed: u64) -> Line {
  var rng = random.new(~seed)
  for pole in 0..line.poles.size {
    if rng.below(2) == 0 { line.set_lead(pole, Lead(10 + rng.below(51))) }
  }

  line
}

// The same site, with farms round the line's poles in place of its own. Most are within reach, some
// of two poles, and a few have the meter right on a pole.
pub fn with_farms(site: Site, line: Line, seed: u64) -> Site {
  var rng = random.new(~seed)
  farms = List.filled_by(8, i => {
    pole = line.poles[rng.below(line.poles.size)].at
    (feet, angle) = (if rng.below(10) == 0 { 0.0 } else { 50.0 * rng.float() }, 6.3 * rng.float())
    meter = site.plan.nearest(F64(pole.x) + feet * angle.cos(), F64(pole.y) + feet * angle.sin())
    Farm { name: "farm {9 - i}", meter }
  })

  Site { ..site, farms }
}

// This doubles back and branches at random.
fn tangle(seed: u64, tap: Point) -> Line {
  var rng = random.new(seed)
  var line = Line(tap)
  for _ in 0..16 {
    spot = Point { x: tap.x - 50 + rng.below(250), y: tap.y - 50 + rng.below(250) }
    nearest = List
      .filled_by(line.poles.size, pole => pole)
      .sorted_by(pole => distance_squared(line.poles[pole].at, spot))
    _ = line.extend(nearest[rng.below(min(nearest.size, 2))], spot)
  }

  line
}

// This goes round a hub, with branches that end near it, so their guys all point at it.
fn wheel(seed: u64, tap: Point) -> Line {
  var rng = random.new(seed)
  var line = Line(tap), rim: Size = 0, angle = 0.0
  hub = Point { x: tap.x + 130, y: tap.y }
  for _ in 0..3 {
    _ = line.extend(rim, hub.toward(line.poles[rim].at, 29.0 + 8.0 * rng.float()))
    angle += 1.7 + 0.5 * rng.float()
    next = made_up_plan.nearest(F64(hub.x) - 130.0 * angle.cos(), F64(hub.y) - 130.0 * angle.sin())
    rim = line.extend(rim, next) else break
  }

  line
}
