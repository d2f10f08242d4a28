// Where else a pole could stand, which the map shows as green dots.
import ./geometry { Point, Segment, distance_squared }
import ./guys/bracing { Bracing }
import ./guys/hindrance { may_hinder }
import ./guys/search { bracing_at, bracings_of }
import ./limits { Limits }
import ./line { Line }
import ./plan { Plan }
import ./service { Service, serves }
import ./site { Farm, Site }
import ./warnings/pole_warnings {
  anchor_warnings, ground_warnings, guy_warnings, service_warning, service_warnings,
}
import ./warnings/span_warnings { is_too_long, span_warnings }
import ./warnings/warning { Subject, Warning }

// The spots that are tried make a grid, this many feet apart, out to this far from the pole.
const grid_feet = 10
const search_feet = 180

// A line in which one pole is tried at other spots. The last three fields are from where it began:
// that spot, the farms that it served there, and every pole's bracing.
data Trial { line: Line, pole: Size, start: Point, served: List<Farm>, before: List<Bracing> }

fn Trial.new(line: Line, pole: Size, bracings: [Bracing], site: Site) -> Trial {
  require pole < line.poles.size == bracings.size

  served = site.farms.filter(farm => serves(line, pole, farm))
  Trial { line, pole, start: line.poles[pole].at, served, before: bracings }
}

// Whether a pole causes no warning where it stands.
pub fn is_clear(line: Line, pole: Size, bracings: [Bracing], site: Site, limits: Limits) -> Bool {
  require pole < line.poles.size == bracings.size

  Trial(line, pole, bracings, site).is_clear(site, limits)
}

// The spots to which a pole could move and cause no warning.
pub fn clear_spots(line: Line, pole: Size, site: Site, limits: Limits) -> List<Point> {
  require pole < line.poles.size

  neighbors = line.neighbors(pole).map(neighbor => line.poles[neighbor].at)
  var trial = Trial(line, pole, bracings_of(line, site, limits), site)
  var spots = List<Point>()
  for spot in grid_around(line.poles[pole].at, site.plan) {
    // This is the cheapest test, and it rules out most of the grid.
    if neighbors.any(from => is_too_long(Segment { from, to: spot }, limits)) { continue }
    if trial.line.move(pole, spot) and trial.is_clear(site, limits) { spots.push(spot) }
  }

  spots
}

// Every warning has a subject, and each subject has a test here of whether the pole is to blame.
fn Trial.is_clear(self, site: Site, limits: Limits) -> Bool {
  Subject.all.all(subject => match subject {
    :service => @has_clear_services(site)
    :ground => ground_warnings(@line.poles[@pole].at, site).is_empty()
    :span => @has_clear_spans(site, limits)
    :guys => @has_clear_guys(site, limits)
  })
}

// Each farm that the pole served is still reached with no warning, by whichever pole, and so is
// each that it serves now. No other farm's service has changed.
fn Trial.has_clear_services(self, site: Site) -> Bool {
  @served.all(farm => {
    service = Service(@line, farm)
    service.pole is not none and service_warning(service, site) is none
  }) and service_warnings(@line, @pole, site).is_empty()
}

// No span on the pole has a warning. Any other span could only gain one by meeting one of these.
fn Trial.has_clear_spans(self, site: Site, limits: Limits) -> Bool {
  (@pole == 0 or span_warnings(@line, @pole, site, limits).is_empty())
    and @line.fed_from(@pole).all(fed => span_warnings(@line, fed, site, limits).is_empty())
}

// The pole's own guys have no warning. Nor do its neighbors', since it pulls on them, except that
// those may go on meeting other guys. No other pole's guys gain a kind of warning.
fn Trial.has_clear_guys(self, site: Site, limits: Limits) -> Bool {
  after = rebraced(@before, @line, @pole, @start, site, limits)
  about_guys(after, @pole, site).is_empty()
    and @line.neighbors(@pole).all(neighbor => {
      about_guys(after, neighbor, site).all(warning => warning is :clashing_guys(_))
    })
    and not gains_a_guy_warning(@before, after, site)
}

fn about_guys(bracings: [Bracing], pole: Size, site: Site) -> List<Warning> {
  guy_warnings(bracings, pole) + anchor_warnings(bracings[pole], site)
}

// Whether some pole's guys have a kind of warning that they didn't have before. To be quick, this
// looks only at guys that have changed, and at those that they run into.
fn gains_a_guy_warning(before: [Bracing], after: [Bracing], site: Site) -> Bool {
  require before.size == after.size

  for changed, now in after {
    if now == before[changed] { continue }
    for pole, theirs in after {
      if pole != changed and not now.runs_into(theirs) { continue }
      is_new = about_guys(after, pole, site).any(warning => {
        not about_guys(before, pole, site).any(earlier => is_same_kind(earlier, warning))
      })

      if is_new { return true }
    }
  }

  false
}

// Two warnings about guys are of one kind if they differ only in what they blame.
fn is_same_kind(a: Warning, b: Warning) -> Bool {
  match a {
    :unguyed(_) => b is :unguyed(_)
    :clashing_guys(_) => b is :clashing_guys(_)
    else => a == b
  }
}

// Every pole's bracing, now that one has moved from `start`. To be quick, this keeps the bracing of
// a pole whose pull is the same, unless a span has come into its guys' reach or gone out of it.
fn rebraced(
  before: [Bracing],
  moved: Line,
  pole: Size,
  start: Point,
  site: Site,
  limits: Limits,
) -> List<Bracing> {
  require pole < before.size == moved.poles.size

  if moved.poles[pole].at == start { return before }
  neighbors = moved.neighbors(pole)
  spans = neighbors.flat_map(neighbor => {
    [start, moved.poles[pole].at].map(from => Segment { from, to: moved.poles[neighbor].at })
  })

  List.filled_by(before.size, other => {
    is_pulled_anew = other == pole or neighbors.has(other)
    is_passed =
      before[other] is not :unneeded and spans.any(span => may_hinder(span, moved.poles[other].at))
    if is_pulled_anew or is_passed { bracing_at(moved, other, site, limits) } else { before[other] }
  })
}

// The spots fall on round figures of the site's own coordinates.
fn grid_around(center: Point, plan: Plan) -> List<Point> {
  position = plan.position_of(center)
  x_first = center.x - search_feet + (-position.east).floor_mod(grid_feet)
  y_first = center.y - search_feet + position.north.floor_mod(grid_feet)
  var grid = List<Point>()
  for y in y_first..=center.y + search_feet by grid_feet {
    for x in x_first..=center.x + search_feet by grid_feet {
      spot = plan.point(x, y) else continue
      if distance_squared(center, spot) <= search_feet * search_feet { grid.push(spot) }
    }
  }

  grid
}
