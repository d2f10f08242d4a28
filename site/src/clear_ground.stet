// Where else a pole could stand.
import ./geometry { Point, Segment, distance_squared }
import ./guys/bracing { Bracing, first_run_into }
import ./guys/hindrance { may_hinder }
import ./guys/search { bracing_at, bracings_of }
import ./limits { Limits }
import ./line { Line }
import ./plan { Plan }
import ./service { Service, serves }
import ./site { Farm, Site }
import ./station { Station }

// The spots that are tried make a grid, this many feet apart, out to this far from the pole.
const grid_feet = 10
const search_feet = 180

// Whether a pole causes no warning: at itself, along its spans, or by the way it pulls a neighbor.
// A neighbor's other troubles don't count, since moving this pole couldn't cure them.
pub fn is_clear(line: Line, pole: Size, bracings: [Bracing], site: Site, limits: Limits) -> Bool {
  require pole < line.poles.size == bracings.size

  Station(line, pole, bracings, site, limits).warnings.is_empty()
    and line.neighbors(pole).all(neighbor => {
      station = Station(line, neighbor, bracings, site, limits)
      is_fed_from_here = neighbor > pole
      not station.is_unguyed()
        and not station.warnings.has(:unmapped_anchor)
        and not (is_fed_from_here and station.has_span_warning())
    })
}

// The spots to which a pole could move and be clear, without leaving a farm that's been reached,
// passing one to a pole that's across refused land, or giving any pole a new kind of warning.
pub fn clear_spots(line: Line, pole: Size, site: Site, limits: Limits) -> List<Point> {
  require pole < line.poles.size

  // Any other farm keeps its service as it is, or else comes to this pole.
  served = site.farms.filter(farm => serves(line, pole, farm))
  neighbors = line.neighbors(pole).map(neighbor => line.poles[neighbor].at)
  longest = limits.longest_span * limits.longest_span
  before = bracings_of(line, site, limits)
  var trial = copy line
  var spots = List<Point>()
  for spot in grid_around(line.poles[pole].at, site.plan) {
    // This is the cheapest test, and it rules out most of the grid.
    if neighbors.any(neighbor => distance_squared(neighbor, spot) > longest) { continue }
    if not trial.move(pole, spot) or served.any(farm => is_let_down(farm, trial, site)) { continue }

    after = rebraced(before, trial, pole, line.poles[pole].at, site, limits)
    if is_clear(trial, pole, after, site, limits) and not has_new_trouble(before, after, site) {
      spots.push(spot)
    }
  }

  spots
}

fn is_let_down(farm: Farm, line: Line, site: Site) -> Bool {
  service = Service(line, farm)
  service.pole is none or service.refuser(site) is not none
}

// Every pole's bracing, now that one has moved from `start`. To be quick, this keeps the bracing of
// a pole whose pull is the same, unless a span has come into its guys' reach or gone out of it.
fn rebraced(
  before: [Bracing],
  moved: Line,
  pole: Size,
  start: Point,
  site: Site,
  limits: Limits,
) -> List<Bracing> {
  require pole < before.size == moved.poles.size

  neighbors = moved.neighbors(pole)
  spans = neighbors.flat_map(neighbor => {
    [start, moved.poles[pole].at].map(from => Segment { from, to: moved.poles[neighbor].at })
  })

  List.filled_by(before.size, other => {
    is_pulled_anew = other == pole or neighbors.has(other)
    is_passed =
      before[other] is not :unneeded and spans.any(span => may_hinder(span, moved.poles[other].at))
    if is_pulled_anew or is_passed { bracing_at(moved, other, site, limits) } else { before[other] }
  })
}

// Whether some pole's guys have a kind of warning that they didn't have before.
fn has_new_trouble(before: [Bracing], after: [Bracing], site: Site) -> Bool {
  require before.size == after.size

  for pole, now in after {
    if now == before[pole] { continue }
    if now is :impossible(_) and before[pole] is not :impossible(_) { return true }
    if now.has_unmapped_anchor(site) and not before[pole].has_unmapped_anchor(site) { return true }
    for other, theirs in after {
      if other == pole or not now.runs_into(theirs) { continue }
      if [pole, other].any(it => first_run_into(before, it) is none) { return true }
    }
  }

  false
}

// The spots fall on round figures of the site's own coordinates.
fn grid_around(center: Point, plan: Plan) -> List<Point> {
  position = plan.position_of(center)
  x_first = center.x - search_feet + (-position.east).floor_mod(grid_feet)
  y_first = center.y - search_feet + position.north.floor_mod(grid_feet)
  var grid = List<Point>()
  for y in y_first..=center.y + search_feet by grid_feet {
    for x in x_first..=center.x + search_feet by grid_feet {
      spot = plan.point(x, y) else continue
      if distance_squared(center, spot) <= search_feet * search_feet { grid.push(spot) }
    }
  }

  grid
}
