// Where a pole's guys go. The search tries arrangements from the plainest to the most awkward.
// `hindrance_to` has the last word on each, so a slip in the search can't put an anchor in a road.
import ./geometry { Point, Segment, distance }
import ./lead { Lead, longest_lead, longest_own_lead, own_leads }
import ./limits { Limits }
import ./line { Line, Pole }
import ./plan { Plan }
import ./pull { Force, unbalanced_pull }
import ./site { Site, setback }

// How far up the pole a guy is attached, in feet.
pub const attachment_height = 30.0

// The degrees by which each of a pair of guys may stand off from straight behind the pull.
const spreads = [20.0, 35.0, 50.0]

// Spans and guys have to stay more than this many feet apart, unless they share a pole.
pub const wire_clearance = 5

// `load` is the tension along the slanting cable, in pounds.
pub data Guy { pole: Point, anchor: Point, load: Int }

pub fn Guy.path(self) -> Segment { Segment { from: @pole, to: @anchor } }
pub fn Guy.lead(self) -> F64 { distance(@pole, @anchor) }
pub fn Guy.cable_length(self) -> F64 { @lead().hypot(attachment_height) }

// The level part of the guy's pull, which is all that holds the pole back.
pub fn Guy.hold(self) -> Force {
  Force.toward(@pole, @anchor, F64(@load) * @lead() / @cable_length())
}

fn Guy.holding(pole: Point, anchor: Point, level_pounds: F64) -> Guy {
  lead = distance(pole, anchor)
  load = level_pounds * lead.hypot(attachment_height) / lead
  Guy { pole, anchor, load: load.round().to_int_clamped() }
}

// A span is known by the pole that it feeds.
pub type Hindrance =
  | obstruction(name: Text)
  | refusal(owner: Text)
  | edge_of_plan
  | existing_line
  | span(fed: Size)
  | pole(other: Size)
  | overload

// A wire to keep clear of, and what's said to be in the way of a guy that doesn't.
pub data Wire { path: Segment, hindrance: Hindrance }

// The guy is on this pole, and is anchored close enough to it for `may_hinder` to miss nothing.
pub spec fn Guy.runs_from(self, pole: Point) -> Bool {
  @pole == pole
    and (@anchor.x - pole.x).abs() <= longest_lead
    and (@anchor.y - pole.y).abs() <= longest_lead
}

// Whether a wire is close enough to a pole that it might be in the way of even the longest guy.
pub fn may_hinder(wire: Segment, pole: Point) -> Bool {
  wire.may_pass_near(Segment { from: pole, to: pole }, longest_lead + wire_clearance)
}

// Whether there's a span that feeds `fed`, and it isn't on this pole.
pub spec fn is_foreign(line: Line, fed: Size, pole: Size) -> Bool {
  1 <= fed < line.poles.size and fed != pole and line.poles[fed].feeder != pole
}

// Poles are spaced so that the page's own leads can't land an anchor on one, but a longer lead can.
pub fn has_long_lead(pole: Pole) -> Bool { pole.lead is some(feet) and feet > longest_own_lead }

// The wires that a pole's guys have to keep clear of, in the order in which they're blamed. The
// wires on the pole itself are left out, and the existing line is on the tap. For a long lead, the
// pole at the far end of each of its own spans counts as a wire of no length.
pub fn wires_around(line: Line, pole: Size, site: Site) -> List<Wire> {
  require pole < line.poles.size

  // It has every such wire that's within a guy's reach, and nothing else.
  claim if pole > 0 { result.any(wire => wire.path == site.existing_line) }
  claim every fed in 1..line.poles.size {
    if is_foreign(line, fed, pole) and may_hinder(line.span_to(fed), line.poles[pole].at) {
      result.any(wire => wire.path == line.span_to(fed))
    }
  }

  claim every other, it in line.poles {
    if has_long_lead(line.poles[pole])
        and line.are_joined(pole, other)
        and may_hinder(foot_of(it), line.poles[pole].at) {
      result.any(wire => wire.path == foot_of(it))
    }
  }

  claim every wire in result {
    match wire.hindrance {
      :existing_line => pole > 0 and wire.path == site.existing_line
      :span(fed) => is_foreign(line, fed, pole) and wire.path == line.span_to(fed)
      :pole(other) => has_long_lead(line.poles[pole])
        and other < line.poles.size
        and line.are_joined(pole, other)
        and wire.path == foot_of(line.poles[other])
      else => false
    }
  }

  var wires = List<Wire>()
  if pole > 0 {
    wires.push(Wire { path: site.existing_line, hindrance: :existing_line })
  }

  for fed in 1..line.poles.size {
    invariant every other, it in line.poles {
      is_done = line.are_joined(pole, other) and max(pole, other) < fed
      if has_long_lead(line.poles[pole])
          and is_done
          and may_hinder(foot_of(it), line.poles[pole].at) {
        wires.any(found => found.path == foot_of(it))
      }
    }

    feeder = line.poles[fed].feeder
    wire = if fed != pole and feeder != pole {
      Wire { path: line.span_to(fed), hindrance: :span(fed) }
    } else if has_long_lead(line.poles[pole]) {
      neighbor = if fed == pole { feeder } else { fed }
      Wire { path: foot_of(line.poles[neighbor]), hindrance: :pole(neighbor) }
    } else {
      continue
    }

    if may_hinder(wire.path, line.poles[pole].at) { wires.push(wire) }
  }

  wires
}

pub fn foot_of(pole: Pole) -> Segment { Segment { from: pole.at, to: pole.at } }

// `avoided` is what ruled out the single guy that was tried first, if anything did.
pub type Bracing = unneeded | guyed(guys: List<Guy>, avoided: Hindrance?) | impossible(Hindrance)

pub fn Bracing.guys(self) -> List<Guy> {
  claim if self is :guyed(guys, _) { result == guys } else { result.is_empty() }

  if self is :guyed(guys, _) { guys } else { [] }
}

pub fn Bracing.has_unmapped_anchor(self, site: Site) -> Bool {
  @guys().any(guy => not site.is_mapped(guy.anchor))
}

// Whether any of these guys is too close to any of the other's.
pub fn Bracing.runs_into(self, other: Bracing) -> Bool {
  claim result == any guy in @guys() {
    any it in other.guys() { guy.path().passes_near(it.path(), wire_clearance) }
  }

  :guyed(ours, _) = self else return false
  :guyed(theirs, _) = other else return false
  ours.any(guy => theirs.any(it => guy.path().passes_near(it.path(), wire_clearance)))
}

// The first other pole whose guys this one's run into. `bracings` has every pole's.
pub fn first_run_into(bracings: [Bracing], pole: Size) -> Size? {
  require pole < bracings.size
  claim (result is none)
    == every other, it in bracings { other == pole or not bracings[pole].runs_into(it) }

  ours = bracings[pole]
  if ours is not :guyed(_, _) { return none }
  for other, theirs in bracings {
    if other != pole and ours.runs_into(theirs) { return other }
  }

  none
}

// The anchor is out of every road, driveway, creek, pond and building, the cable passes over none
// of them, and neither is on land whose owner has refused, nor the anchor right beside it.
pub spec fn is_well_placed(guy: Guy, site: Site) -> Bool {
  site.ways.all(way => not way.is_near(guy.anchor) and not way.is_under(guy.path()))
    and site.obstacles.all(
      it => not it.region.has(guy.anchor) and not it.region.touches(guy.path())
    )
    and site.parcels.all(parcel => not (parcel.is_refused and parcel.region.touches(guy.path())))
    and site.parcels.all(it => not (it.is_refused and it.region.borders(guy.anchor, setback)))
}

pub spec fn is_clear_of(guy: Guy, wires: [Wire]) -> Bool {
  wires.all(wire => not wire.path.passes_near(guy.path(), wire_clearance))
}

// What's left of a pull once each of these guys has pulled back.
pub spec fn left_by(guys: [Guy], pull: Force) -> Force {
  last = guys.last() else return pull
  left_by(guys[..guys.size - 1], pull) + last.hold()
}

// No guy is loaded past its rating, and the pole can take whatever pull they leave.
pub fn can_hold(guys: [Guy], pull: Force, limits: Limits) -> Bool {
  claim result
    == (guys.all(guy => 0 <= guy.load <= limits.guy_rating)
      and left_by(guys, pull).pounds() <= limits.pole_limit)

  var left = pull
  for done, guy in guys {
    invariant identical(left, left_by(guys[..done], pull))

    left += guy.hold()
  }

  guys.all(guy => 0 <= guy.load <= limits.guy_rating) and left.pounds() <= limits.pole_limit
}

// What the search has to try. These are kept apart from its own lists, so it can't drop a choice.
const promised_spreads = [20.0, 35.0, 50.0]

spec fn promised_leads(set_lead: Lead?) -> [F64] {
  if set_lead is some(feet) { [F64(feet)] } else { [15.0, 20.0, 25.0, 30.0, 35.0, 40.0, 45.0] }
}

spec fn promised_first_lead(set_lead: Lead?) -> F64 {
  if set_lead is some(feet) { F64(feet) } else { 30.0 }
}

spec fn fits(proposal: List<Guy>?, pull: Force, wires: [Wire], site: Site, limits: Limits) -> Bool {
  proposal is some(guys)
    and guys.all(guy => is_well_placed(guy, site) and is_clear_of(guy, wires))
    and can_hold(guys, pull, limits)
}

spec fn one_guy_fits(
  pole: Point,
  pull: Force,
  wires: [Wire],
  site: Site,
  limits: Limits,
  set_lead: Lead?,
) -> Bool {
  any lead in promised_leads(set_lead) {
    fits(single_guy(pole, pull, lead, site.plan), pull, wires, site, limits)
  }
}

spec fn a_pair_fits(
  pole: Point,
  pull: Force,
  wires: [Wire],
  site: Site,
  limits: Limits,
  set_lead: Lead?,
) -> Bool {
  any spread in promised_spreads {
    any lead in promised_leads(set_lead) {
      fits(pair_of_guys(pole, pull, lead, spread, site.plan), pull, wires, site, limits)
    }
  }
}

pub spec fn can_be_guyed(
  pole: Point,
  pull: Force,
  wires: [Wire],
  site: Site,
  limits: Limits,
  set_lead: Lead?,
) -> Bool {
  one_guy_fits(pole, pull, wires, site, limits, set_lead)
    or a_pair_fits(pole, pull, wires, site, limits, set_lead)
}

// These are the one guy that goes at this lead, or one of the pairs that do.
pub spec fn stand_at(guys: List<Guy>, lead: F64, pole: Point, pull: Force, plan: Plan) -> Bool {
  single_guy(pole, pull, lead, plan) == guys
    or any spread in promised_spreads { pair_of_guys(pole, pull, lead, spread, plan) == guys }
}

pub fn bracings_of(line: Line, site: Site, limits: Limits) -> List<Bracing> {
  List.filled_by(line.poles.size, pole => bracing_at(line, pole, site, limits))
}

pub fn bracing_at(line: Line, pole: Size, site: Site, limits: Limits) -> Bracing {
  require pole < line.poles.size

  pull = unbalanced_pull(line, pole, limits)
  wires = wires_around(line, pole, site)
  brace(line.poles[pole].at, pull, wires, site, limits, set_lead: line.poles[pole].lead)
}

pub fn brace(
  pole: Point,
  pull: Force,
  wires: [Wire],
  site: Site,
  limits: Limits,
  set_lead: Lead? = none,
) -> Bracing {
  claim (result is :unneeded) == (pull.pounds() <= limits.pole_limit)
  claim if result is :guyed(guys, _) { guys.size >= 1 and can_hold(guys, pull, limits) }
  claim every guy in result.guys() { guy.runs_from(pole) and is_well_placed(guy, site) }
  claim every guy in result.guys() { is_clear_of(guy, wires) }

  // No other lead is used than the one that's set, or than the page's own if none is.
  claim if result is :guyed(guys, _) {
    any lead in promised_leads(set_lead) { stand_at(guys, lead, pole, pull, site.plan) }
  }

  // The usual guy is used wherever it fits, and the search gives up only if nothing does.
  claim if result is not :unneeded
      and fits(
        single_guy(pole, pull, promised_first_lead(set_lead), site.plan),
        pull,
        wires,
        site,
        limits,
      ) {
    result is :guyed(guys, none)
      and single_guy(pole, pull, promised_first_lead(set_lead), site.plan) == guys
  }

  claim if result is :impossible(_) { not can_be_guyed(pole, pull, wires, site, limits, set_lead) }

  if pull.pounds() <= limits.pole_limit { return :unneeded }

  leads: List<F64> = if set_lead is some(feet) { [F64(feet)] } else { own_leads.map(it => F64(it)) }

  // The usual guy mostly fits, and laying out all the others is the slow part.
  if single_guy(pole, pull, leads[0], site.plan) is some(usual)
      and hindrance_to(usual, pull, wires, site, limits) is none {
    return :guyed(usual, none)
  }

  var avoided: Hindrance? = none
  arrangements = proposals(pole, pull, leads, site.plan)
  for tried, proposal in arrangements {
    invariant every earlier in arrangements[..tried] {
      not fits(earlier, pull, wires, site, limits)
    }

    guys = proposal else {
      avoided = avoided else Hindrance.edge_of_plan
      continue
    }

    hindrance = hindrance_to(guys, pull, wires, site, limits) else return :guyed(guys, avoided)
    avoided = avoided else hindrance
  }

  // None of the arrangements fits, and all that were promised are among them.
  prove every proposal in arrangements { not fits(proposal, pull, wires, site, limits) }
  prove not one_guy_fits(pole, pull, wires, site, limits, set_lead)
  prove not a_pair_fits(pole, pull, wires, site, limits, set_lead)
  :impossible(avoided else panic("there's always an arrangement to try"))
}

fn hindrance_to(guys: [Guy], pull: Force, wires: [Wire], site: Site, limits: Limits) -> Hindrance? {
  claim (result is none)
    == (guys.all(guy => is_well_placed(guy, site) and is_clear_of(guy, wires))
      and can_hold(guys, pull, limits))

  for guy in guys {
    if in_the_way_of(guy, wires, site) is some(hindrance) { return hindrance }
  }

  if can_hold(guys, pull, limits) { none } else { :overload }
}

// Where several things are in a guy's way, the ground is blamed first, and the wires last.
fn in_the_way_of(guy: Guy, wires: [Wire], site: Site) -> Hindrance? {
  claim (result is none) == (is_well_placed(guy, site) and is_clear_of(guy, wires))

  if site.obstruction_at(guy.anchor) is some(name) { return :obstruction(name) }
  if site.obstruction_along(guy.path()) is some(name) { return :obstruction(name) }
  if site.refuser_along(guy.path()) is some(owner) { return :refusal(owner) }
  if site.refuser_beside(guy.anchor) is some(owner) { return :refusal(owner) }
  wires.first_where(wire => wire.path.passes_near(guy.path(), wire_clearance))?.hindrance
}

// The arrangements to try, best first. One that would leave the plan is none.
fn proposals(pole: Point, pull: Force, leads: [F64], plan: Plan) -> List<List<Guy>?> {
  require leads.size >= 1
  claim every proposal in result {
    if proposal is some(guys) { guys.all(guy => guy.runs_from(pole)) }
  }

  claim every proposal in result {
    if proposal is some(guys) {
      any lead in leads { stand_at(guys, lead, pole, pull, plan) }
    }
  }

  claim result.size >= 1 and result[0] == single_guy(pole, pull, leads[0], plan)
  claim every lead in leads { result.has(single_guy(pole, pull, lead, plan)) }
  claim every spread in promised_spreads {
    every lead in leads { result.has(pair_of_guys(pole, pull, lead, spread, plan)) }
  }

  var found = leads.map(lead => single_guy(pole, pull, lead, plan))
  for spread in spreads {
    for lead in leads { found.push(pair_of_guys(pole, pull, lead, spread, plan)) }
  }

  found
}

fn single_guy(pole: Point, pull: Force, lead: F64, plan: Plan) -> List<Guy>? {
  claim if result is some(guys) { guys.size == 1 and guys.all(guy => guy.runs_from(pole)) }

  [Guy.holding(pole, try anchor_behind(pole, pull, lead, 0.0, plan), pull.size())]
}

// Anchors are staked to the nearest foot, so the two seldom share the pull quite evenly.
fn pair_of_guys(pole: Point, pull: Force, lead: F64, spread: F64, plan: Plan) -> List<Guy>? {
  claim if result is some(guys) { guys.size == 2 and guys.all(guy => guy.runs_from(pole)) }

  first = try anchor_behind(pole, pull, lead, -spread, plan)
  second = try anchor_behind(pole, pull, lead, spread, plan)
  (u, v) = (Force.toward(pole, first, 1.0), Force.toward(pole, second, 1.0))
  [
    Guy.holding(pole, first, cross(v, pull) / cross(u, v)),
    Guy.holding(pole, second, cross(pull, u) / cross(u, v)),
  ]
}

fn cross(a: Force, b: Force) -> F64 { a.x * b.y - a.y * b.x }

fn anchor_behind(pole: Point, pull: Force, lead: F64, degrees_off: F64, plan: Plan) -> Point? {
  angle = (-pull.y).atan2(-pull.x) + degrees_off.to_radians()
  east = (lead * angle.cos()).round().to_int_clamped(-longest_lead, longest_lead)
  south = (lead * angle.sin()).round().to_int_clamped(-longest_lead, longest_lead)
  plan.point(pole.x + east, pole.y + south)
}
