// Where a pole's guys go. The search tries arrangements from the plainest to the most awkward.
// `hindrance_to` has the last word on each, so a slip in the search can't put an anchor in a road.
import ../geometry { Point }
import ../lead { own_leads }
import ../limits { Limits }
import ../line { Line }
import ../plan { Plan }
import ../pull { Force }
import ../site { Site }
import ./bracing { Bracing }
import ./guy { Guy, can_hold, pair_of_guys, single_guy }
import ./hindrance { Hindrance, in_the_way_of, is_clear_of, is_well_placed }
import ./search_spec {
  a_pair_fits, can_be_guyed, fits, one_guy_fits, promised_first_lead, promised_leads,
  promised_spreads, stand_at,
}
import ./situation { Situation, situation_at }

// The degrees by which each of a pair of guys may stand off from straight behind the pull.
const spreads = [20.0, 35.0, 50.0]

pub fn bracings_of(line: Line, site: Site, limits: Limits) -> List<Bracing> {
  List.filled_by(line.poles.size, pole => bracing_at(line, pole, site, limits))
}

pub fn bracing_at(line: Line, pole: Size, site: Site, limits: Limits) -> Bracing {
  require pole < line.poles.size

  brace(situation_at(line, pole, site, limits), site, limits)
}

pub fn brace(here: Situation, site: Site, limits: Limits) -> Bracing {
  claim (result is :unneeded) == (here.pull.pounds() <= limits.pole_limit)
  claim if result is :guyed(guys, _) { guys.size >= 1 and can_hold(guys, here.pull, limits) }
  claim every guy in result.guys() { guy.runs_from(here.pole) and is_well_placed(guy, site) }
  claim every guy in result.guys() { is_clear_of(guy, here.hazards) }

  // No other lead is used than the one that's set, or than the page's own if none is.
  claim if result is :guyed(guys, _) {
    any lead in promised_leads(here.set_lead) {
      stand_at(guys, lead, here.pole, here.pull, site.plan)
    }
  }

  // The usual guy is used wherever it fits, and the search gives up only if nothing does.
  spec first = single_guy(here.pole, here.pull, promised_first_lead(here.set_lead), site.plan)
  claim if result is not :unneeded and fits(first, here, site, limits) {
    result is :guyed(guys, none) and first == guys
  }

  claim if result is :impossible(_) { not can_be_guyed(here, site, limits) }

  if here.pull.pounds() <= limits.pole_limit { return :unneeded }

  leads: List<F64> = if here.set_lead is some(feet) {
    [F64(feet)]
  } else {
    own_leads.map(it => F64(it))
  }

  // The usual guy mostly fits, and laying out all the others is the slow part.
  if single_guy(here.pole, here.pull, leads[0], site.plan) is some(usual)
      and hindrance_to(usual, here, site, limits) is none {
    return :guyed(usual, none)
  }

  var avoided: Hindrance? = none
  arrangements = proposals(here.pole, here.pull, leads, site.plan)
  for tried, proposal in arrangements {
    invariant every earlier in arrangements[..tried] { not fits(earlier, here, site, limits) }

    guys = proposal else {
      avoided = avoided else Hindrance.edge_of_plan
      continue
    }

    hindrance = hindrance_to(guys, here, site, limits) else return :guyed(guys, avoided)
    avoided = avoided else hindrance
  }

  // None of the arrangements fits, and all that were promised are among them.
  prove every proposal in arrangements { not fits(proposal, here, site, limits) }
  prove not one_guy_fits(here, site, limits)
  prove not a_pair_fits(here, site, limits)
  :impossible(avoided else panic("there's always an arrangement to try"))
}

fn hindrance_to(guys: [Guy], here: Situation, site: Site, limits: Limits) -> Hindrance? {
  claim (result is none)
    == (guys.all(guy => is_well_placed(guy, site) and is_clear_of(guy, here.hazards))
      and can_hold(guys, here.pull, limits))

  for guy in guys {
    if in_the_way_of(guy, here.hazards, site) is some(hindrance) { return hindrance }
  }

  if can_hold(guys, here.pull, limits) { none } else { :overload }
}

// The arrangements to try, best first. One that would leave the plan is none.
fn proposals(pole: Point, pull: Force, leads: [F64], plan: Plan) -> List<List<Guy>?> {
  require leads.size >= 1
  claim every proposal in result {
    if proposal is some(guys) { guys.all(guy => guy.runs_from(pole)) }
  }

  claim every proposal in result {
    if proposal is some(guys) {
      any lead in leads { stand_at(guys, lead, pole, pull, plan) }
    }
  }

  claim result.size >= 1 and result[0] == single_guy(pole, pull, leads[0], plan)
  claim every lead in leads { result.has(single_guy(pole, pull, lead, plan)) }
  claim every spread in promised_spreads {
    every lead in leads { result.has(pair_of_guys(pole, pull, lead, spread, plan)) }
  }

  var found = leads.map(lead => single_guy(pole, pull, lead, plan))
  for spread in spreads {
    for lead in leads { found.push(pair_of_guys(pole, pull, lead, spread, plan)) }
  }

  found
}
