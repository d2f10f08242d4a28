// What the search has to try. Its figures are written out again here on purpose, so that a slip in
// the search's own lists can't drop a choice unnoticed.
import ../geometry { Point }
import ../lead { Lead }
import ../limits { Limits }
import ../plan { Plan }
import ../pull { Force }
import ../site { Site }
import ./guy { Guy, can_hold, pair_of_guys, single_guy }
import ./hindrance { is_clear_of, is_well_placed }
import ./situation { Situation }

pub const promised_spreads = [20.0, 35.0, 50.0]

pub spec fn promised_leads(set_lead: Lead?) -> [F64] {
  if set_lead is some(feet) { [F64(feet)] } else { [15.0, 20.0, 25.0, 30.0, 35.0, 40.0, 45.0] }
}

pub spec fn promised_first_lead(set_lead: Lead?) -> F64 {
  if set_lead is some(feet) { F64(feet) } else { 30.0 }
}

pub spec fn fits(proposal: List<Guy>?, here: Situation, site: Site, limits: Limits) -> Bool {
  proposal is some(guys)
    and guys.all(guy => is_well_placed(guy, site) and is_clear_of(guy, here.hazards))
    and can_hold(guys, here.pull, limits)
}

pub spec fn one_guy_fits(here: Situation, site: Site, limits: Limits) -> Bool {
  any lead in promised_leads(here.set_lead) {
    fits(single_guy(here.pole, here.pull, lead, site.plan), here, site, limits)
  }
}

pub spec fn a_pair_fits(here: Situation, site: Site, limits: Limits) -> Bool {
  any spread in promised_spreads {
    any lead in promised_leads(here.set_lead) {
      fits(pair_of_guys(here.pole, here.pull, lead, spread, site.plan), here, site, limits)
    }
  }
}

pub spec fn can_be_guyed(here: Situation, site: Site, limits: Limits) -> Bool {
  one_guy_fits(here, site, limits) or a_pair_fits(here, site, limits)
}

// These are the one guy that goes at this lead, or one of the pairs that do.
pub spec fn stand_at(guys: List<Guy>, lead: F64, pole: Point, pull: Force, plan: Plan) -> Bool {
  single_guy(pole, pull, lead, plan) == guys
    or any spread in promised_spreads { pair_of_guys(pole, pull, lead, spread, plan) == guys }
}
