// What a guy is, where a lead puts its anchor, and how hard it holds.
import ../geometry { Point, Segment, distance }
import ../lead { longest_lead }
import ../limits { Limits }
import ../plan { Plan }
import ../pull { Force }

// How far up the pole a guy is attached, in feet.
pub const attachment_height = 30.0

// `load` is the tension along the slanting cable, in pounds.
pub data Guy { pole: Point, anchor: Point, load: Int }

pub fn Guy.path(self) -> Segment { Segment { from: @pole, to: @anchor } }
pub fn Guy.lead(self) -> F64 { distance(@pole, @anchor) }
pub fn Guy.cable_length(self) -> F64 { @lead().hypot(attachment_height) }

// The level part of the guy's pull, which is all that holds the pole back.
pub fn Guy.hold(self) -> Force {
  Force.toward(@pole, @anchor, F64(@load) * @lead() / @cable_length())
}

fn Guy.holding(pole: Point, anchor: Point, level_pounds: F64) -> Guy {
  lead = distance(pole, anchor)
  load = level_pounds * lead.hypot(attachment_height) / lead
  Guy { pole, anchor, load: load.round().to_int_clamped() }
}

// The guy is on this pole, and is anchored close enough to it for a look round it to miss nothing.
pub spec fn Guy.runs_from(self, pole: Point) -> Bool {
  @pole == pole
    and (@anchor.x - pole.x).abs() <= longest_lead
    and (@anchor.y - pole.y).abs() <= longest_lead
}

// What's left of a pull once each of these guys has pulled back.
pub spec fn left_by(guys: [Guy], pull: Force) -> Force {
  last = guys.last() else return pull
  left_by(guys[..guys.size - 1], pull) + last.hold()
}

// No guy is loaded past its rating, and the pole can take whatever pull they leave.
pub fn can_hold(guys: [Guy], pull: Force, limits: Limits) -> Bool {
  claim result
    == (guys.all(guy => 0 <= guy.load <= limits.guy_rating)
      and left_by(guys, pull).pounds() <= limits.pole_limit)

  var left = pull
  for done, guy in guys {
    invariant identical(left, left_by(guys[..done], pull))

    left += guy.hold()
  }

  guys.all(guy => 0 <= guy.load <= limits.guy_rating) and left.pounds() <= limits.pole_limit
}

// This is none if the anchor would be off the plan, and so is a pair if either would.
pub fn single_guy(pole: Point, pull: Force, lead: F64, plan: Plan) -> List<Guy>? {
  claim if result is some(guys) { guys.size == 1 and guys.all(guy => guy.runs_from(pole)) }

  [Guy.holding(pole, try anchor_behind(pole, pull, lead, 0.0, plan), pull.size())]
}

// Anchors are staked to the nearest foot, so the two seldom share the pull quite evenly.
pub fn pair_of_guys(pole: Point, pull: Force, lead: F64, spread: F64, plan: Plan) -> List<Guy>? {
  claim if result is some(guys) { guys.size == 2 and guys.all(guy => guy.runs_from(pole)) }

  first = try anchor_behind(pole, pull, lead, -spread, plan)
  second = try anchor_behind(pole, pull, lead, spread, plan)
  (u, v) = (Force.toward(pole, first, 1.0), Force.toward(pole, second, 1.0))
  [
    Guy.holding(pole, first, cross(v, pull) / cross(u, v)),
    Guy.holding(pole, second, cross(pull, u) / cross(u, v)),
  ]
}

fn cross(a: Force, b: Force) -> F64 { a.x * b.y - a.y * b.x }

fn anchor_behind(pole: Point, pull: Force, lead: F64, degrees_off: F64, plan: Plan) -> Point? {
  angle = (-pull.y).atan2(-pull.x) + degrees_off.to_radians()
  east = (lead * angle.cos()).round().to_int_clamped(-longest_lead, longest_lead)
  south = (lead * angle.sin()).round().to_int_clamped(-longest_lead, longest_lead)
  plan.point(pole.x + east, pole.y + south)
}
