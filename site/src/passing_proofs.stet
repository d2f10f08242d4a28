// Segment.passes_near looks only at four ends and a crossing. This shows that it answers for every
// pair of spots in between.
import ./geometry { Point, Segment, distance_squared, side }
import ./geometry_proofs { is_within, nearness_misses_nothing, spot_along }

// A spot on each of two segments, `first / whole` and `second / whole` of the way along. Any two
// fractions can be written over one whole.
pub spec data Shares { first: Int, second: Int, whole: Int }

pub spec fn are_close(a: Segment, b: Segment, shares: Shares, reach: Int) -> Bool {
  whole = shares.whole
  whole > 0
    and 0 <= shares.first <= whole
    and 0 <= shares.second <= whole
    and gap_squared(a, b, shares) <= reach * reach * whole * whole
}

spec fn gap_squared(a: Segment, b: Segment, shares: Shares) -> Int {
  (p, q) = (spot_along(a, shares.first, shares.whole), spot_along(b, shares.second, shares.whole))
  (q.x - p.x) * (q.x - p.x) + (q.y - p.y) * (q.y - p.y)
}

// Two segments that are within reach anywhere are found to pass near each other.
pub proof fn passing_misses_nothing(a: Segment, b: Segment, shares: Shares, reach: u8) {
  require are_close(a, b, shares, reach)

  about are_close(a, b, shares, reach)
  claim a.passes_near(b, reach)

  boxes_are_near(a, b, shares, reach)
  swapped = Shares { first: shares.second, second: shares.first, whole: shares.whole }

  // Unless they cross, one of them keeps to one side of the other.
  if keeps_to_one_side(b, a) { an_end_is_near(a, b, shares, reach) }
  if keeps_to_one_side(a, b) { an_end_is_near(b, a, swapped, reach) }
}

// A point that's within reach of a wire anywhere is found to be near it.
pub proof fn a_close_point_is_near(point: Point, wire: Segment, shares: Shares, reach: u8) {
  require are_close(Segment { from: point, to: point }, wire, shares, reach)
  claim wire.is_near(point, reach)

  nearness_misses_nothing(wire, point, reach, shares.second, shares.whole)
}

// Each spot is between its segment's ends, and the two are within reach both east and south.
proof fn boxes_are_near(a: Segment, b: Segment, shares: Shares, reach: u8) {
  require are_close(a, b, shares, reach)
  claim a.may_pass_near(b, reach)

  ranges_are_near(a.from.x, a.to.x, b.from.x, b.to.x, shares, reach)
  ranges_are_near(a.from.y, a.to.y, b.from.y, b.to.y, shares, reach)
}

proof fn ranges_are_near(a: Int, b: Int, c: Int, d: Int, shares: Shares, reach: u8) {
  spec whole = shares.whole
  spec gap = blend(c, d, shares.second, whole) - blend(a, b, shares.first, whole)

  require whole > 0 and 0 <= shares.first <= whole and 0 <= shares.second <= whole
  require gap * gap <= reach * reach * whole * whole

  claim min(a, b) <= max(c, d) + reach and min(c, d) <= max(a, b) + reach

  prove -reach * whole <= gap <= reach * whole

  // A blend is between the two numbers that it's made from.
  prove min(a, b) * whole <= blend(a, b, shares.first, whole) <= max(a, b) * whole
    and min(c, d) * whole <= blend(c, d, shares.second, whole) <= max(c, d) * whole
}

spec fn keeps_to_one_side(wire: Segment, base: Segment) -> Bool {
  (start, end) = (across(base, wire.from), across(base, wire.to))
  (start >= 0 and end >= 0) or (start <= 0 and end <= 0)
}

// The wire never comes closer to the base's line than it is at its start.
spec fn leads_away(wire: Segment, base: Segment) -> Bool {
  (start, end) = (across(base, wire.from), across(base, wire.to))
  0 <= start <= end or end <= start <= 0
}

// A point's position along the base and across it, in feet times the base's length.
spec fn along(base: Segment, point: Point) -> Int {
  (base.to.x - base.from.x) * (point.x - base.from.x)
    + (base.to.y - base.from.y) * (point.y - base.from.y)
}

spec fn across(base: Segment, point: Point) -> Int { side(base.from, base.to, point) }

spec fn reversed(segment: Segment) -> Segment { Segment { from: segment.to, to: segment.from } }

proof fn an_end_is_near(base: Segment, wire: Segment, shares: Shares, reach: u8) {
  require are_close(base, wire, shares, reach) and keeps_to_one_side(wire, base)
  claim base.is_near(wire.from, reach)
    or base.is_near(wire.to, reach)
    or wire.is_near(base.from, reach)
    or wire.is_near(base.to, reach)

  if leads_away(wire, base) {
    // This is the plain case. In the other, the wire is turned round first.
    the_start_or_a_base_end_is_near(base, wire, shares, reach)
  } else {
    backward = Shares { ..shares, second: shares.whole - shares.second }
    prove gap_squared(base, reversed(wire), backward) == gap_squared(base, wire, shares)
    the_start_or_a_base_end_is_near(base, reversed(wire), backward, reach)
    nearness_has_no_direction(wire, base.from, reach)
    nearness_has_no_direction(wire, base.to, reach)  // Either end may be the near one.
  }
}

proof fn nearness_has_no_direction(segment: Segment, point: Point, reach: u8) {
  claim reversed(segment).is_near(point, reach) == segment.is_near(point, reach)
}

// The wire starts before the base, beside it or beyond it.
proof fn the_start_or_a_base_end_is_near(base: Segment, wire: Segment, shares: Shares, reach: u8) {
  require are_close(base, wire, shares, reach) and leads_away(wire, base)
  claim base.is_near(wire.from, reach)
    or wire.is_near(base.from, reach)
    or wire.is_near(base.to, reach)

  (start, length) = (along(base, wire.from), distance_squared(base.from, base.to))
  if length == 0 {
    prove base.from == base.to
    nearness_misses_nothing(wire, base.from, reach, shares.second, shares.whole)
  } else if start <= 0 {
    // A wire that starts beyond the base comes to this too, once the base is turned round.
    starting_before(base, wire, shares, reach)
  } else if start < length {
    starting_beside(base, wire, shares, reach)
  } else {
    backward = Shares { ..shares, first: shares.whole - shares.first }
    starting_before(reversed(base), wire, backward, reach)
  }
}

// What's `part / whole` of the way from one number to another, times `whole`.
spec fn blend(start: Int, end: Int, part: Int, whole: Int) -> Int {
  start * whole + (end - start) * part
}

// This is Pythagoras, along the base and across it.
proof fn gap_in_two_parts(base: Segment, wire: Segment, shares: Shares) {
  spec length = distance_squared(base.from, base.to)
  spec x = blend(along(base, wire.from), along(base, wire.to), shares.second, shares.whole)
    - shares.first * length
  spec y = blend(across(base, wire.from), across(base, wire.to), shares.second, shares.whole)
  claim gap_squared(base, wire, shares) * length == x * x + y * y

  p = spot_along(base, shares.first, shares.whole)
  q = spot_along(wire, shares.second, shares.whole)
  (east, south) = (base.to.x - base.from.x, base.to.y - base.from.y)
  turning_keeps_length(east, south, q.x - p.x, q.y - p.y, x, y)
}

proof fn turning_keeps_length(east: Int, south: Int, dx: Int, dy: Int, x: Int, y: Int) {
  require x == east * dx + south * dy and y == east * dy - south * dx
  claim (dx * dx + dy * dy) * (east * east + south * south) == x * x + y * y
}

proof fn squares_keep_order(small: Int, large: Int) {
  require 0 <= small <= large or large <= small <= 0
  claim small * small <= large * large
}

proof fn starting_beside(base: Segment, wire: Segment, shares: Shares, reach: u8) {
  require are_close(base, wire, shares, reach) and leads_away(wire, base)
  require 0 < along(base, wire.from) < distance_squared(base.from, base.to)
  claim base.is_near(wire.from, reach)

  (length, whole) = (distance_squared(base.from, base.to), shares.whole)
  gap_in_two_parts(base, wire, shares)
  mul_monotonic(gap_squared(base, wire, shares), reach * reach * whole * whole, length)
  earlier_is_closer(
    across(base, wire.from),
    across(base, wire.to),
    0,
    1,
    shares.second,
    whole,
    reach * reach * length,
  )
}

proof fn starting_before(base: Segment, wire: Segment, shares: Shares, reach: u8) {
  require are_close(base, wire, shares, reach) and leads_away(wire, base)
  require along(base, wire.from) <= 0 and base.from != base.to
  claim wire.is_near(base.from, reach)

  (length, part, whole) = (distance_squared(base.from, base.to), shares.second, shares.whole)
  (start, end) = (along(base, wire.from), along(base, wire.to))
  prove length > 0
  gap_in_two_parts(base, wire, shares)
  mul_monotonic(gap_squared(base, wire, shares), reach * reach * whole * whole, length)
  x = blend(start, end, part, whole)
  if x <= 0 {
    // The wire's spot is before the base too, so the base's start is at least as close to it.
    squares_keep_order(x, x - shares.first * length)
    a_spot_is_near_the_start(base, wire, part, whole, reach)
  } else {
    // On its way to that spot the wire draws level with the base's start, and is closer there.
    prove end > 0
    earlier_is_closer(
      across(base, wire.from),
      across(base, wire.to),
      -start,
      end - start,
      part,
      whole,
      reach * reach * length,
    )
    a_spot_is_near_the_start(base, wire, -start, end - start, reach)
  }
}

proof fn a_spot_is_near_the_start(base: Segment, wire: Segment, part: Int, whole: Int, reach: u8) {
  spec length = distance_squared(base.from, base.to)
  spec x = blend(along(base, wire.from), along(base, wire.to), part, whole)
  spec y = blend(across(base, wire.from), across(base, wire.to), part, whole)

  require 0 <= part <= whole and whole > 0 and length > 0
  require x * x + y * y <= reach * reach * length * whole * whole

  claim wire.is_near(base.from, reach)

  shares = Shares { first: 0, second: part, whole }
  gap_in_two_parts(base, wire, shares)
  scaling_keeps_order(gap_squared(base, wire, shares), reach * reach * whole * whole, length)
  nearness_misses_nothing(wire, base.from, reach, part, whole)
}

// If a number that moves away from zero is within a limit at some time, it was earlier too.
proof fn earlier_is_closer(
  start: Int,
  end: Int,
  early: Int,
  early_whole: Int,
  late: Int,
  whole: Int,
  limit: Int,
) {
  spec (before, after) = (blend(start, end, early, early_whole), blend(start, end, late, whole))

  require 0 <= start <= end or end <= start <= 0
  require early >= 0 and early_whole > 0 and whole > 0 and early * whole <= late * early_whole
  require after * after <= limit * whole * whole

  claim before * before <= limit * early_whole * early_whole

  (small, large) = (before * whole, after * early_whole)
  squares_keep_order(small, large)
  mul_monotonic(after * after, limit * whole * whole, early_whole * early_whole)
}
