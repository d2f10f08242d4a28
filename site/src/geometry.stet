// Points and straight lines on the plan. Positions are whole feet, east and south of the plan's top
// left corner, so every test of what touches what is exact.

// No plan is more than a mile each way.
pub const longest_side = 5280

pub type East = Int where 0 <= it <= longest_side
pub type South = Int where 0 <= it <= longest_side
pub data Point { x: East, y: South }
pub data Segment { from: Point, to: Point }

pub fn points(pairs: [(East, South)]) -> List<Point> { pairs.map(((x, y)) => Point { x, y }) }

pub fn distance_squared(a: Point, b: Point) -> Int {
  (b.x - a.x) * (b.x - a.x) + (b.y - a.y) * (b.y - a.y)
}

pub fn distance(a: Point, b: Point) -> F64 { F64(distance_squared(a, b)).sqrt() }

// The point that's this many feet along the way to `goal`, or `goal` itself if that's nearer.
pub fn Point.toward(self, goal: Point, feet: F64) -> Point {
  if distance(self, goal) <= feet { return goal }
  share = feet / distance(self, goal)
  (x, y) = (F64(@x) + F64(goal.x - @x) * share, F64(@y) + F64(goal.y - @y) * share)
  Point {
    x: x.round().to_int_clamped(0, longest_side),
    y: y.round().to_int_clamped(0, longest_side),
  }
}

// Positive if `point` is on the right for someone who walks from `from` to `to`, negative if it's
// on the left, and zero if it's in line. Its size is twice the area of the three points' triangle.
pub fn side(from: Point, to: Point, point: Point) -> Int {
  (to.x - from.x) * (point.y - from.y) - (to.y - from.y) * (point.x - from.x)
}

pub fn Segment.length(self) -> F64 { distance(@from, @to) }

pub fn Segment.middle(self) -> Point {
  Point { x: (@from.x + @to.x) / 2, y: (@from.y + @to.y) / 2 }
}

// Whether `point` is within `reach` feet of some part of the segment.
pub fn Segment.is_near(self, point: Point, reach: u8) -> Bool {
  reach_squared = Int(reach) * reach
  length_squared = distance_squared(@from, @to)
  progress = (@to.x - @from.x) * (point.x - @from.x) + (@to.y - @from.y) * (point.y - @from.y)
  if progress <= 0 { return distance_squared(@from, point) <= reach_squared }
  if progress >= length_squared { return distance_squared(@to, point) <= reach_squared }

  offset = side(@from, @to, point)
  offset * offset <= reach_squared * length_squared
}

fn Segment.divides(self, a: Point, b: Point) -> Bool {
  side(@from, @to, a).sign() * side(@from, @to, b).sign() < 0
}

// Whether each passes through the other. Two that only meet at an end don't cross.
pub fn Segment.crosses(self, other: Segment) -> Bool {
  @divides(other.from, other.to) and other.divides(@from, @to)
}

// A quick test that rules out most pairs. It's false if one is wholly more than `reach` feet to the
// north, south, east or west of the other.
pub fn Segment.may_pass_near(self, other: Segment, reach: u8) -> Bool {
  min(@from.x, @to.x) <= max(other.from.x, other.to.x) + reach
    and min(other.from.x, other.to.x) <= max(@from.x, @to.x) + reach
    and min(@from.y, @to.y) <= max(other.from.y, other.to.y) + reach
    and min(other.from.y, other.to.y) <= max(@from.y, @to.y) + reach
}

// Whether the two come within `reach` feet of each other.
pub fn Segment.passes_near(self, other: Segment, reach: u8) -> Bool {
  if not @may_pass_near(other, reach) { return false }
  @crosses(other)
    or @is_near(other.from, reach)
    or @is_near(other.to, reach)
    or other.is_near(@from, reach)
    or other.is_near(@to, reach)
}

// The corners go clockwise, and the edges count as part of the triangle.
pub data Triangle { a: Point, b: Point, c: Point } where side(a, b, c) > 0

pub fn Triangle.has(self, point: Point) -> Bool {
  side(@a, @b, point) >= 0 and side(@b, @c, point) >= 0 and side(@c, @a, point) >= 0
}

// A triangle and a segment are apart only if one of their four lines runs between them.
pub fn Triangle.touches(self, segment: Segment) -> Bool {
  not (segment.is_left_of(@a, @b)
    or segment.is_left_of(@b, @c)
    or segment.is_left_of(@c, @a)
    or @is_left_of(segment.from, segment.to)
    or @is_left_of(segment.to, segment.from))
}

// Where a segment enters the triangle and where it leaves, as shares of the way along it.
pub fn Triangle.clip(self, segment: Segment) -> (F64, F64)? {
  if not @touches(segment) { return none }
  var (enters, leaves) = (0.0, 1.0)
  for (from, to) in [(@a, @b), (@b, @c), (@c, @a)] {
    (start, end) = (side(from, to, segment.from), side(from, to, segment.to))
    if start < 0 { enters = max(enters, F64(start) / F64(start - end)) }
    if end < 0 { leaves = min(leaves, F64(start) / F64(start - end)) }
  }

  (enters, leaves)
}

fn Segment.is_left_of(self, from: Point, to: Point) -> Bool {
  side(from, to, @from) < 0 and side(from, to, @to) < 0
}

fn Triangle.is_left_of(self, from: Point, to: Point) -> Bool {
  side(from, to, @a) < 0 and side(from, to, @b) < 0 and side(from, to, @c) < 0
}
