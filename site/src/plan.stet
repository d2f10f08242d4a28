// The rectangle that a site is drawn on, and where that lies on the ground.
import ./geometry { East, Point, South }

// Feet east and north, as the site's file gives them and as the crew is told them.
pub data Position { east: Int, north: Int }

// `corner` is the southwest one.
pub data Plan { corner: Position, width: East, height: South }

pub const made_up_plan = Plan { corner: Position { east: 0, north: 0 }, width: 1400, height: 900 }

pub fn Plan.has(self, point: Point) -> Bool { point.x <= @width and point.y <= @height }

// This is none if it would be off the plan.
pub fn Plan.point(self, x: Int, y: Int) -> Point? {
  if 0 <= x <= @width and 0 <= y <= @height { Point { x, y } } else { none }
}

pub fn Plan.nearest(self, x: F64, y: F64) -> Point {
  Point { x: x.round().to_int_clamped(0, @width), y: y.round().to_int_clamped(0, @height) }
}

pub fn Plan.middle(self) -> Point { Point { x: @width / 2, y: @height / 2 } }

pub fn Plan.position_of(self, point: Point) -> Position {
  Position { east: @corner.east + point.x, north: @corner.north + @height - point.y }
}

// This is none if it would be off the plan.
pub fn Plan.point_at(self, position: Position) -> Point? {
  @point(position.east - @corner.east, @corner.north + @height - position.north)
}
