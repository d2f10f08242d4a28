// What a mouse or a finger does on the map.
import extra/gestures { Pointers }
import ../geometry { Point, distance }
import ../planner
import ./camera

// What the pointer came down on. A pole is held at the spot where it was picked up, so that it
// doesn't jump.
type Grip = ground | tap | pole(east: F64, south: F64) | spent

var pointers = Pointers()
var grip = Grip.ground

fn point_under(event: PointerEvent) -> Point {
  (x, y) = camera.feet_at(event.x, event.y)
  Point.nearest(x, y)
}

fn pole_under(event: PointerEvent) -> Size? {
  point = point_under(event)
  reach = camera.feet_per_pixel * if event.touch { 22.0 } else { 14.0 }
  nearest = try planner.survey.stations.min_by(station => distance(station.at, point))
  if distance(nearest.at, point) <= reach { nearest.index } else { none }
}

pub fn press(event: PointerEvent) {
  if event.button != 0 { return }
  @pointers.press(event)
  @grip = :ground

  // A second finger makes it a pinch.
  if @pointers.count() > 1 { return planner.cancel_drag() }
  pole = pole_under(event) else return
  planner.select(pole)
  if pole == 0 {
    @grip = :tap
    return
  }

  (x, y) = camera.feet_at(event.x, event.y)
  at = planner.line.poles[pole].at
  @grip = :pole(F64(at.x) - x, F64(at.y) - y)
  planner.begin_drag(pole)
}

pub fn move(event: PointerEvent) {
  motion = @pointers.move(event) else return
  match @grip {
    :ground => camera.follow(motion)
    :pole(east, south) => {
      (x, y) = camera.feet_at(event.x, event.y)
      planner.drag_to(Point.nearest(x + east, y + south))
    }
    :tap => {
      planner.explain_tap()
      @grip = :spent
    }
    :spent => {}
  }
}

pub fn lift(event: PointerEvent) {
  is_click = @pointers.lift(event)
  planner.drop()
  if is_click and @grip == :ground { planner.select(none) }
}

pub fn cancel(event: PointerEvent) {
  @pointers.cancel(event)
  planner.cancel_drag()
}

// The wheel alone scrolls the page, as it does everywhere else.
pub fn turn_wheel(event: PointerEvent) {
  if not (event.ctrl or event.meta) { return }
  event.prevent_default()
  camera.follow(gestures.wheel(event))
}
