// What a mouse or a finger does on the map.
import browser
import extra/gestures { Pointers }
import ../geometry { Point, distance }
import ../planner
import ./camera

// What the pointer came down on. A pole is held at the spot where it was picked up, so that it
// doesn't jump.
type Grip = ground | tap | pole(east: F64, south: F64) | spent

var pointers = Pointers()
var grip = Grip.ground

pub live is_pressed = @pointers.count() > 0

// Where the mouse is on the plan, while it's over open ground.
pub var hover: Point? = none

// A click here would put a pole into the span that feeds this one.
pub live hovered_span = if @hover is some(point) { span_at(point) } else { none }

fn point_under(event: PointerEvent) -> Point {
  (x, y) = camera.feet_at(event.x, event.y)
  planner.plan.nearest(x, y)
}

fn pole_under(event: PointerEvent) -> Size? {
  point = point_under(event)
  reach = camera.feet_per_pixel * if event.touch { 22.0 } else { 14.0 }
  nearest = try planner.survey.stations.min_by(station => distance(station.at, point))
  if distance(nearest.at, point) <= reach { nearest.index } else { none }
}

fn span_at(point: Point) -> Size? {
  feet = min(camera.feet_per_pixel * 8.0, camera.marker_scale * 12.5)
  reach = u8(feet.to_int_clamped(1, 255))
  planner.survey.stations.find_where(it => it.span is some(span) and span.is_near(point, reach))
}

pub fn press(event: PointerEvent) {
  if event.button != 0 { return }
  @pointers.press(event)
  @grip = :ground

  // A second finger makes it a pinch.
  if @pointers.count() > 1 { return planner.cancel_drag() }
  pole = pole_under(event) else return take_focus("plan")
  take_focus("pole-{pole}")
  planner.select(pole)
  if pole == 0 {
    @grip = :tap
    return
  }

  (x, y) = camera.feet_at(event.x, event.y)
  at = planner.line.poles[pole].at
  @grip = :pole(F64(at.x) - x, F64(at.y) - y)
  planner.begin_drag(pole)
}

// A press moves the focus itself. The browser would give it to the topmost pole and not the
// nearest, and for a finger's drag would leave it in a field, whose new limit then wouldn't be
// used. This doesn't scroll, as Window.focus does, since that would slide the map from under the
// pointer.
fn take_focus(id: Str) { document.get_element_by_id(id)?.focus(prevent_scroll: true) }

pub fn move(event: PointerEvent) {
  @hover = if event.touch or pole_under(event) is not none { none } else { point_under(event) }
  motion = @pointers.move(event) else return
  match @grip {
    :ground => camera.follow(motion)
    :pole(east, south) => {
      (x, y) = camera.feet_at(event.x, event.y)
      planner.drag_to(planner.plan.nearest(x + east, y + south))
    }
    :tap => {
      planner.explain_tap()
      @grip = :spent
    }
    :spent => {}
  }
}

pub fn lift(event: PointerEvent) {
  is_click = @pointers.lift(event)
  planner.drop()
  if is_click and @grip == :ground { click_ground(point_under(event)) }
}

fn click_ground(point: Point) {
  @hover = none
  if not planner.is_adding { return planner.select(none) }
  if span_at(point) is some(pole) {
    planner.split_span(pole, point)
  } else {
    planner.add_pole(point)
  }
}

pub fn leave() { @hover = none }

pub fn cancel(event: PointerEvent) {
  @pointers.cancel(event)
  planner.cancel_drag()
}

// The wheel alone scrolls the page, as it does everywhere else.
pub fn turn_wheel(event: PointerEvent) {
  if not (event.ctrl or event.meta) { return }
  event.prevent_default()
  camera.follow(gestures.wheel(event))
}
