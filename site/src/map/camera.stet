// Which part of the plan the map shows.
import extra/gestures { Motion }
import extra/zoomable/zoom { Extent, Zoom, point_at }
import ../geometry { Point }
import ../plan { made_up_plan }
import ../planner

live width = F64(planner.plan.width)
live height = F64(planner.plan.height)

var framing = Zoom()

// The size of the map on the screen, in pixels.
var frame_width = 1400.0
var frame_height = 900.0

live fit = min(@frame_width / @width, @frame_height / @height)

// How much further out the whole plan is seen from than a made-up one, which is the yardstick.
live remoteness =
  min(@frame_width / F64(made_up_plan.width), @frame_height / F64(made_up_plan.height)) / @fit

// Every plan zooms as close, in pixels to the foot, unless it's closer than that to begin with.
live most_zoom = max(8.0 * @remoteness, 1.0)

live across = Extent(@frame_width, @width * @fit)
live down = Extent(@frame_height, @height * @fit)

pub live feet_per_pixel = 1.0 / (@fit * @framing.scale)

// Markers and labels keep their size on the screen, except on a map so small that they'd hide it.
pub live marker_scale = min(@feet_per_pixel, 2.4 * @remoteness)

pub live can_zoom_in = @framing.scale < @most_zoom
pub live can_zoom_out = @framing.scale > 1.0

pub live feet_across = @frame_width * @feet_per_pixel

pub live view_box = {
  (left, top) = feet_at(0.0, 0.0)
  "{left} {top} {@feet_across} {@frame_height * @feet_per_pixel}"
}

// The position on the plan that's drawn at this pixel of the map.
pub fn feet_at(x: F64, y: F64) -> (F64, F64) {
  (
    @width * point_at(x, @framing.x, @framing.scale, @across),
    @height * point_at(y, @framing.y, @framing.scale, @down),
  )
}

pub fn resize(new_width: F64, new_height: F64) {
  if new_width < 1.0 or new_height < 1.0 { return }
  (@frame_width, @frame_height) = (new_width, new_height)
  keep_plan_in_frame()
}

pub fn follow(motion: Motion) { @framing.follow(motion, @across, @down, @most_zoom) }

pub fn zoom_by(scale: F64) {
  follow(Motion { x: @frame_width / 2.0, y: @frame_height / 2.0, scale })
}

// A step is a tenth of the frame.
pub fn pan(steps_east: Int, steps_south: Int) {
  (dx, dy) = (F64(-steps_east) * @frame_width / 10.0, F64(-steps_south) * @frame_height / 10.0)
  follow(Motion { x: 0.0, y: 0.0, dx, dy })
}

pub fn show_all() { @framing = Zoom() }

pub fn shows(point: Point) -> Bool {
  ((left, top), (right, bottom)) = (feet_at(0.0, 0.0), feet_at(@frame_width, @frame_height))
  left <= F64(point.x) <= right and top <= F64(point.y) <= bottom
}

pub fn bring_into_view(point: Point) {
  @framing = Zoom(scale: @framing.scale, x: F64(point.x) / @width, y: F64(point.y) / @height)
  keep_plan_in_frame()
}

// Any motion, even an empty one, stops at the plan's edges.
fn keep_plan_in_frame() { follow(Motion { x: 0.0, y: 0.0 }) }
