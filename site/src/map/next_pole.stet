// While poles are being added, this shows how far a span can reach, and what a click would add.
import ../geometry { Segment }
import ../line { span_feet }
import ../planner
import ../warnings/span_warnings { is_too_long }
import ./camera
import ./pointer
import ./shapes { pinned, segments_path }

pub view NextPole() {
  live from = planner.line.poles[planner.feeder].at

  <g class="next-pole screen-only">
    <circle
      class="reach"
      cx={@from.x}
      cy={@from.y}
      r={planner.limits.longest_span}
      clip-path="url(#plan-edge)"
    />
    if pointer.hover is some(to) and not planner.is_dragging {
      span = Segment { from: @from, to }
      is_split = pointer.hovered_span is not none
      is_long = not is_split and is_too_long(span, planner.limits)
      <g class="preview" class.is-faulty={is_long or not planner.line.has_room_at(to)}>
        if not is_split { <path d={segments_path([span])}/> }
        <g transform={pinned(to, camera.marker_scale)}>
          <circle r="6.5"/>
          <text x="14" y="22">
            if is_split { "Split this span" } else { "{span_feet(span)} ft" }
          </text>
        </g>
      </g>
    }
  </g>
}
