import browser
import icons { Icon }
import extra/zoomable/buttons
import ../keys
import ../planner
import ./camera
import ./next_pole { NextPole }
import ./pointer
import ./scenery { Scenery }
import ./wires { Wires }

fn follow_size(element: HTMLElement) {
  ResizeObserver(_ => {
    size = element.get_bounding_client_rect()
    camera.resize(size.width, size.height)
  }).observe(element)
}

pub view PlanMap() {
  // This is none during a drag, when the map has to stay still under the pointer.
  live followed = if planner.selected is some(pole) and not planner.is_dragging {
    some(planner.line.poles[pole].at)
  } else {
    none
  }

  task keep_selection_in_view {
    restart on @followed

    if @followed is some(at) and not camera.shows(at) { camera.bring_into_view(at) }
  }

  task show_new_site {
    restart on planner.choice, planner.plan

    camera.show_all()
  }

  <div class="map" on.mount={follow_size(element)}>
    // The land is a picture of its own, so that a drag doesn't paint it again.
    <svg id="land" viewBox={camera.view_box}><Scenery/></svg>
    <svg
      id="plan"
      viewBox={camera.view_box}
      role="group"
      aria-label="Plan of the line"
      tabindex="-1"
      class.is-dragging={planner.is_dragging}
      class.is-adding={planner.is_adding}
      on.pointerdown={pointer.press(event)}
      on.mousedown={event.prevent_default()}
      on.pointermove={pointer.move(event)}
      on.pointerup={pointer.lift(event)}
      on.pointercancel={pointer.cancel(event)}
      on.pointerleave={pointer.leave()}
      on.wheel={pointer.turn_wheel(event)}
      on.keydown={keys.press_arrow(event)}
    >
      if planner.is_adding { <NextPole/> } else { <ClearGround/> }
      <Wires/>
    </svg>
    <ScaleBar/>
    <buttons.Buttons
      can_zoom_in={camera.can_zoom_in}
      can_zoom_out={camera.can_zoom_out}
      on.zoom={camera.zoom_by(value)}
    />
  </div>
}

// Each dot is a stroke of no length, with round ends.
view ClearGround() {
  <path
    class="clear-ground screen-only"
    d={planner.spots.map(spot => "M {spot.x} {spot.y} h 0").join(" ")}
  />
}

// The ruler is a share of the map's width, so that it's still true on paper.
view ScaleBar() {
  live feet = [1000, 500, 200, 100, 50, 20].first_where(
    it => F64(it) / camera.feet_per_pixel <= 120.0
  ) else 10

  <div class="scale-bar">
    <span class="north"><Icon name={icons.navigation_2}/>"N"</span>
    <span class="ruler" style.width="{100.0 * F64(@feet) / camera.feet_across}cqw">
      "{@feet} ft"
    </span>
  </div>
}
