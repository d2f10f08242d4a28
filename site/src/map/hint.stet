import ../line { pole_name }
import ../planner

// A line above the map that says what to do next.
pub view Hint() {
  <p class="hint screen-only">
    if planner.is_adding {
      "Click to add a pole after {pole_name(planner.feeder)}. Pick another pole to branch from it."
    } else if planner.selected is some(pole) and not planner.spots.is_empty() {
      "On any green dot, {pole_name(pole)} would cause no warning."
    } else if planner.survey.services.any(service => service.pole is none) {
      "Choose “Add poles” to carry the line on to each red ring."
    } else {
      "Drag a pole, and watch the pulls, the guys and the owners change."
    }
  </p>
}
