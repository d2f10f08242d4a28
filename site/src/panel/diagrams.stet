// Two small drawings of one pole: its forces from above, and its guy from the side.
import ../guys/guy { Guy, attachment_height }
import ../lead { longest_own_lead }
import ../line { pole_name }
import ../planner
import ../pull { Force, span_pulls }
import ../station { Station }

// The longest arrow or ring in the diagram is this far from its middle.
const radius = 52.0

pub view ForceDiagram(station: Station) {
  live pulls = span_pulls(planner.line, station.index, planner.limits)
  live tension = F64(planner.limits.span_tension())
  live scale = radius / max(@tension, station.pull.size())
  live limit = F64(planner.limits.pole_limit) * @scale

  <figure>
    <svg class="forces" viewBox="-75 -70 150 140" role="img" aria-label="The forces on the pole">
      <circle class="limit" r={min(@limit, 66.0).to_fixed(1)}/>
      for i, neighbor in planner.line.neighbors(station.index) key i {
        label = @pulls[i] * ((@tension * @scale + 12.0) / @tension)
        <path class="span-pull" d={arrow(@pulls[i] * @scale)}/>
        <text x={label.x.to_fixed(1)} y={label.y.to_fixed(1)}>{pole_name(neighbor)}</text>
      }
      for i, guy in station.bracing.guys() key i {
        <path class="hold" d={arrow(guy.hold() * @scale)}/>
      }
      <path class="net-pull" d={arrow(station.pull * @scale)}/>
      <circle class="timber" r="4"/>
    </svg>
    <figcaption>"From above. The ring is the limit."</figcaption>
  </figure>
}

// An arrow from the middle of the diagram. One that's too short to have a direction is left out.
fn arrow(tip: Force) -> Text {
  if tip.size() < 2.0 { return "" }
  back = tip * (min(6.0, tip.size()) / tip.size())
  wing = Force { x: -back.y, y: back.x } * 0.6
  "M 0 0 L {pair(tip)} M {pair(tip - back + wing)} L {pair(tip)} L {pair(tip - back - wing)}"
}

fn pair(at: Force) -> Text { "{at.x.to_fixed(1)} {at.y.to_fixed(1)}" }

// The view from the side is 70 ft wide, which is room for any lead that the page picks, even one
// that rounding has lengthened.
const longest_at_full_size = F64(longest_own_lead + 1)

// For a longer lead the view draws back, until the guy takes up as much of it as this lead would.
const drawn_back_lead = 42.0

// It's drawn in feet, with the foot of the pole at the origin and the pull toward the right.
pub view SideView(station: Station) {
  live guy = station.bracing.guys().first()
  live lean = if station.is_unguyed() { 9 } else { 0 }
  live lead = @guy?.lead() else 0.0
  live scale = if @lead > longest_at_full_size { @lead / drawn_back_lead } else { 1.0 }
  live left = if @guy is not none { -@lead / 2.0 - 25.0 * @scale } else { -35.0 }

  <figure>
    <svg
      class="side"
      viewBox="{@left.to_fixed(1)} {-50.0 * @scale} {70.0 * @scale} {65.0 * @scale}"
      role="img"
      aria-label="The pole from the side"
    >
      if @guy is some(first) { <GuyFromSide guy={first}/> }
      <g class="standing" transform="rotate({@lean})">
        <path class="timber" d="M -1 6 L -0.7 -35 H 0.7 L 1 6 Z M -4.5 -33 h 9 v 1.1 h -9 Z"/>
        <path class="insulator" d="M -3.6 -33 v -1.5 M 3.6 -33 v -1.5"/>
        if station.bracing is not :unneeded {
          <path class="net-pull" d="M 2 -30 H 16 M 13 -32 L 16 -30 L 13 -28"/>
        }
      </g>
      <rect class="earth" x="-70" width="140" height="25"/>
    </svg>
    <figcaption>"From the side"</figcaption>
  </figure>
}

view GuyFromSide(guy: Guy) {
  <path class="hold" d="M 0 {-attachment_height} L {-guy.lead()} 0 l -2 3 m -1.6 -1.1 l 3.2 2.2"/>
  <text x={-guy.lead() / 2.0} y="6">"{guy.lead().to_fixed(0)} ft"</text>
}
