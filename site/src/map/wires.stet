// The new line: its spans, service wires, guys, pulls and poles.
import ../geometry { Segment }
import ../guys/guy { Guy }
import ../line { pole_name, span_feet }
import ../planner
import ../station { Station }
import ./camera
import ./shapes { heading, pinned, pinned_along, segments_path }

// The arrow for a pull as hard as one span's is this many pixels long.
const arrow_pixels = 52.0

pub view Wires() {
  for i, service in planner.survey.services key i {
    if service.wire is some(wire) { <path class="service-wire" d={segments_path([wire])}/> }
  }
  for station in planner.survey.stations {
    if station.span is some(span) {
      <Span span={span} is_faulty={station.has_span_warning()}/>
    }
  }
  for station in planner.survey.stations {
    for i, guy in station.bracing.guys() key i { <GuyWire guy={guy}/> }
  }
  for station in planner.survey.stations { <Pole station={station}/> }
}

view Span(span: Segment, is_faulty: Bool) {
  <g class="span" class.is-faulty={is_faulty}>
    <path class="casing" d={segments_path([span])}/>
    <path class="wire" d={segments_path([span])}/>
    if span.length() / camera.marker_scale > 90.0 {
      <text transform={pinned_along(span, camera.marker_scale)} y="-7">"{span_feet(span)} ft"</text>
    }
  </g>
}

view GuyWire(guy: Guy) {
  <g class="guy">
    <path class="casing" d={segments_path([guy.path()])}/>
    <path class="cable" d={segments_path([guy.path()])}/>
    <path
      class="anchor"
      d="M -3.5 -3.5 h 7 v 7 h -7 Z"
      transform="{pinned(guy.anchor, camera.marker_scale)} rotate({heading(guy.path()).to_fixed(1)})"
    />
  </g>
}

view Pole(station: Station) {
  live label = label_offset(station)

  <g
    class="pole"
    id="pole-{station.index}"
    role="button"
    tabindex="0"
    aria-label="Pole {pole_name(station.index)}"
    aria-pressed={planner.selected == station.index}
    on.keydown.enter={
      planner.select(station.index)
      Window.focus("inspector")
    }
    on.keydown.space.prevent={planner.select(station.index)}
    on.focus={planner.select(station.index)}
    class.is-tap={station.index == 0}
    class.is-faulty={not station.warnings.is_empty()}
    transform={pinned(station.at, camera.marker_scale)}
  >
    <PullArrow station={station}/>
    <circle class="halo" r="14"/>
    <circle class="butt" r="6.5"/>
    <g transform="translate({@label.0.to_fixed(1)} {@label.1.to_fixed(1)})">
      if station.bracing is :unneeded {
        <text class="name" y="4">{pole_name(station.index)}</text>
      } else {
        <text class="name" y="-2">{pole_name(station.index)}</text>
        <text class="pounds" y="11">"{station.pull.pounds().with_commas()} lb"</text>
      }
    </g>
  </g>
}

view PullArrow(station: Station) {
  live tip = 7.0 + arrow_pixels * station.pull.size() / F64(planner.limits.span_tension())

  if @tip >= 12.0 {
    <path
      class="pull"
      class.is-slight={station.bracing is :unneeded}
      transform="rotate({station.pull.azimuth()})"
      d="M -1.6 0 V {7.0 - @tip} H -5.5 L 0 {-2.0 - @tip} L 5.5 {7.0 - @tip} H 1.6 V 0 Z"
    />
  }
}

// A pole's label goes in the widest gap between its spans, its guys and its arrow.
fn label_offset(station: Station) -> (F64, F64) {
  var ends = planner.line.neighbors(station.index).map(other => planner.line.poles[other].at)
    + station.bracing.guys().map(guy => guy.anchor)
  existing = planner.site.existing_line
  if station.index == 0 { ends.extend([existing.from, existing.to]) }
  var taken = ends.map(to => heading(Segment { from: station.at, to }))
  if station.bracing is not :unneeded { taken.push(F64(station.pull.azimuth() - 90)) }

  angle = middle_of_widest_gap(taken).to_radians()
  reach = if station.bracing is :unneeded { (22.0, 19.0) } else { (44.0, 32.0) }
  (reach.0 * angle.cos(), reach.1 * angle.sin())
}

// Of gaps that are much the same, the first is kept, so that a label doesn't flicker between them.
fn middle_of_widest_gap(headings: [F64]) -> F64 {
  sorted = headings.map(it => it.floor_mod(360.0)).sorted()
  var (widest, middle) = (0.0, -90.0)
  for i, start in sorted {
    gap = (sorted.get(i + 1) else sorted[0] + 360.0) - start
    if gap > widest + 10.0 { (widest, middle) = (gap, start + gap / 2.0) }
  }

  middle
}
