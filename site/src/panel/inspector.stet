// The selected pole, and why it's braced as it is.
import icons { Icon }
import ../clear_ground { is_clear }
import ../guys/hindrance { Hindrance }
import ../lead { Lead, usual_lead }
import ../line { Line, pole_name }
import ../planner
import ../sheet/staking_list { role_text }
import ../station { Station }
import ../wording { pounds }
import ./diagrams { ForceDiagram, SideView }
import ./lead_field { LeadField }

pub view Inspector(station: Station) {
  live limit = planner.limits.pole_limit
  live lead = planner.line.poles[station.index].lead

  <section id="inspector" tabindex="-1" class="inspector screen-only" aria-label="Selected pole">
    <header>
      <h2>{pole_name(station.index)}</h2>
      <p class="muted">
        "{role_text(station)}, on {wording.owners_at(planner.site, station.at)} land"
      </p>
    </header>
    <div class="diagrams">
      <ForceDiagram station={station}/>
      <SideView station={station}/>
    </div>
    <div class="verdict">
      <p>
        <strong class="pull-figure">{pounds(station.pull.pounds())}</strong>
        " of pull is {if station.bracing is :unneeded { "within" } else { "over" }} the {pounds(@limit)} limit."
      </p>
      <Bracing station={station} lead={@lead}/>
    </div>
    if station.span is some(span) {
      <Remedy pole={station.index}/>
      <div class="actions">
        <button class="small" on.click={planner.split_span(station.index, span.middle())}>
          <Icon name={icons.git_commit_horizontal}/>
          "Split span {wording.span_name(planner.line, station.index)}"
        </button>
        <button class="small" on.click={planner.remove_pole(station.index)}>
          <Icon name={icons.trash_2}/>"Remove pole"
        </button>
      </div>
    }
    <LeadField pole={station.index} lead={@lead}/>
  </section>
}

view Remedy(pole: Size) {
  bracings = planner.survey.stations.map(station => station.bracing)

  if is_clear(planner.line, pole, bracings, planner.site, planner.limits) { return }
  if planner.spots.is_empty() {
    <p class="muted">"There's no clear spot nearby. Try splitting a span, or moving a neighbor."</p>
  } else {
    <button class="primary" on.click={planner.move_to_clear_ground(pole)}>
      <Icon name={icons.wand_sparkles}/>"Move to the nearest clear spot"
    </button>
  }
}

view Bracing(station: Station, lead: Lead?) {
  match station.bracing {
    :unneeded => <p>"It needs no guy."</p>
    :impossible(hindrance) => <p class="danger">
      "No guy fits: {wording.hindrance_text(hindrance, planner.line)}."
    </p>
    :guyed(guys, avoided) => {
      for i, guy in guys key i {
        <p>
          <strong class="guy-figure">"Guy"</strong>
          " {wording.guy_place(guy, planner.site)}, carrying {pounds(guy.load)}."
        </p>
      }
      if avoided is some(hindrance) {
        first = if lead is some(feet) {
          "A single guy at {feet} ft"
        } else {
          "The usual {usual_lead} ft guy"
        }
        <p class="muted">"{first} won't do: {reason(hindrance, planner.line)}."</p>
      }
    }
  }
}

fn reason(hindrance: Hindrance, line: Line) -> Text {
  if hindrance is :overload {
    "it couldn't hold this pull"
  } else {
    wording.hindrance_text(hindrance, line)
  }
}
