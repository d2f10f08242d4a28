// How a survey's findings are put into words, for both the screen and the downloads.
import ./geometry { Point, Segment }
import ./guys/guy { Guy }
import ./guys/hindrance { Hindrance }
import ./limits { Limits }
import ./line { Line, pole_name }
import ./pull { Force }
import ./site { Site }
import ./station { Station }
import ./warnings/warning { Warning }

pub fn pounds(force: Int) -> Text { "{force.with_commas()} lb" }

pub fn span_name(line: Line, index: Size) -> Text {
  "{pole_name(line.poles[index].feeder)}–{pole_name(index)}"
}

pub fn bearing(segment: Segment) -> Text {
  "{Force.toward(segment.from, segment.to, 1.0).azimuth().zero_pad(3)}°"
}

// There are several owners if the point is on a boundary, or if parcels overlap. Each is named
// once.
pub fn owners_at(site: Site, point: Point) -> Text {
  var owners = List<Text>()
  for parcel in site.parcels {
    if parcel.region.has(point) and not owners.has(parcel.owner) { owners.push(parcel.owner) }
  }

  if owners.is_empty() { "unmapped" } else { owners.join(" / ") }
}

// The distance and the bearing are rounded, so the anchor's exact place follows them.
pub fn guy_place(guy: Guy, site: Site) -> Text {
  offset = "{guy.lead().to_fixed(0)} ft at {bearing(guy.path())}"
  anchor = site.plan.position_of(guy.anchor)
  place = "{anchor.east} east, {anchor.north} north"
  "{offset} ({place}), on {owners_at(site, guy.anchor)} land"
}

pub fn hindrance_text(hindrance: Hindrance, line: Line) -> Text {
  match hindrance {
    :obstruction(name) => "{name} is in the way"
    :refusal(owner) => "{owner} has refused permission"
    :edge_of_plan => "the anchor would be off the plan"
    :existing_line => "the existing line is in the way"
    :span(fed) => "span {span_name(line, fed)} is in the way"
    :pole(other) => "{pole_name(other)} is in the way"
    :overload => "the pull is too much for the guys that fit here"
  }
}

pub fn warning_text(warning: Warning, station: Station, line: Line, limits: Limits) -> Text {
  (pole, span) = (pole_name(station.index), span_name(line, station.index))
  match warning {
    :unguyed(hindrance) => {
      reason = hindrance_text(hindrance, line)
      "{pole} needs a guy for {pounds(station.pull.pounds())}, but {reason}."
    }
    :clashing_guys(other) => "{pole}'s guy runs into {pole_name(other)}'s."
    :misplaced(name) => "{pole} stands in or too near {name}."
    :unmapped_pole => "{pole} stands on unmapped land."
    :unmapped_anchor => "{pole}'s anchor is on unmapped land."
    :long_span(feet) => "Span {span} is {feet} ft, over the limit of {limits.longest_span} ft."
    :over_building(name) => "Span {span} passes over {name}."
    :over_refused_land(owner) => "Span {span} is over {owner} land, where permission was refused."
    :clashing_wires => "Span {span} runs into other wires."
    :unmapped_span => "Span {span} passes over unmapped land."
    :refused_service(farm, owner) =>
      "Service to {farm} is over {owner} land, where permission was refused."
  }
}
