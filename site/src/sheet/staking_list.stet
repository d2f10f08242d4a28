// The staking list tells the crew where to drive a stake for each pole and anchor.
import fields
import ../limits { Limits }
import ../line { Line, pole_name, span_feet }
import ../site { Site }
import ../station { Station }
import ../survey { Survey }
import ../wording

// `east` and `north` are in the site's own coordinates.
pub data Stake {
  pole: Size,
  role: Text,
  east: Int,
  north: Int,
  land: Text,
  span: Int?,
  route: Text,
  pull: Int,
  guys: List<Text>,
  notes: List<Text>,
  warnings: List<Text>,
}

pub Stake is fields.Fields

pub fn stakes(survey: Survey, line: Line, site: Site, limits: Limits) -> List<Stake> {
  // Each pole has a row, with its place, its pull, and all its anchors and warnings.
  claim result.size == survey.stations.size
  claim every i, station in survey.stations {
    stake = result[i]
    stake.pole == station.index
      and stake.east - site.plan.corner.east == station.at.x
      and stake.north - site.plan.corner.north == site.plan.height - station.at.y
      and stake.pull == station.pull.pounds()
      and stake.guys.size == station.bracing.guys().size
      and stake.warnings.size == station.warnings.size
  }

  // The notes of a pole whose lead is set end by saying so, whether or not it has a guy.
  claim every i, station in survey.stations {
    if line.poles.get(station.index)?.lead is some(feet) {
      result[i].notes.last() == "Lead set to {feet} ft."
    }
  }

  survey.stations.map(station => Stake {
    pole: station.index,
    role: role_text(station),
    east: site.plan.position_of(station.at).east,
    north: site.plan.position_of(station.at).north,
    land: wording.owners_at(site, station.at),
    span: station.span.map(span => span_feet(span)),
    route: route_text(station, line),
    pull: station.pull.pounds(),
    guys: station.bracing.guys().map(guy => wording.guy_place(guy, site)),
    notes: notes(station, survey, line, site),
    warnings: station.warnings.map(it => wording.warning_text(it, station, line, limits)),
  })
}

pub fn role_text(station: Station) -> Text {
  match station.turn {
    some(degrees) if station.role != :straight => "{station.role.label}, {degrees}°"
    else => station.role.label
  }
}

fn route_text(station: Station, line: Line) -> Text {
  span = station.span else return ""
  "{wording.bearing(span)} from {pole_name(line.poles[station.index].feeder)}"
}

fn notes(station: Station, survey: Survey, line: Line, site: Site) -> List<Text> {
  claim if line.poles.get(station.index)?.lead is some(feet) {
    result.last() == "Lead set to {feet} ft."
  }

  var found = List<Text>()
  if station.index == 0 { found.push("Existing pole.") }
  if station.span is some(span) {
    // A road may be drawn in several pieces, which share its name.
    for name in Set.of(site.ways.filter(way => way.is_under(span)).map(way => way.name)) {
      found.push("Span passes over {name}.")
    }
  }

  for service in survey.services {
    if service.pole == station.index { found.push("Transformer for {service.farm.name}.") }
  }

  if line.poles[station.index].lead is some(feet) { found.push("Lead set to {feet} ft.") }
  found
}
